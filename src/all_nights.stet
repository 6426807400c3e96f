// The forecast for each kind of night, and the one for all nights together.
part proofs/all_nights

import parallel
import ./calendar { Calendar }
import ./forecast { Forecast }
import ./meaning { Figure }
import ./ratio { Ratio }
import ./tally { Tally }

pub data AllNights { kinds: List<Forecast>, overall: Forecast }

// Each kind's figures are its true ones, and those for all nights are the kinds' own, weighted by
// their shares.
pub spec fn AllNights.are_true(self, calendar: Calendar, relief_start: Size?) -> Bool {
  are_true_kinds(@kinds, calendar, relief_start)
    and is_true_overall(@overall, calendar, relief_start)
}

pub spec fn are_true_kinds(kinds: [Forecast], calendar: Calendar, relief_start: Size?) -> Bool {
  kinds.size == calendar.kinds.size
    and every at, kind in kinds { kind.is_true(calendar.kinds[at].route, relief_start) }
}

pub spec fn is_true_overall(overall: Forecast, calendar: Calendar, relief_start: Size?) -> Bool {
  overall.tallies.size == calendar.layout().stops.size
    and overall.risk.value().same_as(calendar.risk(relief_start))
    and every figure: Figure {
      forecast.total(overall.tallies, figure).same_as(calendar.answer(relief_start, figure, none))
        and every at, tally in overall.tallies {
          tally.average(figure).same_as(calendar.answer(relief_start, figure, at))
        }
    }
}

pub fn without_relief(calendar: Calendar) -> AllNights {
  claim result.are_true(calendar, none)

  AllNights.of(calendar, calendar.kinds.map(kind => Forecast.of(kind.route, none)))
}

// `start` is the index of the stop where the relief bus joins.
pub fn with_relief(calendar: Calendar, alone: AllNights, start: Size) -> AllNights {
  proved require alone.are_true(calendar, none)
  claim result.are_true(calendar, start)

  var kinds = List<Forecast>()
  for at, kind in calendar.kinds {
    invariant kinds.size == at
    invariant every done, found in kinds { found.is_true(calendar.kinds[done].route, start) }

    kinds.push(alone.kinds[at].with_relief(kind.route, start))
  }

  AllNights.of(calendar, kinds)
}

fn AllNights.of(calendar: Calendar, take kinds: List<Forecast>) -> AllNights {
  claim every relief_start: Size? {
    if are_true_kinds(old kinds, calendar, relief_start) { result.are_true(calendar, relief_start) }
  }

  tallies = parallel.filled_by(calendar.layout().stops.size, at => mix_stop(calendar, kinds, at))
  risks = kinds.map(kind => kind.risk)
  prove risks.map(chance => chance.value()) == kinds.map(kind => kind.risk.value())
  overall = Forecast { tallies, risk: calendar.mix(risks) }
  prove every relief_start: Size? {
    if are_true_kinds(kinds, calendar, relief_start) {
      is_true_overall(overall, calendar, relief_start)
    }
  } by {
    mix_is_true(overall, calendar, kinds, relief_start)
  }

  AllNights { kinds, overall }
}

fn mix_stop(calendar: Calendar, kinds: [Forecast], at: Int) -> Tally {
  claim is_mix(result, calendar, kinds, at)

  tallies = kinds.map(kind => kind.tallies[at])
  calendar.mix_tallies(tallies)
}

// The whole route's risk is never below any stop's, nor above their sum.
pub spec fn is_within_bounds(overall: Forecast) -> Bool {
  (every tally in overall.tallies {
    not overall.risk.value().is_below(tally.average(:someone_left))
  }) and not forecast.total(overall.tallies, :someone_left).is_below(overall.risk.value())
}

// This proves the bounds in rule 8 of NOTES.md, for every forecast over all nights that's shown.
// It's a promise to the user and not a step in another proof, so keep it though nothing calls it.
pub proof fn true_risk_is_within_bounds(
  overall: Forecast,
  calendar: Calendar,
  relief_start: Size?,
) {
  require is_true_overall(overall, calendar, relief_start)
  claim is_within_bounds(overall)

  risks = calendar.risks(relief_start)
  prove every at, tally in overall.tallies {
    not overall.risk.value().is_below(tally.average(:someone_left))
  } by {
    here = calendar.answers(relief_start, :someone_left, at)
    prove every kind, chance in here { not risks[kind].is_below(chance) } by {
      meaning.risk_is_within_bounds(calendar.kinds[kind].route, relief_start, at)
    }

    // What holds on each kind of night holds on all of them together.
    calendar.weighting_keeps_order(here, risks)
    ratio.same_order(
      overall.risk.value(),
      tally.average(:someone_left),
      calendar.weighted(risks),
      calendar.weighted(here),
    )
  }

  sums = calendar.answers(relief_start, :someone_left, none)
  prove every kind, chance in risks { not sums[kind].is_below(chance) } by {
    meaning.risk_is_within_bounds(calendar.kinds[kind].route, relief_start, 0)
  }

  calendar.weighting_keeps_order(risks, sums)
}
