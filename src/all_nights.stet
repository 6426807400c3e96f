// The forecast for each kind of night, and the one for all nights together.
part proofs/all_nights

import parallel
import ./calendar { Calendar, averages }
import ./forecast
import ./fraction { Fraction }
import ./meaning { Figure, Question, risk_question }
import ./ratio { Ratio }
import ./risk
import ./route { Route }
import ./tally { Tally }

pub data Forecast {
  tallies: List<Tally>,  // one for each stop
  risk: Fraction,        // the chance that someone is left at any of them
}

pub fn Forecast.leaves_nobody(self) -> Bool { @risk.is_zero() }

pub data Forecasts { kinds: List<Forecast>, overall: Forecast }

// Each kind's figures are its true ones, and those for all nights are the kinds' own, weighted by
// their shares.
pub spec fn Forecasts.are_true(self, calendar: Calendar, relief_start: Size?) -> Bool {
  are_true_kinds(@kinds, calendar, relief_start)
    and @overall.is_true_overall(calendar, relief_start)
}

pub spec fn are_true_kinds(kinds: [Forecast], calendar: Calendar, relief_start: Size?) -> Bool {
  kinds.size == calendar.kinds.size
    and every at, kind in kinds { kind.is_true(calendar.kinds[at].route, relief_start) }
}

pub spec fn Forecast.is_true(self, route: Route, relief_start: Size?) -> Bool {
  opaque
  forecast.is_true_forecast(@tallies, route, relief_start)
    and @risk.value().same_as(risk_question(route, relief_start).answer())
}

pub spec fn Forecast.is_true_overall(self, calendar: Calendar, relief_start: Size?) -> Bool {
  @tallies.size == calendar.layout().stops.size
    and @risk.value().same_as(calendar.risk(relief_start))
    and every figure: Figure {
      forecast.total(@tallies, figure).same_as(calendar.answer(relief_start, figure, none))
        and every at, tally in @tallies {
          tally.average(figure).same_as(calendar.answer(relief_start, figure, at))
        }
    }
}

// The whole route's risk is never below any stop's, nor above their sum.
pub spec fn Forecast.is_within_bounds(self) -> Bool {
  (every tally in @tallies { not @risk.value().is_below(tally.average(:someone_left)) })
    and not forecast.total(@tallies, :someone_left).is_below(@risk.value())
}

pub fn without_relief(calendar: Calendar) -> Forecasts {
  claim result.are_true(calendar, none)

  Forecasts.of(calendar, calendar.kinds.map(kind => follow_kind(kind.route, none)))
}

// `start` is the index of the stop where the relief bus joins.
pub fn with_relief(calendar: Calendar, alone: Forecasts, start: Size) -> Forecasts {
  proved require alone.are_true(calendar, none)
  claim result.are_true(calendar, start)

  var kinds = List<Forecast>()
  for at, kind in calendar.kinds {
    invariant kinds.size == at
    invariant every done, found in kinds { found.is_true(calendar.kinds[done].route, start) }

    kinds.push(alone.kinds[at].with_relief(kind.route, start))
  }

  Forecasts.of(calendar, kinds)
}

// The relief bus changes nothing on a kind of night that never leaves anyone.
fn Forecast.with_relief(self, route: Route, start: Size) -> Forecast {
  proved require @is_true(route, none)
  claim result.is_true(route, start)

  if not @leaves_nobody() { return follow_kind(route, start) }
  proof @holds_with_relief(route, start)
  self
}

fn follow_kind(route: Route, relief_start: Size?) -> Forecast {
  claim result.is_true(route, relief_start)

  (tallies, whole_risk) = parallel.both_complete(
    () => forecast.follow(route, relief_start),
    () => risk.on_whole_route(route, relief_start),
  )

  Forecast { tallies, risk: whole_risk }
}

fn Forecasts.of(calendar: Calendar, take kinds: List<Forecast>) -> Forecasts {
  claim every relief_start: Size? {
    if are_true_kinds(old kinds, calendar, relief_start) { result.are_true(calendar, relief_start) }
  }

  tallies = parallel.filled_by(calendar.layout().stops.size, at => mix_stop(calendar, kinds, at))
  risks = kinds.map(kind => kind.risk)
  prove risks.map(chance => chance.value()) == kinds.map(kind => kind.risk.value())
  overall = Forecast { tallies, risk: calendar.mix(risks) }
  prove every relief_start: Size? {
    if are_true_kinds(kinds, calendar, relief_start) {
      overall.is_true_overall(calendar, relief_start)
    }
  } by {
    mix_is_true(overall, calendar, kinds, relief_start)
  }

  Forecasts { kinds, overall }
}

fn mix_stop(calendar: Calendar, kinds: [Forecast], at: Int) -> Tally {
  claim is_mix(result, calendar, kinds, at)

  tallies = kinds.map(kind => kind.tallies[at])
  prove every figure: Figure { averages(tallies, figure) == at_stop(kinds, at, figure) }
  calendar.mix_tallies(tallies)
}
