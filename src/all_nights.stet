// The forecast for each kind of night, and the one for all nights together.
import parallel
import ./calendar { Calendar }
import ./forecast
import ./fraction { Fraction }
import ./meaning { Figure }
import ./risk
import ./route { Route }
import ./tally { Tally }

pub data Forecast {
  tallies: List<Tally>,  // one for each stop
  risk: Fraction,        // the chance that someone is left at any of them
}

pub fn Forecast.leaves_nobody(self) -> Bool { @risk.is_zero() }

pub data Forecasts { kinds: List<Forecast>, overall: Forecast }

// Each kind's figures are its true ones, and those for all nights are the kinds' own, weighted by
// their shares.
pub spec fn Forecasts.are_true(self, calendar: Calendar, relief_start: Size?) -> Bool {
  @kinds.size == calendar.kinds.size
    and (every at, kind in @kinds { kind.is_true(calendar.kinds[at].route, relief_start) })
    and @overall.is_true_overall(calendar, relief_start)
}

pub spec fn Forecast.is_true(self, route: Route, relief_start: Size?) -> Bool {
  forecast.is_true_forecast(@tallies, route, relief_start)
}

pub spec fn Forecast.is_true_overall(self, calendar: Calendar, relief_start: Size?) -> Bool {
  @tallies.size == calendar.layout().stops.size and every figure: Figure {
    forecast.total(@tallies, figure).same_as(calendar.answer(relief_start, figure, none))
      and every at, tally in @tallies {
        tally.average(figure).same_as(calendar.answer(relief_start, figure, at))
      }
  }
}

pub fn without_relief(calendar: Calendar) -> Forecasts {
  claim result.are_true(calendar, none)

  Forecasts.of(calendar, calendar.kinds.map(kind => follow_kind(kind.route, none)))
}

// `start` is the index of the stop where the relief bus joins. It changes nothing on a kind of
// night that never leaves anyone.
pub fn with_relief(calendar: Calendar, alone: Forecasts, start: Size) -> Forecasts {
  proved require alone.are_true(calendar, none)
  claim result.are_true(calendar, start)

  kinds = List.filled_by(calendar.kinds.size, at => {
    if alone.kinds[at].leaves_nobody() {
      alone.kinds[at]
    } else {
      follow_kind(calendar.kinds[at].route, start)
    }
  })

  Forecasts.of(calendar, kinds)
}

fn Forecasts.of(calendar: Calendar, take kinds: List<Forecast>) -> Forecasts {
  tallies = parallel.filled_by(calendar.layout().stops.size, at => {
    calendar.mix_tallies(kinds.map(kind => kind.tallies[at]))
  })

  overall = Forecast { tallies, risk: calendar.mix(kinds.map(kind => kind.risk)) }
  Forecasts { kinds, overall }
}

fn follow_kind(route: Route, relief_start: Size?) -> Forecast {
  (tallies, whole_risk) = parallel.both_complete(
    () => forecast.follow(route, relief_start),
    () => risk.on_whole_route(route, relief_start),
  )

  Forecast { tallies, risk: whole_risk }
}
