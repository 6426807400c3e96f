// The forecast for each kind of night, and the one for all nights together.
import parallel
import ./calendar { Calendar }
import ./forecast
import ./fraction { Fraction }
import ./risk
import ./route { Route }
import ./tally { Tally }

pub data Forecast {
  tallies: List<Tally>,  // one for each stop
  risk: Fraction,        // the chance that someone is left at any of them
}

pub data Forecasts { kinds: List<Forecast>, overall: Forecast }

// `relief_start` is the index of the stop where the relief bus joins, or none if it doesn't.
pub fn follow(calendar: Calendar, relief_start: Size?) -> Forecasts {
  kinds = calendar.kinds.map(kind => follow_kind(kind.route, relief_start))
  tallies = parallel.filled_by(calendar.layout().stops.size, at => {
    calendar.mix_tallies(kinds.map(kind => kind.tallies[at]))
  })

  overall = Forecast { tallies, risk: calendar.mix(kinds.map(kind => kind.risk)) }
  Forecasts { kinds, overall }
}

fn follow_kind(route: Route, relief_start: Size?) -> Forecast {
  (tallies, whole_risk) = parallel.both_complete(
    () => forecast.follow(route, relief_start),
    () => risk.on_whole_route(route, relief_start),
  )

  Forecast { tallies, risk: whole_risk }
}
