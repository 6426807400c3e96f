// Follows the odds of every possible load along the route. The two buses' loads are tracked
// together, since the relief bus fills up on just those nights when the main bus does.
import big { Nat }
import ./alighting
import ./boarding { Load, board }
import ./fraction { Fraction, nat }
import ./grid { Grid, row_total, rows_total }
import ./route { Queue, Route, Stop, odds_total, people_total }
import ./tally { Tally }

// The buses between two stops: out of so many equally likely nights, how many have each load.
pub type Buses { pub readonly loads: Grid, pub readonly nights: Nat }
  // The chances of all the loads add up to exactly 1.
  claim @loads.total() == @nights.value()

pub fn Buses.empty() -> Buses {
  nobody = Load { main: 0, relief: 0 }
  var loads = Grid.zeros(nobody)
  loads.add(nobody, nat(1))
  Buses { loads, nights: nat(1) }
}

// The tally's average number waiting is the average of the odds that the supervisor gave.
pub spec fn counts_everyone(tally: Tally, stop: Stop) -> Bool {
  tally.waiting.value() * odds_total(stop.queues)
    == people_total(stop.queues) * tally.nights.value()
}

// Lets riders off, and then boards those who are waiting.
pub fn Buses.call_at(edit self, stop: Stop, capacity: Load) -> Tally {
  claim @loads.fullest.fits(capacity)
  claim result.nights.value() == @nights.value()
  claim counts_everyone(result, stop)

  staying = alighting.odds_after(@loads, stop.rider)
  @nights = @nights.mul(alighting.scale(staying.fullest, stop.rider)).mul(stop.total_odds())
  @loads = loads_after_boarding(staying, stop, capacity)
  tally_loads(staying, stop.queues, capacity)
}

fn loads_after_boarding(staying: Grid, stop: Stop, capacity: Load) -> Grid {
  claim result.fullest.fits(capacity)
  claim result.total() == staying.total() * odds_total(stop.queues)

  spec all_odds = odds_total(stop.queues)
  var leaving = Grid.zeros(stop.fullest_leaving(staying.fullest, capacity))
  for relief, row in staying.rows {
    spec before_row = leaving.total()
    for main, nights in row {
      invariant leaving.total() == before_row + row_total(row[..main]) * all_odds

      spec before_load = leaving.total()
      for at, queue in stop.queues {
        invariant leaving.total() == before_load + nights.value() * odds_total(stop.queues[..at])

        boarding = board(Load { main, relief }, capacity, queue.people)
        leaving.add(boarding.load, nights.mul(queue.odds))
      }
    }
  }

  leaving
}

fn tally_loads(staying: Grid, queues: [Queue], capacity: Load) -> Tally {
  claim has_queues(result, queues, staying.total())

  var tally = Tally.empty()
  for relief, row in staying.rows {
    for main, nights in row {
      invariant has_queues(
        tally,
        queues,
        rows_total(staying.rows[..relief]) + row_total(row[..main]),
      )

      tally.add(tally_load(Load { main, relief }, queues, capacity), nights)
    }
  }

  tally
}

fn tally_load(load: Load, queues: [Queue], capacity: Load) -> Tally {
  claim has_queues(result, queues, 1)

  var tally = Tally.empty()
  for at, queue in queues {
    invariant has_queues(tally, queues[..at], 1)

    tally.add(Tally.of_one_night(queue.people, board(load, capacity, queue.people)), queue.odds)
  }

  tally
}

// The tally has counted all the queues, by their odds, this many times.
spec fn has_queues(tally: Tally, queues: [Queue], times: Int) -> Bool {
  tally.nights.value() == odds_total(queues) * times
    and tally.waiting.value() == people_total(queues) * times
}

// Returns a tally for each stop. `relief_start` is the index of the stop where the relief bus
// joins, or none if the main bus runs alone.
pub fn follow(route: Route, relief_start: Size?) -> List<Tally> {
  claim result.size == route.stops.size
  claim every at, tally in result { counts_everyone(tally, route.stops[at]) }

  var buses = Buses.empty(), tallies = List<Tally>()
  for at, stop in route.stops {
    has_relief = relief_start is some(start) and at >= start
    tallies.push(
      buses.call_at(stop, if has_relief { route.capacity } else { route.capacity_alone() })
    )
  }

  tallies
}

// The average number of people left in a night, at all these stops together.
pub fn stranded(tallies: [Tally]) -> Fraction {
  fraction.sum(tallies.map(tally => tally.per_night(tally.left)))
}
