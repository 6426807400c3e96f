// The forecast for one kind of night, from following the odds of every possible load along the
// route. The two buses' loads are tracked together, since the relief bus fills up on just those
// nights when the night bus does.
part proofs/forecast

import big { Nat }
import parallel
import ./alighting
import ./boarding { Load, board }
import ./fraction { Fraction, nat }
import ./grid { Grid, row_total, rows_total }
import ./meaning { Figure, Question, capacity_at, risk_question }
import ./ratio { Ratio }
import ./risk
import ./route { Queue, Route, Stop, queue_odds_total, people_total, ways }
import ./tally { Tally }

pub data Forecast {
  tallies: List<Tally>,  // one for each stop
  risk: Fraction,        // the chance that someone is left at any of them
}

pub fn Forecast.leaves_nobody(self) -> Bool { @risk.is_zero() }

pub spec fn Forecast.is_true(self, route: Route, relief_start: Size?) -> Bool {
  opaque
  is_true_forecast(@tallies, route, relief_start)
    and @risk.value().same_as(risk_question(route, relief_start).answer())
}

pub fn Forecast.of(route: Route, relief_start: Size?) -> Forecast {
  claim result.is_true(route, relief_start)

  (tallies, whole_risk) = parallel.both_complete(
    () => follow(route, relief_start),
    () => risk.on_whole_route(route, relief_start),
  )

  Forecast { tallies, risk: whole_risk }
}

// The relief bus changes nothing on a kind of night that never leaves anyone.
pub fn Forecast.with_relief(self, route: Route, start: Size) -> Forecast {
  proved require @is_true(route, none)
  claim result.is_true(route, start)

  if not @leaves_nobody() { return Forecast.of(route, start) }
  proof @holds_with_relief(route, start)
  self
}

// The buses between two stops: out of so many equally likely nights, how many have each load.
pub type Buses { pub readonly loads: Grid, pub readonly nights: Nat }
  // The chances of all the loads add up to exactly 1.
  claim @loads.total() == @nights.value() and @nights.value() > 0

// What the figure will come to on average from this stop on, if the buses arrive there like this.
pub spec fn Buses.ahead(self, question: Question, at: Int) -> Ratio {
  opaque
  Ratio {
    above: @loads.weigh((main, relief) => question.on_arrival(at, main, relief)),
    below: @nights.value() * question.nights_from(at),
  }
}

pub fn Buses.empty() -> Buses {
  claim result.loads.fullest == Load { main: 0, relief: 0 }
  claim every question: Question { result.ahead(question, 0) == question.answer() }

  nobody = Load { main: 0, relief: 0 }
  var loads = Grid.zeros(nobody)
  loads.add(nobody, nat(1))
  Buses { loads, nights: nat(1) }
}

// The tally's average number waiting is the average of the odds that the supervisor gave.
pub spec fn counts_everyone(tally: Tally, stop: Stop) -> Bool {
  tally.waiting.value() * queue_odds_total(stop.queues)
    == people_total(stop.queues) * tally.nights.value()
}

// Lets riders off, and then boards those who are waiting.
pub fn Buses.call_at(edit self, stop: Stop, capacity: Load) -> Tally {
  claim @loads.fullest.fits(capacity)
  claim result.nights.value() == @nights.value()
  claim counts_everyone(result, stop)
  claim result.is_within(capacity)
  claim every question: Question {
    every at in 0..question.route.stops.size {
      is_step(question, at, stop, capacity, old self, result, self)
    }
  }

  spec arriving = self
  proof stop.has_odds()
  staying = alighting.odds_after(@loads, stop.rider)
  @nights = @nights.mul(alighting.scale(staying.fullest, stop.rider)).mul(stop.sum_queue_odds())
  @loads = loads_after_boarding(staying, stop, capacity)
  tally = tally_loads(staying, stop.queues, capacity)
  prove tally.nights.value() == @nights.value()
  prove every question: Question {
    every at in 0..question.route.stops.size {
      is_step(question, at, stop, capacity, arriving, tally, self)
    }
  } by {
    off_and_then_on(question, at, stop, capacity, arriving, staying, tally, self)
  }

  tally
}

// What lay ahead on arrival is what happens at this stop, plus what lies ahead on leaving it.
pub spec fn is_step(
  question: Question,
  at: Int,
  stop: Stop,
  capacity: Load,
  arriving: Buses,
  tally: Tally,
  leaving: Buses,
) -> Bool {
  // The loads count every night, even one on which someone has been left, so they can't answer a
  // question that ends there. risk.stet answers that one, and `Question.is_for` leaves it out.
  if question.ends_when_left { return true }

  // Nor does this call say anything about another stop, or about buses too full for the route.
  if not question.calls_at(at, stop, capacity) { return true }
  if not arriving.loads.fullest.fits(question.route.capacity) { return true }

  here = share_of_answer(question, at, tally)
  arriving.ahead(question, at).same_as(here.plus(leaving.ahead(question, at + 1)))
}

pub spec fn share_of_answer(question: Question, at: Int, tally: Tally) -> Ratio {
  if question.asks_about(at) { tally.average(question.figure) } else { Ratio.zero() }
}

fn loads_after_boarding(staying: Grid, stop: Stop, capacity: Load) -> Grid {
  claim result.fullest.fits(capacity)
  claim result.total() == staying.total() * queue_odds_total(stop.queues)
  claim has_boarded_all(result, staying, stop.queues, capacity)

  spec all_odds = queue_odds_total(stop.queues)
  var leaving = Grid.zeros(stop.fullest_leaving(staying.fullest, capacity))
  prove every question: Question {
    every next in 0..=question.route.stops.size { weighed_on_arrival(leaving, question, next) == 0 }
  } by {
    grid.weigh_zeros(leaving, (main, relief) => question.on_arrival(next, main, relief))
  }

  for relief, row in staying.rows {
    invariant has_boarded(leaving, staying, stop.queues, capacity, 0, relief, 0)

    spec before_row = leaving.total()
    for main, nights in row {
      invariant leaving.total() == before_row + row_total(row[..main]) * all_odds
      invariant has_boarded(leaving, staying, stop.queues, capacity, main, relief, 0)

      spec before_load = leaving.total()
      for at, queue in stop.queues {
        invariant leaving.total()
          == before_load + nights.value() * queue_odds_total(stop.queues[..at])
        invariant has_boarded(leaving, staying, stop.queues, capacity, main, relief, at)

        boarding = board(Load { main, relief }, capacity, queue.people)
        spec before = leaving
        leaving.add(boarding.load, nights.mul(queue.odds))
        proof one_more_queue(
          leaving, before, staying, stop.queues, capacity, main, relief, at, boarding.load,
        )
      }
    }
  }

  leaving
}

fn tally_loads(staying: Grid, queues: [Queue], capacity: Load) -> Tally {
  claim has_queues(result, queues, staying.total())
  claim has_tallied(result, staying, queues, capacity)
  claim result.is_within(capacity)

  var tally = Tally.empty()
  for relief, row in staying.rows {
    invariant has_tallied_up_to(tally, staying, queues, capacity, 0, relief)
    invariant tally.is_within(capacity)

    for main, nights in row {
      invariant has_queues(
        tally,
        queues,
        rows_total(staying.rows[..relief]) + row_total(row[..main]),
      )
      invariant has_tallied_up_to(tally, staying, queues, capacity, main, relief)
      invariant tally.is_within(capacity)

      tally.add(tally_load(Load { main, relief }, queues, capacity), nights)
    }
  }

  tally
}

fn tally_load(load: Load, queues: [Queue], capacity: Load) -> Tally {
  claim has_queues(result, queues, 1)
  claim result.is_within(capacity)
  claim every figure: Figure {
    result.count_value(figure) == figure.over_queues(queues, capacity, load.main, load.relief)
  }

  var tally = Tally.empty()
  for at, queue in queues {
    invariant has_queues(tally, queues[..at], 1)
    invariant tally.is_within(capacity)
    invariant every figure: Figure {
      tally.count_value(figure)
        == figure.over_queues(queues[..at], capacity, load.main, load.relief)
    }

    tally.add(Tally.of_one_night(queue.people, board(load, capacity, queue.people)), queue.odds)
  }

  tally
}

// The tally has counted all the queues, by their odds, this many times.
spec fn has_queues(tally: Tally, queues: [Queue], times: Int) -> Bool {
  tally.nights.value() == queue_odds_total(queues) * times
    and tally.waiting.value() == people_total(queues) * times
}

// Every figure, at each stop and for the whole route, is the one from playing out every night.
pub spec fn is_true_forecast(tallies: [Tally], route: Route, relief_start: Size?) -> Bool {
  tallies.size == route.stops.size and every figure: Figure {
    whole_route = Question { route, relief_start, figure, stop: none }
    total(tallies, figure).same_as(whole_route.answer()) and every at, tally in tallies {
      tally.average(figure).same_as(Question { ..whole_route, stop: at }.answer())
    }
  }
}

pub spec fn total(tallies: [Tally], figure: Figure) -> Ratio {
  ratio.total(tallies.map(tally => tally.average(figure)))
}

// Returns a tally for each stop. `relief_start` is the index of the stop where the relief bus
// joins, or none if the night bus runs alone.
pub fn follow(route: Route, relief_start: Size?) -> List<Tally> {
  claim result.size == route.stops.size
  claim every at, tally in result { counts_everyone(tally, route.stops[at]) }
  claim is_true_forecast(result, route, relief_start)

  // No bus can leave a stop with more than the route allows, which is nobody for a relief bus that
  // hasn't joined.
  claim every Buses.call_at(buses, _, _) returned _ { buses.loads.fullest.fits(route.capacity) }
  claim every at, tally in result { tally.is_within(capacity_at(route, relief_start, at)) }
  claim every at, tally in result {
    if at < (relief_start else route.stops.size) { tally.relief_load.value() == 0 }
  }

  var buses = Buses.empty(), tallies = List<Tally>()
  for at, stop in route.stops {
    invariant tallies.size == at and buses.loads.fullest.fits(route.capacity)
    invariant every question: Question {
      if question.is_for(route, relief_start) { is_on_course(question, tallies, buses) }
    }

    spec (before, arriving) = (tallies, buses)
    tallies.push(buses.call_at(stop, route.capacity_at(relief_start, at)))
    prove every question: Question {
      if question.is_for(route, relief_start) { is_on_course(question, tallies, buses) }
    } by {
      stays_on_course(question, before, arriving, tallies, buses)
    }
  }

  prove every question: Question {
    if question.is_for(route, relief_start) { so_far(question, tallies).same_as(question.answer()) }
  } by {
    at_the_end(question, tallies, buses)
  }

  proof answers_every_question(tallies, route, relief_start)
  tallies
}

// The average number of people left in a night, at all these stops together.
pub fn stranded(tallies: [Tally]) -> Fraction {
  claim result.value().same_as(total(tallies, :left))

  added_up(tallies, :left)
}

// The averages for the whole route.
pub type Totals {
  pub readonly waiting: Fraction,
  pub readonly boarded: Fraction,
  pub readonly left: Fraction,
}
  // Expected boardings plus expected people left equal expected people waiting.
  claim @boarded.value().plus(@left.value()).same_as(@waiting.value())

pub fn Totals.of(tallies: [Tally]) -> Totals {
  claim result.waiting.value().same_as(total(tallies, :waiting))
  claim result.boarded.value().same_as(total(tallies, :boarded))
  claim result.left.value().same_as(total(tallies, :left))

  waiting = added_up(tallies, :waiting)
  boarded = added_up(tallies, :boarded)
  left = added_up(tallies, :left)
  proof totals_balance(tallies, waiting.value(), boarded.value(), left.value())
  Totals { waiting, boarded, left }
}

fn added_up(tallies: [Tally], figure: Figure) -> Fraction {
  claim result.value().same_as(total(tallies, figure))

  averages = tallies.map(tally => tally.per_night(tally.count(figure)))
  prove averages.map(average => average.value()) == tallies.map(tally => tally.average(figure))
  fraction.sum(averages)
}
