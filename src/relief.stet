// Tests each stop as the relief bus's starting point, and picks the best.
//
// Following both buses from every start would take a pass of the route for each stop. Instead, one
// pass from the last stop to the first finds how many will be stranded from each stop on, for every
// load that the buses could arrive with. Weighing those by the odds of the night bus's load, when
// it has run alone so far, gives the rest of the night for each start.
part proofs/relief

import big { Nat }
import parallel
import ./alighting
import ./all_nights { AllNights }
import ./boarding { Load, board }
import ./calendar { Calendar }
import ./forecast { Buses, Forecast }
import ./fraction { Fraction, is_less, nat }
import ./grid { Grid }
import ./meaning { Figure, Question, stranded_question }
import ./ratio
import ./route { Queue, Route, Stop }

pub data Plan {
  // the average for the whole route on all nights, if it joins at each stop
  stranded: List<Fraction>,
  start: Size,             // the index of the best of those stops
  forecasts: AllNights,    // if it joins there
  own_starts: List<Size>,  // the best start for each kind of night by itself
}

pub fn Plan.fewest(self) -> read Fraction { @stranded[@start] }

// The relief bus is timetabled, so it has one start for all kinds of night. `alone` is the forecast
// without it.
pub fn plan(calendar: Calendar, alone: AllNights) -> Plan {
  proved require alone.are_true(calendar, none)

  spec stops = calendar.layout().stops.size
  claim result.stranded.size == stops
  claim is_last_of_fewest(result.stranded, result.start)
  claim are_true_overall(result.stranded, calendar)
  claim result.forecasts.are_true(calendar, result.start)
  claim result.fewest().value().same_as(calendar.stranded(result.start))

  // Wherever else it joined, at least as many people would be stranded.
  claim every other in 0..stops {
    not calendar.stranded(other).is_below(calendar.stranded(result.start))
  }

  // Sending it never strands more people than not sending it.
  claim not calendar.stranded(none).is_below(calendar.stranded(result.start))

  claim result.own_starts.size == calendar.kinds.size
  claim every at, kind in calendar.kinds { is_best_start(result.own_starts[at], kind.route) }

  by_kind = stranded_by_kind(calendar, alone)
  stranded =
    parallel.filled_by(calendar.layout().stops.size, start => mix_start(calendar, by_kind, start))
  start = best_start(stranded)
  proof is_best_overall(calendar, stranded, start)
  forecasts = all_nights.with_relief(calendar, alone, start)
  if forecast.stranded(forecasts.overall.tallies).compare(stranded[start]) != 0 {
    panic("the forward and backward passes disagree about the best start")
  }

  own_starts = by_kind.map(averages => best_start(averages))
  prove every at, kind in calendar.kinds { is_best_start(own_starts[at], kind.route) } by {
    is_best_for_kind(kind.route, by_kind[at], own_starts[at])
  }

  Plan { stranded, start, forecasts, own_starts }
}

// Each start's average is the kinds' true ones, weighted by their shares.
pub spec fn are_true_overall(stranded: [Fraction], calendar: Calendar) -> Bool {
  every start, average in stranded { average.value().same_as(calendar.stranded(start)) }
}

// Each start's average is the one from playing out every night with the relief bus joining there.
pub spec fn are_true_averages(stranded: [Fraction], route: Route) -> Bool {
  every start, average in stranded {
    average.value().same_as(stranded_question(route, start).answer())
  }
}

// It's the start that would be chosen if every night were like this.
pub spec fn is_best_start(start: Size, route: Route) -> Bool {
  here = stranded_question(route, start).answer()
  start < route.stops.size and every other in 0..route.stops.size {
    there = stranded_question(route, other).answer()
    if other > start { here.is_below(there) } else { not there.is_below(here) }
  }
}

// No start strands fewer people than this one, and every later start strands more.
spec fn is_last_of_fewest(stranded: [Fraction], start: Int) -> Bool {
  0 <= start < stranded.size
    and (every other in stranded { not is_less(other, stranded[start]) })
    and every later in start + 1..stranded.size { is_less(stranded[start], stranded[later]) }
}

// Of starts that tie, the last is the shortest run.
fn best_start(stranded: [Fraction]) -> Size {
  require stranded.size > 0
  claim is_last_of_fewest(stranded, result)

  var best: Size = 0
  for start in 1..stranded.size {
    // It's the best of the starts so far.
    invariant is_last_of_fewest(stranded[..start], best)

    if stranded[start].compare(stranded[best]) <= 0 { best = start }
  }

  best
}

fn mix_start(calendar: Calendar, by_kind: [List<Fraction>], start: Size) -> Fraction {
  proved require are_true_by_kind(by_kind, calendar)
  claim result.value().same_as(calendar.stranded(start))

  averages = by_kind.map(stranded => stranded[start])
  mixed = calendar.mix(averages)
  proof calendar.weighting_keeps_value(
    mixed.value(),
    averages.map(average => average.value()),
    calendar.answers(start, :left, none),
  )
  mixed
}

fn stranded_by_kind(calendar: Calendar, alone: AllNights) -> List<List<Fraction>> {
  proved require alone.are_true(calendar, none)
  claim are_true_by_kind(result, calendar)

  var by_kind = List<List<Fraction>>()
  for at, kind in calendar.kinds { by_kind.push(stranded_on_kind(kind.route, alone.kinds[at])) }
  by_kind
}

spec fn are_true_by_kind(by_kind: [List<Fraction>], calendar: Calendar) -> Bool {
  by_kind.size == calendar.kinds.size and every at, stranded in by_kind {
    route = calendar.kinds[at].route
    stranded.size == route.stops.size and are_true_averages(stranded, route)
  }
}

// Trying the starts is most of the work, and a quiet kind of night has no need of it.
fn stranded_on_kind(route: Route, alone: Forecast) -> List<Fraction> {
  proved require alone.is_true(route, none)
  claim result.size == route.stops.size
  claim are_true_averages(result, route)

  if not alone.leaves_nobody() { return stranded_by_start(route) }

  prove every start in 0..route.stops.size {
    stranded_question(route, start).answer().above == 0
  } by {
    meaning.relief_changes_nothing(stranded_question(route, start))
  }

  List.filled(route.stops.size, Fraction.whole(0))
}

fn stranded_by_start(route: Route) -> List<Fraction> {
  claim result.size == route.stops.size
  claim are_true_averages(result, route)

  outlooks = outlooks_on_joining(route)
  var bus = Buses.empty(), already_left = Fraction.whole(0), stranded = List<Fraction>()
  for at, stop in route.stops {
    invariant stranded.size == at and are_true_averages(stranded, route)
    invariant bus.loads.fullest.fits(route.capacity)
    invariant every start in at..route.stops.size {
      is_on_course(stranded_question(route, start), at, already_left, bus)
    }

    spec (left_before, arriving) = (already_left, bus)
    still_to_come = outlooks[at].average(bus)
    stranded.push(already_left.add(still_to_come))
    proof on_joining(
      stranded_question(route, at),
      at,
      already_left,
      bus,
      outlooks[at],
      still_to_come,
      stranded[at],
    )

    tally = bus.call_at(stop, route.capacity_alone())
    already_left = already_left.add(tally.per_night(tally.left))
    prove every start in at + 1..route.stops.size {
      is_on_course(stranded_question(route, start), at + 1, already_left, bus)
    } by {
      question = stranded_question(route, start)
      prove forecast.is_step(question, at, stop, route.capacity_alone(), arriving, tally, bus)
      ratio.moved_across(
        question.answer(),
        left_before.value(),
        arriving.ahead(question, at),
        tally.average(:left),
        already_left.value(),
        bus.ahead(question, at + 1),
      )
    }
  }

  stranded
}

// For each load on arrival at a stop, how many people are left there or at a later stop, added up
// over so many equally likely nights.
type Outlook { stranded: Grid, nights: Nat }

spec fn Outlook.is_true(self, question: Question, at: Int) -> Bool {
  opaque
  alighting.are_costs_on_arrival(@stranded, @nights.value(), question, at)
}

fn Outlook.average(self, buses: Buses) -> Fraction {
  claim is_average(result, self, buses)

  Fraction {
    numerator: @stranded.weighted_sum(buses.loads),
    denominator: @nights.mul(buses.nights),
  }
}

// The outlook at each stop, if the relief bus arrives there empty.
fn outlooks_on_joining(route: Route) -> List<Outlook> {
  claim result.size == route.stops.size
  claim every at, outlook in result { outlook.is_true(stranded_question(route, at), at) }

  var fullest: List<Load> = [Load { main: 0, relief: 0 }]
  for at, stop in route.stops {
    invariant fullest.size == at + 1 and every load in fullest { load.fits(route.capacity) }

    fullest.push(stop.fullest_leaving(fullest[at], route.capacity))
  }

  var outlook = Outlook { stranded: Grid.zeros(fullest[route.stops.size]), nights: nat(1) }
  var on_joining = List<Outlook>()
  for at, stop in reverse route.stops {
    invariant every start in 0..at { outlook.is_true(stranded_question(route, start), at) }
    invariant on_joining.size == route.stops.size - at
    invariant every back, found in on_joining {
      start = route.stops.size - 1 - back
      found.is_true(stranded_question(route, start), start)
    }

    spec leaving = outlook
    outlook = outlook.before(stop, fullest[at], route.capacity)
    prove every start in 0..=at { outlook.is_true(stranded_question(route, start), at) } by {
      prove leaving.leads_on(stranded_question(route, start), at, stop, route.capacity)
    }

    on_joining.push(outlook.without_relief())
  }

  on_joining.reverse()
  on_joining
}

fn Outlook.without_relief(self) -> Outlook {
  claim every question: Question {
    every at in 0..question.route.stops.size {
      if @is_true(question, at) { result.is_true(question, at) }
    }
  }

  Outlook { stranded: @stranded.without_relief(), nights: @nights }
}

// Turns the outlook on leaving this stop into the one on arriving at it.
fn Outlook.before(self, stop: Stop, fullest_arriving: Load, capacity: Load) -> Outlook {
  claim every question: Question {
    every at in 0..question.route.stops.size {
      if @leads_on(question, at, stop, capacity)
          and fullest_arriving.fits(question.route.capacity) {
        result.is_true(question, at)
      }
    }
  }

  stranded = Grid.filled_by(fullest_arriving, load => @before_boarding(load, stop, capacity))
  prove @is_before_boarding(stranded, stop.queues, capacity)
  arriving = Outlook {
    stranded: alighting.costs_before(stranded, stop.rider),
    nights: @nights.mul(stop.sum_queue_odds()).mul(alighting.scale(fullest_arriving, stop.rider)),
  }

  prove every question: Question {
    every at in 0..question.route.stops.size {
      if @leads_on(question, at, stop, capacity)
          and fullest_arriving.fits(question.route.capacity) {
        arriving.is_true(question, at)
      }
    }
  } by {
    @costs_on_boarding(stranded, question, at, stop, capacity)
    prove alighting.carries_back(
      question,
      at,
      @nights.value(),
      stop.rider,
      stranded,
      arriving.stranded,
    )
  }

  arriving
}

// The question is how many are stranded, and this is its outlook on leaving the stop.
spec fn Outlook.leads_on(self, question: Question, at: Int, stop: Stop, capacity: Load) -> Bool {
  question.figure is :left
    and question.stop is none
    and not question.ends_when_left
    and question.calls_at(at, stop, capacity)
    and @is_true(question, at + 1)
}

fn Outlook.before_boarding(self, load: Load, stop: Stop, capacity: Load) -> Nat {
  claim @is_cost_of_queues(result.value(), stop.queues, capacity, load.main, load.relief)

  var left_here = Nat.zero(), left_later = Nat.zero()
  for at, queue in stop.queues {
    invariant left_here.value()
      == Figure.left.over_queues(stop.queues[..at], capacity, load.main, load.relief)
    invariant left_later.value()
      == @after_queues(stop.queues[..at], capacity, load.main, load.relief)
    invariant @covers(stop.queues[..at], capacity, load.main, load.relief)

    boarding = board(load, capacity, queue.people)
    left_here = left_here.add(nat(boarding.left).mul(queue.odds))
    left_later = left_later.add(@stranded.at(boarding.load).mul(queue.odds))
  }

  left_here.mul(@nights).add(left_later)
}
