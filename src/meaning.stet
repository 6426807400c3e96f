// What each figure in the report means, written from SPEC.md for claims to use. It goes through
// every possible night, one person at a time. Only `Figure` is built into the program.
//
// To keep to whole numbers, it counts equally likely nights. At each stop a lot is drawn for every
// place on both buses, taken or not, and one for the queue.
part proofs/meaning, proofs/quiet, proofs/whole_risk

import ./boarding { Load, Outcome, one_by_one }
import ./ratio { Ratio }
import ./route { Queue, RiderOdds, Route, Stop, queue_odds_total, ways }

pub type Figure = someone_left | waiting | boarded | left | main_load | relief_load

pub spec fn Figure.of_night(self, waiting: Int, outcome: Outcome) -> Int {
  match self {
    :someone_left => if outcome.left > 0 { 1 } else { 0 }
    :waiting => waiting
    :boarded => outcome.boarded
    :left => outcome.left
    :main_load => outcome.main
    :relief_load => outcome.relief
  }
}

// What does this figure come to, on an average night?
pub data Question {
  route: Route,
  relief_start: Size?,  // the index of the stop where the relief bus joins, if it does
  figure: Figure,
  stop: Size?,  // the index of the stop that's asked about, or none for all of them added up
  ends_when_left: Bool = false,  // once someone has been left, the later stops don't count
}

// Both buses start empty.
pub spec fn Question.answer(self) -> Ratio {
  Ratio { above: @on_arrival(0, 0, 0), below: @nights_from(0) }
}

// The average number stranded on the whole route.
pub spec fn stranded_question(route: Route, relief_start: Size?) -> Question {
  Question { route, relief_start, figure: :left, stop: none }
}

// The chance that someone is left anywhere. A night only counts at the first stop that leaves
// anyone.
pub spec fn risk_question(route: Route, relief_start: Size?) -> Question {
  Question { route, relief_start, figure: :someone_left, stop: none, ends_when_left: true }
}

// It's one of the questions that the stops' own figures answer.
pub spec fn Question.is_for(self, route: Route, relief_start: Size?) -> Bool {
  @route == route and @relief_start == relief_start and not @ends_when_left
}

pub spec fn Question.asks_about(self, at: Int) -> Bool { @stop is none or @stop == at }

// Until it joins, the relief bus has no room for anyone.
pub spec fn capacity_at(route: Route, relief_start: Size?, at: Int) -> Load {
  has_joined = relief_start is some(start) and start <= at
  Load { main: route.capacity.main, relief: if has_joined { route.capacity.relief } else { 0 } }
}

pub spec fn Question.calls_at(self, at: Int, stop: Stop, capacity: Load) -> Bool {
  @route.stops.get(at) == stop and capacity == capacity_at(@route, @relief_start, at)
}

// How many equally likely ways the night could go, from this stop on.
pub spec fn Question.nights_from(self, at: Int) -> Int {
  decreases @route.stops.size - at
  claim result > 0

  stop = @route.stops.get(at) else return 1
  proof stop.has_odds()
  lots = ways(stop.rider, @route.capacity.main) * ways(stop.rider, @route.capacity.relief)
  lots * queue_odds_total(stop.queues) * @nights_from(at + 1)
}

// The figure added up over all those ways, if the buses reach the stop with these riders.
pub spec fn Question.on_arrival(self, at: Int, main: Int, relief: Int) -> Int {
  opaque

  decreases (@route.stops.size - at, 3, 0)

  stop = @route.stops.get(at) else return 0
  empty_places = ways(stop.rider, @route.capacity.main - main)
    * ways(stop.rider, @route.capacity.relief - relief)
  empty_places * @getting_off(at, 0, main, 0, relief)
}

// The same, while riders are getting off. On each bus, some have chosen to stay and some have yet
// to decide. Nobody boards until they all have.
pub spec fn Question.getting_off(
  self,
  at: Int,
  main_staying: Int,
  main_deciding: Int,
  relief_staying: Int,
  relief_deciding: Int,
) -> Int {
  opaque

  decreases (@route.stops.size - at, 2, max(main_deciding, 0) + max(relief_deciding, 0))

  Stop { rider, .. } = @route.stops.get(at) else return 0
  if main_deciding > 0 {
    rider.weigh(
      @getting_off(at, main_staying, main_deciding - 1, relief_staying, relief_deciding),
      @getting_off(at, main_staying + 1, main_deciding - 1, relief_staying, relief_deciding),
    )
  } else if relief_deciding > 0 {
    rider.weigh(
      @getting_off(at, main_staying, 0, relief_staying, relief_deciding - 1),
      @getting_off(at, main_staying, 0, relief_staying + 1, relief_deciding - 1),
    )
  } else {
    @getting_on(at, main_staying, relief_staying)
  }
}

// The same, once they've got off and these riders remain.
pub spec fn Question.getting_on(self, at: Int, main: Int, relief: Int) -> Int {
  opaque

  decreases (@route.stops.size - at, 1, 0)

  stop = @route.stops.get(at) else return 0
  @with_any_of(stop.queues, at, main, relief)
}

// The same, over just the nights on which one of these queues is waiting.
pub spec fn Question.with_any_of(self, queues: [Queue], at: Int, main: Int, relief: Int) -> Int {
  require at < @route.stops.size
  decreases (@route.stops.size - at, 0, queues.size)

  queue = queues.last() else return 0
  outcome = one_by_one(main, relief, capacity_at(@route, @relief_start, at), queue.people)
  here = if @asks_about(at) { @figure.of_night(queue.people, outcome) } else { 0 }
  has_ended = @ends_when_left and outcome.left > 0
  later = if has_ended { 0 } else { @on_arrival(at + 1, outcome.main, outcome.relief) }
  queue.odds.value() * (here * @nights_from(at + 1) + later)
    + @with_any_of(queues[..queues.size - 1], at, main, relief)
}
