// How the whole route's risk compares with the stops' own, which doesn't depend on the program.
part of meaning

// The risk at one stop, or with no `stop`, the sum of all their risks.
pub spec fn stop_risk_question(route: Route, relief_start: Size?, stop: Size?) -> Question {
  Question { route, relief_start, figure: :someone_left, stop }
}

pub proof fn risk_is_within_bounds(route: Route, relief_start: Size?, stop: Size) {
  spec whole = risk_question(route, relief_start)
  spec one = stop_risk_question(route, relief_start, stop)
  spec sum = stop_risk_question(route, relief_start, none)
  claim not whole.answer().is_below(one.answer()) and not sum.answer().is_below(whole.answer())

  bounds_on_arrival(Risks { one, whole, sum }, 0, 0, 0)
}

data Risks { one: Question, whole: Question, sum: Question }

spec fn Risks.are_for(self, at: Int, main: Int, relief: Int) -> Bool {
  Question { route, relief_start, .. } = @whole
  @whole == risk_question(route, relief_start)
    and @sum == stop_risk_question(route, relief_start, none)
    and @one == stop_risk_question(route, relief_start, @one.stop)
    and @one.stop is not none
    and at >= 0
    and 0 <= main <= route.capacity.main
    and 0 <= relief <= route.capacity.relief
}

// What each of the three comes to, out of so many nights.
spec data Counts { one: Int, whole: Int, sum: Int, nights: Int }

// A stop that's been passed has no risk left.
spec fn Risks.are_in_order(self, at: Int, counts: Counts) -> Bool {
  Counts { one, whole, sum, nights } = counts
  is_passed = @one.stop is some(stop) and stop < at
  0 <= one <= whole <= sum and whole <= nights and (one == 0 or not is_passed)
}

proof fn bounds_on_arrival(risks: Risks, at: Int, main: Int, relief: Int) {
  require risks.are_for(at, main, relief)
  decreases (risks.whole.route.stops.size - at, 2, 0)
  claim risks.are_in_order(at, Counts {
    one: risks.one.on_arrival(at, main, relief),
    whole: risks.whole.on_arrival(at, main, relief),
    sum: risks.sum.on_arrival(at, main, relief),
    nights: risks.whole.nights_from(at),
  })

  Route { stops, capacity } = risks.whole.route
  stop = stops.get(at) else return
  bounds_getting_off(risks, at, 0, main, 0, relief)
  route.ways_multiply(stop.rider, capacity.main - main, main)
  route.ways_multiply(stop.rider, capacity.relief - relief, relief)
  empty_places = ways(stop.rider, capacity.main - main) * ways(stop.rider, capacity.relief - relief)
  prove risks.whole.nights_from(at) == empty_places * risks.whole.nights_deciding(at, main, relief)
  prove risks.one.on_arrival(at, main, relief)
    == empty_places * risks.one.getting_off(at, 0, main, 0, relief)
  prove risks.sum.on_arrival(at, main, relief)
    == empty_places * risks.sum.getting_off(at, 0, main, 0, relief)
}

// How many equally likely ways the night could go, when these riders have yet to decide.
spec fn Question.nights_deciding(self, at: Int, main: Int, relief: Int) -> Int {
  stop = @route.stops.get(at) else return 1
  ways(stop.rider, main) * ways(stop.rider, relief) * queue_odds_total(stop.queues)
    * @nights_from(at + 1)
}

proof fn Question.one_more_deciding(self, at: Int, main: Int, relief: Int) {
  require 0 <= at < @route.stops.size, main >= 0, relief >= 0

  spec fewer = @nights_deciding(at, main, relief)
  claim @nights_deciding(at, main + 1, relief) == @route.stops[at].rider.weigh(fewer, fewer)
  claim @nights_deciding(at, main, relief + 1) == @route.stops[at].rider.weigh(fewer, fewer)
}

spec fn Risks.getting_off(
  self,
  at: Int,
  main_staying: Int,
  main_deciding: Int,
  staying: Int,
  deciding: Int,
) -> Counts {
  Counts {
    one: @one.getting_off(at, main_staying, main_deciding, staying, deciding),
    whole: @whole.getting_off(at, main_staying, main_deciding, staying, deciding),
    sum: @sum.getting_off(at, main_staying, main_deciding, staying, deciding),
    nights: @whole.nights_deciding(at, main_deciding, deciding),
  }
}

proof fn bounds_getting_off(
  risks: Risks,
  at: Int,
  main_staying: Int,
  main_deciding: Int,
  staying: Int,
  deciding: Int,
) {
  require risks.are_for(at, main_staying + main_deciding, staying + deciding),
    at < risks.whole.route.stops.size
  require main_staying >= 0, main_deciding >= 0, staying >= 0, deciding >= 0
  decreases (risks.whole.route.stops.size - at, 1, main_deciding + deciding)

  spec counts = risks.getting_off(at, main_staying, main_deciding, staying, deciding)
  claim risks.are_in_order(at, counts)

  stop = risks.whole.route.stops[at]
  if main_deciding > 0 {
    risks.whole.one_more_deciding(at, main_deciding - 1, deciding)
    bounds_getting_off(risks, at, main_staying, main_deciding - 1, staying, deciding)
    bounds_getting_off(risks, at, main_staying + 1, main_deciding - 1, staying, deciding)
    if_off = risks.getting_off(at, main_staying, main_deciding - 1, staying, deciding)
    if_on = risks.getting_off(at, main_staying + 1, main_deciding - 1, staying, deciding)
    weighing_keeps_order(risks, at, stop.rider, counts, if_off, if_on)
  } else if deciding > 0 {
    risks.whole.one_more_deciding(at, 0, deciding - 1)
    bounds_getting_off(risks, at, main_staying, 0, staying, deciding - 1)
    bounds_getting_off(risks, at, main_staying, 0, staying + 1, deciding - 1)
    if_off = risks.getting_off(at, main_staying, 0, staying, deciding - 1)
    if_on = risks.getting_off(at, main_staying, 0, staying + 1, deciding - 1)
    weighing_keeps_order(risks, at, stop.rider, counts, if_off, if_on)
  } else {
    bounds_with_any_of(risks, stop.queues, at, main_staying, staying)
  }
}

proof fn weighing_keeps_order(
  risks: Risks,
  at: Int,
  rider: RiderOdds,
  counts: Counts,
  if_off: Counts,
  if_on: Counts,
) {
  require risks.are_in_order(at, if_off), risks.are_in_order(at, if_on)
  require counts.one == rider.weigh(if_off.one, if_on.one)
  require counts.whole == rider.weigh(if_off.whole, if_on.whole)
  require counts.sum == rider.weigh(if_off.sum, if_on.sum)
  require counts.nights == rider.weigh(if_off.nights, if_on.nights)
  claim risks.are_in_order(at, counts)
}

proof fn bounds_with_any_of(risks: Risks, queues: [Queue], at: Int, main: Int, relief: Int) {
  require risks.are_for(at, main, relief), at < risks.whole.route.stops.size
  decreases (risks.whole.route.stops.size - at, 0, queues.size)
  claim risks.are_in_order(at, Counts {
    one: risks.one.with_any_of(queues, at, main, relief),
    whole: risks.whole.with_any_of(queues, at, main, relief),
    sum: risks.sum.with_any_of(queues, at, main, relief),
    nights: queue_odds_total(queues) * risks.whole.nights_from(at + 1),
  })

  queue = queues.last() else return
  capacity = capacity_at(risks.whole.route, risks.whole.relief_start, at)
  outcome = one_by_one(main, relief, capacity, queue.people)
  bounds_with_any_of(risks, queues[..queues.size - 1], at, main, relief)
  bounds_on_arrival(risks, at + 1, outcome.main, outcome.relief)
  same_nights(risks.whole, risks.one, at + 1)
  same_nights(risks.whole, risks.sum, at + 1)
  prove queue_odds_total(queues) == queue_odds_total(queues[..queues.size - 1]) + queue.odds.value()
}
