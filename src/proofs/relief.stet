// Why one backward pass gives the true average for every start.
part of relief

spec fn is_on_course(question: Question, at: Int, already_left: Fraction, bus: Buses) -> Bool {
  question.answer().same_as(already_left.value().plus(bus.ahead(question, at)))
}

spec fn is_average(average: Fraction, outlook: Outlook, buses: Buses) -> Bool {
  costs = outlook.stranded
  costs.fullest == buses.loads.fullest
    and average.numerator.value() == buses.loads.weigh((main, relief) => costs.cell(main, relief))
    and average.denominator.value() == outlook.nights.value() * buses.nights.value()
}

proof fn on_joining(
  question: Question,
  at: Int,
  already_left: Fraction,
  bus: Buses,
  outlook: Outlook,
  still_to_come: Fraction,
  sum: Fraction,
) {
  require is_on_course(question, at, already_left, bus), outlook.is_true(question, at)
  require is_average(still_to_come, outlook, bus)
  require sum.value().same_as(already_left.value().plus(still_to_come.value()))
  claim sum.value().same_as(question.answer())

  costs = outlook.stranded
  grid.weigh_by_cells(
    question.nights_from(at),
    bus.loads,
    (main, relief) => costs.cell(main, relief),
    outlook.nights.value(),
    bus.loads,
    (main, relief) => question.on_arrival(at, main, relief),
  )
  (left, ahead) = (already_left.value(), bus.ahead(question, at))
  ratio.same_sums(left, still_to_come.value(), left, ahead)
  ratio.same_through(sum.value(), left.plus(still_to_come.value()), left.plus(ahead))
}

// The outlook has a cell for the load that each of these queues would lead to.
spec fn Outlook.covers(self, queues: [Queue], capacity: Load, main: Int, relief: Int) -> Bool {
  every queue in queues {
    outcome = boarding.one_by_one(main, relief, capacity, queue.people)
    0 <= outcome.main <= @stranded.fullest.main and 0 <= outcome.relief <= @stranded.fullest.relief
  }
}

spec fn Outlook.after_queues(self, queues: [Queue], capacity: Load, main: Int, relief: Int) -> Int {
  queues.sum(queue => {
    outcome = boarding.one_by_one(main, relief, capacity, queue.people)
    queue.odds.value() * @stranded.cell(outcome.main, outcome.relief)
  })
}

spec fn Outlook.is_cost_of_queues(
  self,
  cost: Int,
  queues: [Queue],
  capacity: Load,
  main: Int,
  relief: Int,
) -> Bool {
  opaque
  @covers(queues, capacity, main, relief)
    and cost
      == Figure.left.over_queues(queues, capacity, main, relief) * @nights.value()
        + @after_queues(queues, capacity, main, relief)
}

spec fn Outlook.is_before_boarding(self, costs: Grid, queues: [Queue], capacity: Load) -> Bool {
  every relief in 0..=costs.fullest.relief {
    every main in 0..=costs.fullest.main {
      @is_cost_of_queues(costs.cell(main, relief), queues, capacity, main, relief)
    }
  }
}

proof fn Outlook.later_stops_agree(
  self,
  question: Question,
  next: Int,
  queues: [Queue],
  capacity: Load,
  main: Int,
  relief: Int,
) {
  require @is_true(question, next), @covers(queues, capacity, main, relief)
  claim question.nights_from(next) * @after_queues(queues, capacity, main, relief)
    == @nights.value() * question.after_queues(next, queues, capacity, main, relief)

  if queues.last() is some(queue) {
    @later_stops_agree(question, next, queues[..queues.size - 1], capacity, main, relief)
    outcome = boarding.one_by_one(main, relief, capacity, queue.people)
    prove question.nights_from(next) * @stranded.cell(outcome.main, outcome.relief)
      == @nights.value() * question.on_arrival(next, outcome.main, outcome.relief)
  }
}

proof fn Outlook.costs_on_boarding(
  self,
  costs: Grid,
  question: Question,
  at: Int,
  stop: Stop,
  capacity: Load,
) {
  require @leads_on(question, at, stop, capacity), @is_before_boarding(costs, stop.queues, capacity)
  claim alighting.are_costs_on_boarding(costs, @nights.value(), question, at)

  prove every relief in 0..=costs.fullest.relief {
    every main in 0..=costs.fullest.main {
      question.nights_from(at + 1) * costs.cell(main, relief)
        == @nights.value() * question.getting_on(at, main, relief)
    }
  } by {
    prove @is_cost_of_queues(costs.cell(main, relief), stop.queues, capacity, main, relief)
    unfold @is_cost_of_queues(costs.cell(main, relief), stop.queues, capacity, main, relief)
    question.here_and_later(at, stop, capacity, main, relief)
    @later_stops_agree(question, at + 1, stop.queues, capacity, main, relief)
  }
}

proof fn is_best_for_kind(route: Route, stranded: [Fraction], start: Size) {
  require stranded.size == route.stops.size,
    are_true_averages(stranded, route),
    is_last_of_fewest(stranded, start)
  claim is_best_start(start, route)

  here = stranded_question(route, start).answer()
  prove every other in 0..route.stops.size {
    there = stranded_question(route, other).answer()
    if other > start { here.is_below(there) } else { not there.is_below(here) }
  }
}

proof fn is_best_overall(calendar: Calendar, stranded: [Fraction], start: Size) {
  require stranded.size == calendar.layout().stops.size, are_true_overall(stranded, calendar)
  require is_last_of_fewest(stranded, start)

  spec chosen = calendar.stranded(start)
  claim every other in 0..stranded.size { not calendar.stranded(other).is_below(chosen) }
  claim not calendar.stranded(none).is_below(chosen)

  prove every other in 0..stranded.size { not calendar.stranded(other).is_below(chosen) }

  last = stranded.size - 1
  (helped, alone) = (calendar.answers(last, :left, none), calendar.answers(none, :left, none))
  prove every at, average in helped { not alone[at].is_below(average) } by {
    meaning.last_start_does_no_harm(calendar.kinds[at].route)
  }

  calendar.weighting_keeps_order(helped, alone)
  prove not calendar.stranded(last).is_below(chosen)
}
