// Why following the odds of each load gives the same figures as playing out every night.
part of forecast

spec fn weighed_on_arrival(loads: Grid, question: Question, at: Int) -> Int {
  loads.weigh((main, relief) => question.on_arrival(at, main, relief))
}

spec fn weighed_here(staying: Grid, figure: Figure, queues: [Queue], capacity: Load) -> Int {
  staying.weigh((main, relief) => figure.over_queues(queues, capacity, main, relief))
}

spec fn weighed_later(
  staying: Grid,
  question: Question,
  next: Int,
  queues: [Queue],
  capacity: Load,
) -> Int {
  staying.weigh((main, relief) => question.after_queues(next, queues, capacity, main, relief))
}

spec fn has_boarded_all(leaving: Grid, staying: Grid, queues: [Queue], capacity: Load) -> Bool {
  every question: Question {
    every next in 0..=question.route.stops.size {
      weighed_on_arrival(leaving, question, next)
        == weighed_later(staying, question, next, queues, capacity)
    }
  }
}

// `leaving` holds the outcomes of the loads before this one, and of this one's first few queues.
spec fn has_boarded(
  leaving: Grid,
  staying: Grid,
  queues: [Queue],
  capacity: Load,
  main: Int,
  relief: Int,
  queues_done: Int,
) -> Bool {
  0 <= queues_done <= queues.size and every question: Question {
    every next in 0..=question.route.stops.size {
      weighed_on_arrival(leaving, question, next)
        == staying.weigh_up_to(
          main,
          relief,
          (m, r) => question.after_queues(next, queues, capacity, m, r),
        )
          + staying.cell(main, relief) * question.after_queues(
            next,
            queues[..queues_done],
            capacity,
            main,
            relief,
          )
    }
  }
}

proof fn one_more_queue(
  leaving: Grid,
  before: Grid,
  staying: Grid,
  queues: [Queue],
  capacity: Load,
  main: Int,
  relief: Int,
  at: Int,
  load: Load,
) {
  require 0 <= at < queues.size, has_boarded(before, staying, queues, capacity, main, relief, at)

  spec amount = staying.cell(main, relief) * queues[at].odds.value()
  spec outcome = boarding.one_by_one(main, relief, capacity, queues[at].people)

  require outcome.main == load.main, outcome.relief == load.relief
  require load.fits(leaving.fullest), leaving.is_raised_from(before, load, amount)

  claim has_boarded(leaving, staying, queues, capacity, main, relief, at + 1)

  prove every question: Question {
    every next in 0..=question.route.stops.size {
      weighed_on_arrival(leaving, question, next)
        == weighed_on_arrival(before, question, next)
          + amount * question.on_arrival(next, load.main, load.relief)
    }
  } by {
    grid.weigh_raised(leaving, before, load, amount, (m, r) => question.on_arrival(next, m, r))
  }
}

spec fn has_tallied(tally: Tally, staying: Grid, queues: [Queue], capacity: Load) -> Bool {
  every figure: Figure {
    tally.count_value(figure) == weighed_here(staying, figure, queues, capacity)
  }
}

spec fn has_tallied_up_to(
  tally: Tally,
  staying: Grid,
  queues: [Queue],
  capacity: Load,
  main: Int,
  relief: Int,
) -> Bool {
  every figure: Figure {
    tally.count_value(figure)
      == staying.weigh_up_to(main, relief, (m, r) => figure.over_queues(queues, capacity, m, r))
  }
}

proof fn off_and_then_on(
  question: Question,
  at: Int,
  stop: Stop,
  capacity: Load,
  arriving: Buses,
  staying: Grid,
  tally: Tally,
  leaving: Buses,
) {
  spec fullest = arriving.loads.fullest
  spec rider = stop.rider

  require 0 <= at < question.route.stops.size
  require alighting.keeps_the_answer(question, at, rider, arriving.loads, staying)
  require has_tallied(tally, staying, stop.queues, capacity)
  require has_boarded_all(leaving.loads, staying, stop.queues, capacity)
  require leaving.nights.value()
    == arriving.nights.value() * (ways(rider, fullest.relief) * ways(rider, fullest.main))
      * queue_odds_total(stop.queues)
  require tally.nights.value() == leaving.nights.value()

  claim is_step(question, at, stop, capacity, arriving, tally, leaving)

  if question.ends_when_left { return }
  if not question.calls_at(at, stop, capacity) or not fullest.fits(question.route.capacity) {
    return
  }

  figure = question.figure
  getting_on_in_parts(question, at, stop, staying, figure, stop.queues, capacity)
  spare = alighting.spare_ways(rider, fullest, question.route.capacity)
  alighting.nights_in_grid(question, at, fullest)
  before = arriving.ahead(question, at)
  after = leaving.ahead(question, at + 1)
  prove after.above == weighed_on_arrival(leaving.loads, question, at + 1)
  prove before.above
    == spare * staying.weigh((main, relief) => question.getting_on(at, main, relief))
  prove after.above == weighed_later(staying, question, at + 1, stop.queues, capacity)
  prove tally.count_value(figure) == weighed_here(staying, figure, stop.queues, capacity)
  prove before.above
    == spare * (question.times_counted(at) * tally.count_value(figure) + after.above)
  prove after.below == tally.nights.value() * question.nights_from(at + 1)
  here = share_of_answer(question, at, tally)
  ratio.split_in_two(
    before,
    spare,
    question.times_counted(at) * tally.count_value(figure),
    here,
    after,
  )
}

proof fn getting_on_in_parts(
  question: Question,
  at: Int,
  stop: Stop,
  staying: Grid,
  figure: Figure,
  queues: [Queue],
  capacity: Load,
) {
  require question.calls_at(at, stop, capacity), figure == question.figure, queues == stop.queues
  require not question.ends_when_left
  claim staying.weigh((main, relief) => question.getting_on(at, main, relief))
    == question.times_counted(at) * weighed_here(staying, figure, queues, capacity)
      + weighed_later(staying, question, at + 1, queues, capacity)

  next = at + 1
  prove every relief in 0..=staying.fullest.relief {
    every main in 0..=staying.fullest.main {
      question.getting_on(at, main, relief)
        == question.times_counted(at) * figure.over_queues(queues, capacity, main, relief)
          + question.after_queues(next, queues, capacity, main, relief)
    }
  } by {
    question.here_and_later(at, stop, capacity, main, relief)
  }

  grid.weigh_in_parts(
    staying,
    (main, relief) => question.getting_on(at, main, relief),
    question.times_counted(at),
    (main, relief) => figure.over_queues(queues, capacity, main, relief),
    (main, relief) => question.after_queues(next, queues, capacity, main, relief),
  )
}

// What these first stops add to the answer.
spec fn so_far(question: Question, tallies: [Tally]) -> Ratio {
  at = question.stop else return total(tallies, question.figure)
  if at < tallies.size { tallies[at].average(question.figure) } else { Ratio.zero() }
}

spec fn is_on_course(question: Question, tallies: [Tally], buses: Buses) -> Bool {
  question.answer().same_as(so_far(question, tallies).plus(buses.ahead(question, tallies.size)))
}

proof fn stays_on_course(
  question: Question,
  before: [Tally],
  arriving: Buses,
  tallies: [Tally],
  leaving: Buses,
) {
  spec at = before.size

  require tallies.size == at + 1, tallies[..at] == before, is_on_course(question, before, arriving)

  spec here = share_of_answer(question, at, tallies[at])

  require arriving.ahead(question, at).same_as(here.plus(leaving.ahead(question, at + 1)))

  claim is_on_course(question, tallies, leaving)

  figure = question.figure
  prove tallies.map(tally => tally.average(figure))[..at]
    == before.map(tally => tally.average(figure))
  ratio.moved_across(
    question.answer(),
    so_far(question, before),
    arriving.ahead(question, at),
    here,
    so_far(question, tallies),
    leaving.ahead(question, at + 1),
  )
}

proof fn at_the_end(question: Question, tallies: [Tally], buses: Buses) {
  require tallies.size == question.route.stops.size, is_on_course(question, tallies, buses)
  claim so_far(question, tallies).same_as(question.answer())

  at = tallies.size
  grid.weigh_scaled(
    buses.loads,
    0,
    (main, relief) => question.on_arrival(at, main, relief),
    (main, relief) => question.on_arrival(at, main, relief),
  )
  ratio.same_through(
    question.answer(),
    so_far(question, tallies).plus(buses.ahead(question, at)),
    so_far(question, tallies),
  )
}

proof fn answers_every_question(tallies: [Tally], route: Route, relief_start: Size?) {
  require tallies.size == route.stops.size
  require every question: Question {
    if question.is_for(route, relief_start) { so_far(question, tallies).same_as(question.answer()) }
  }

  claim is_true_forecast(tallies, route, relief_start)
}

proof fn totals_share_a_denominator(tallies: [Tally]) {
  spec (waiting, boarded, left) =
    (total(tallies, :waiting), total(tallies, :boarded), total(tallies, :left))
  claim boarded.below == waiting.below and left.below == waiting.below
  claim boarded.above + left.above == waiting.above

  if tallies.size > 0 {
    totals_share_a_denominator(tallies[..tallies.size - 1])
    total_with_last(tallies, :waiting)
    total_with_last(tallies, :boarded)
    total_with_last(tallies, :left)
  }
}

pub proof fn total_with_last(tallies: [Tally], figure: Figure) {
  spec last = tallies.size - 1

  require last >= 0

  claim total(tallies, figure) == total(tallies[..last], figure).plus(tallies[last].average(figure))
}

proof fn totals_balance(tallies: [Tally], waiting: Ratio, boarded: Ratio, left: Ratio) {
  require waiting.same_as(total(tallies, :waiting)),
    boarded.same_as(total(tallies, :boarded)),
    left.same_as(total(tallies, :left))
  claim boarded.plus(left).same_as(waiting)

  totals_share_a_denominator(tallies)
}

proof fn Forecast.holds_with_relief(self, route: Route, start: Size) {
  require @is_true(route, none), @leaves_nobody()
  claim @is_true(route, start)

  meaning.relief_changes_nothing(risk_question(route, start))
  prove every question: Question {
    if question.route == route { question.answer() == question.alone().answer() }
  } by {
    // The relief bus is never boarded, so this holds for any figure at any stop.
    meaning.relief_changes_nothing(question)
  }
}
