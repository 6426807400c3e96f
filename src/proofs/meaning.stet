// Facts about the meaning of a figure, which don't depend on the program.
part of meaning

// `getting_on` has two parts. This is the one from the stop itself.
pub spec fn Figure.over_queues(
  self,
  queues: [Queue],
  capacity: Load,
  main: Int,
  relief: Int,
) -> Int {
  queues.sum(
    queue => queue.odds.value()
      * @of_night(queue.people, one_by_one(main, relief, capacity, queue.people))
  )
}

// And this is the one from the stops that follow, of which `next` is the first.
pub spec fn Question.after_queues(
  self,
  next: Int,
  queues: [Queue],
  capacity: Load,
  main: Int,
  relief: Int,
) -> Int {
  queues.sum(queue => {
    outcome = one_by_one(main, relief, capacity, queue.people)
    queue.odds.value() * @on_arrival(next, outcome.main, outcome.relief)
  })
}

// How many times `getting_on` counts the first part.
pub spec fn Question.times_counted(self, at: Int) -> Int {
  if @asks_about(at) { @nights_from(at + 1) } else { 0 }
}

pub proof fn Question.here_and_later(
  self,
  at: Int,
  stop: Stop,
  capacity: Load,
  main: Int,
  relief: Int,
) {
  require @calls_at(at, stop, capacity), not @ends_when_left
  claim @getting_on(at, main, relief)
    == @times_counted(at) * @figure.over_queues(stop.queues, capacity, main, relief)
      + @after_queues(at + 1, stop.queues, capacity, main, relief)

  @split_queues(stop.queues, at, capacity, main, relief)
}

proof fn Question.split_queues(
  self,
  queues: [Queue],
  at: Int,
  capacity: Load,
  main: Int,
  relief: Int,
) {
  require at < @route.stops.size,
    capacity == capacity_at(@route, @relief_start, at),
    not @ends_when_left
  claim @with_any_of(queues, at, main, relief)
    == @times_counted(at) * @figure.over_queues(queues, capacity, main, relief)
      + @after_queues(at + 1, queues, capacity, main, relief)

  if queues.size > 0 {
    @split_queues(queues[..queues.size - 1], at, capacity, main, relief)
  }
}

// It makes no difference if a rider on the relief bus decides before those on the night bus.
pub proof fn Question.either_bus_first(
  self,
  at: Int,
  main_staying: Int,
  main_deciding: Int,
  staying: Int,
  deciding: Int,
) {
  require 0 <= at < @route.stops.size, deciding >= 0
  decreases main_deciding
  claim @getting_off(at, main_staying, main_deciding, staying, deciding + 1)
    == @route.stops[at].rider.weigh(
      @getting_off(at, main_staying, main_deciding, staying, deciding),
      @getting_off(at, main_staying, main_deciding, staying + 1, deciding),
    )

  if main_deciding > 0 {
    @either_bus_first(at, main_staying, main_deciding - 1, staying, deciding)
    @either_bus_first(at, main_staying + 1, main_deciding - 1, staying, deciding)
  }
}

// The two questions differ only in that the first has a relief bus, which joins at the last stop.
spec fn is_last_start_and_none(helped: Question, alone: Question) -> Bool {
  helped == stranded_question(alone.route, alone.route.stops.size - 1)
    and alone == stranded_question(alone.route, none)
}

pub proof fn last_start_does_no_harm(route: Route) {
  spec helped = stranded_question(route, route.stops.size - 1)
  spec alone = stranded_question(route, none)
  claim not alone.answer().is_below(helped.answer())

  same_nights(helped, alone, 0)
  no_more_on_arrival(helped, alone, 0, 0, 0)
}

proof fn same_nights(a: Question, b: Question, at: Int) {
  require a.route == b.route, at >= 0
  decreases a.route.stops.size - at
  claim a.nights_from(at) == b.nights_from(at)

  if at < a.route.stops.size { same_nights(a, b, at + 1) }
}

proof fn no_more_on_arrival(helped: Question, alone: Question, at: Int, main: Int, relief: Int) {
  require is_last_start_and_none(helped, alone), at >= 0
  decreases (alone.route.stops.size - at, 2, 0)
  claim helped.on_arrival(at, main, relief) <= alone.on_arrival(at, main, relief)

  if at < alone.route.stops.size { no_more_getting_off(helped, alone, at, 0, main, 0, relief) }
}

proof fn no_more_getting_off(
  helped: Question,
  alone: Question,
  at: Int,
  main_staying: Int,
  main_deciding: Int,
  staying: Int,
  deciding: Int,
) {
  require is_last_start_and_none(helped, alone), 0 <= at < alone.route.stops.size, staying >= 0
  decreases (alone.route.stops.size - at, 1, max(main_deciding, 0) + max(deciding, 0))
  claim helped.getting_off(at, main_staying, main_deciding, staying, deciding)
    <= alone.getting_off(at, main_staying, main_deciding, staying, deciding)

  if main_deciding > 0 {
    no_more_getting_off(helped, alone, at, main_staying, main_deciding - 1, staying, deciding)
    no_more_getting_off(helped, alone, at, main_staying + 1, main_deciding - 1, staying, deciding)
  } else if deciding > 0 {
    no_more_getting_off(helped, alone, at, main_staying, 0, staying, deciding - 1)
    no_more_getting_off(helped, alone, at, main_staying, 0, staying + 1, deciding - 1)
  } else {
    no_more_with_any_of(helped, alone, alone.route.stops[at].queues, at, main_staying, staying)
  }
}

proof fn no_more_with_any_of(
  helped: Question,
  alone: Question,
  queues: [Queue],
  at: Int,
  main: Int,
  relief: Int,
) {
  require is_last_start_and_none(helped, alone), 0 <= at < alone.route.stops.size
  decreases (alone.route.stops.size - at, 0, queues.size)
  claim helped.with_any_of(queues, at, main, relief) <= alone.with_any_of(queues, at, main, relief)

  if queues.last() is some(queue) {
    (more, less) =
      (capacity_at(alone.route, helped.relief_start, at), capacity_at(alone.route, none, at))
    outcome = one_by_one(main, relief, less, queue.people)
    no_more_with_any_of(helped, alone, queues[..queues.size - 1], at, main, relief)
    more_room_leaves_no_more(main, relief, more, less, queue.people)
    no_more_on_arrival(helped, alone, at + 1, outcome.main, outcome.relief)
  }
}

proof fn more_room_leaves_no_more(main: Int, relief: Int, more: Load, less: Load, waiting: Int) {
  require more.main == less.main, more.relief >= less.relief

  spec (roomy, tight) =
    (one_by_one(main, relief, more, waiting), one_by_one(main, relief, less, waiting))

  decreases waiting

  claim roomy.main == tight.main and roomy.left + roomy.relief == tight.left + tight.relief
  claim roomy.left <= tight.left

  if waiting > 0 {
    more_room_leaves_no_more(main, relief, more, less, waiting - 1)
  }
}
