// Facts about the meaning of a figure, which don't depend on the program.
part of meaning

// `getting_on` has two parts. This is the one from the stop itself.
pub spec fn Figure.over_queues(
  self,
  queues: [Queue],
  capacity: Load,
  main: Int,
  relief: Int,
) -> Int {
  queues.sum(
    queue => queue.odds.value()
      * @of_night(queue.people, one_by_one(main, relief, capacity, queue.people))
  )
}

// And this is the one from the stops that follow, of which `next` is the first.
pub spec fn Question.after_queues(
  self,
  next: Int,
  queues: [Queue],
  capacity: Load,
  main: Int,
  relief: Int,
) -> Int {
  queues.sum(queue => {
    outcome = one_by_one(main, relief, capacity, queue.people)
    queue.odds.value() * @on_arrival(next, outcome.main, outcome.relief)
  })
}

// How many times `getting_on` counts the first part.
pub spec fn Question.times_counted(self, at: Int) -> Int {
  if @asks_about(at) { @nights_from(at + 1) } else { 0 }
}

pub proof fn Question.here_and_later(
  self,
  at: Int,
  stop: Stop,
  capacity: Load,
  main: Int,
  relief: Int,
) {
  require @calls_at(at, stop, capacity)
  claim @getting_on(at, main, relief)
    == @times_counted(at) * @figure.over_queues(stop.queues, capacity, main, relief)
      + @after_queues(at + 1, stop.queues, capacity, main, relief)

  @split_queues(stop.queues, at, capacity, main, relief)
}

proof fn Question.split_queues(
  self,
  queues: [Queue],
  at: Int,
  capacity: Load,
  main: Int,
  relief: Int,
) {
  require at < @route.stops.size, capacity == capacity_at(@route, @relief_start, at)
  claim @with_any_of(queues, at, main, relief)
    == @times_counted(at) * @figure.over_queues(queues, capacity, main, relief)
      + @after_queues(at + 1, queues, capacity, main, relief)

  if queues.size > 0 {
    @split_queues(queues[..queues.size - 1], at, capacity, main, relief)
  }
}

// It makes no difference if a rider on the relief bus decides before those on the main bus.
pub proof fn Question.either_bus_first(
  self,
  at: Int,
  main_staying: Int,
  main_deciding: Int,
  staying: Int,
  deciding: Int,
) {
  require 0 <= at < @route.stops.size, deciding >= 0
  decreases main_deciding
  claim @getting_off(at, main_staying, main_deciding, staying, deciding + 1)
    == @route.stops[at].rider.weigh(
      @getting_off(at, main_staying, main_deciding, staying, deciding),
      @getting_off(at, main_staying, main_deciding, staying + 1, deciding),
    )

  unfold @getting_off(at, main_staying, main_deciding, staying, deciding + 1)
  if main_deciding > 0 {
    unfold @getting_off(at, main_staying, main_deciding, staying, deciding)
    unfold @getting_off(at, main_staying, main_deciding, staying + 1, deciding)
    @either_bus_first(at, main_staying, main_deciding - 1, staying, deciding)
    @either_bus_first(at, main_staying + 1, main_deciding - 1, staying, deciding)
  }
}
