// Why counting both buses' riders as one number gives the same risk as playing out every night.
part of risk

import ../boarding

// It's right however the riders are shared between the buses.
spec fn Danger.is_true(self, question: Question, at: Int) -> Bool {
  capacity = capacity_at(question.route, question.relief_start, at)
  every main in 0..=capacity.main {
    every relief in 0..=capacity.relief { @is_true_for(question, at, main, relief) }
  }
}

spec fn Danger.is_true_for(self, question: Question, at: Int, main: Int, relief: Int) -> Bool {
  main + relief >= @bad_nights.size
    or question.nights_from(at) * value_at(@bad_nights, main + relief)
      == @nights.value() * question.on_arrival(at, main, relief)
}

// It has a count for the number of riders that each of these queues would lead to.
spec fn Danger.covers(self, queues: [Queue], riders: Int, room: Int) -> Bool {
  every queue in queues {
    riders + queue.people > room or riders + queue.people < @bad_nights.size
  }
}

spec fn Danger.after_queues(self, queues: [Queue], riders: Int, room: Int) -> Int {
  queues.sum(queue => {
    wanting = riders + queue.people
    queue.odds.value()
      * if wanting > room { @nights.value() } else { value_at(@bad_nights, wanting) }
  })
}

spec fn Danger.is_before_boarding(self, counts: [Nat], queues: [Queue], room: Int) -> Bool {
  every riders, count in counts {
    @covers(queues, riders, room) and count.value() == @after_queues(queues, riders, room)
  }
}

spec fn Danger.comes_before(self, leaving: Danger, stop: Stop, room: Int) -> Bool {
  any on_boarding: List<Nat> { @comes_by_way_of(on_boarding, leaving, stop, room) }
}

spec fn Danger.comes_by_way_of(
  self,
  on_boarding: [Nat],
  leaving: Danger,
  stop: Stop,
  room: Int,
) -> Bool {
  opaque
  leaving.is_before_boarding(on_boarding, stop.queues, room)
    and alighting.is_row_before(@bad_nights, on_boarding, stop.rider)
    and @nights.value()
      == leaving.nights.value() * queue_odds_total(stop.queues)
        * ways(stop.rider, on_boarding.size - 1)
}

// The question is the whole route's risk, and the buses have this much room at this stop.
spec fn is_risk_at(question: Question, at: Int, stop: Stop, room: Int) -> Bool {
  capacity = capacity_at(question.route, question.relief_start, at)
  question == risk_question(question.route, question.relief_start)
    and question.calls_at(at, stop, capacity)
    and room == capacity.main + capacity.relief
}

spec fn fits_at(question: Question, at: Int, main: Int, relief: Int) -> Bool {
  capacity = capacity_at(question.route, question.relief_start, at)
  0 <= main <= capacity.main and 0 <= relief <= capacity.relief
}

proof fn queues_agree(
  question: Question,
  at: Int,
  stop: Stop,
  room: Int,
  leaving: Danger,
  queues: [Queue],
  main: Int,
  relief: Int,
) {
  require is_risk_at(question, at, stop, room), leaving.is_true(question, at + 1)
  require fits_at(question, at, main, relief), leaving.covers(queues, main + relief, room)
  decreases queues.size
  claim question.nights_from(at + 1) * leaving.after_queues(queues, main + relief, room)
    == leaving.nights.value() * question.with_any_of(queues, at, main, relief)

  if queues.last() is some(queue) {
    queues_agree(question, at, stop, room, leaving, queues[..queues.size - 1], main, relief)
    capacity = capacity_at(question.route, question.relief_start, at)
    boarding.in_one_go(main, relief, capacity, queue.people)
    outcome = boarding.one_by_one(main, relief, capacity, queue.people)
    prove leaving.is_true_for(question, at + 1, outcome.main, outcome.relief)
  }
}

// It makes no difference which bus a rider who is deciding is on.
proof fn riders_agree(
  question: Question,
  at: Int,
  stop: Stop,
  room: Int,
  leaving: Danger,
  on_boarding: [Nat],
  main_staying: Int,
  main_deciding: Int,
  staying: Int,
  deciding: Int,
) {
  require is_risk_at(question, at, stop, room), leaving.is_true(question, at + 1)
  require leaving.is_before_boarding(on_boarding, stop.queues, room)
  require main_staying >= 0, main_deciding >= 0, staying >= 0, deciding >= 0
  require fits_at(question, at, main_staying + main_deciding, staying + deciding)
  require main_staying + main_deciding + staying + deciding < on_boarding.size
  decreases main_deciding + deciding
  claim question.nights_from(at + 1) * alighting.casteljau(
    on_boarding,
    stop.rider,
    main_staying + staying,
    main_deciding + deciding,
  )
    == leaving.nights.value()
      * question.getting_off(at, main_staying, main_deciding, staying, deciding)

  if main_deciding > 0 {
    riders_agree(
      question,
      at,
      stop,
      room,
      leaving,
      on_boarding,
      main_staying,
      main_deciding - 1,
      staying,
      deciding,
    )
    riders_agree(
      question,
      at,
      stop,
      room,
      leaving,
      on_boarding,
      main_staying + 1,
      main_deciding - 1,
      staying,
      deciding,
    )
  } else if deciding > 0 {
    riders_agree(
      question,
      at,
      stop,
      room,
      leaving,
      on_boarding,
      main_staying,
      0,
      staying,
      deciding - 1,
    )
    riders_agree(
      question,
      at,
      stop,
      room,
      leaving,
      on_boarding,
      main_staying,
      0,
      staying + 1,
      deciding - 1,
    )
  } else {
    queues_agree(question, at, stop, room, leaving, stop.queues, main_staying, staying)
  }
}

proof fn one_load_back(
  question: Question,
  at: Int,
  stop: Stop,
  room: Int,
  leaving: Danger,
  on_boarding: [Nat],
  arriving: Danger,
  main: Int,
  relief: Int,
) {
  require is_risk_at(question, at, stop, room), leaving.is_true(question, at + 1)
  require arriving.comes_by_way_of(on_boarding, leaving, stop, room),
    fits_at(question, at, main, relief)
  claim arriving.is_true_for(question, at, main, relief)

  (rider, capacity, riders) = (stop.rider, question.route.capacity, main + relief)
  if riders >= on_boarding.size { return }

  riders_agree(question, at, stop, room, leaving, on_boarding, 0, main, 0, relief)
  route.ways_multiply(rider, capacity.main - main, main)
  route.ways_multiply(rider, capacity.relief - relief, relief)
  route.ways_multiply(rider, main, relief)
  route.ways_multiply(rider, on_boarding.size - 1 - riders, riders)
  empty_places = ways(rider, capacity.main - main) * ways(rider, capacity.relief - relief)
  spare = ways(rider, on_boarding.size - 1 - riders)
  count = alighting.casteljau(on_boarding, rider, 0, riders)
  scaled_alike(
    question.nights_from(at),
    value_at(arriving.bad_nights, riders),
    arriving.nights.value(),
    question.on_arrival(at, main, relief),
    empty_places,
    spare,
    ways(rider, riders) * queue_odds_total(stop.queues),
    question.nights_from(at + 1),
    count,
    leaving.nights.value(),
    question.getting_off(at, 0, main, 0, relief),
  )
}

// If a * b == c * d, it still holds once both sides are multiplied by the same three factors.
proof fn scaled_alike(
  new_a: Int,
  new_b: Int,
  new_c: Int,
  new_d: Int,
  i: Int,
  j: Int,
  k: Int,
  a: Int,
  b: Int,
  c: Int,
  d: Int,
) {
  require a * b == c * d
  require new_a == i * k * a, new_b == j * b, new_c == j * k * c, new_d == i * d
  claim new_a * new_b == new_c * new_d
}

proof fn one_stop_back(
  question: Question,
  at: Int,
  stop: Stop,
  room: Int,
  leaving: Danger,
  arriving: Danger,
) {
  require is_risk_at(question, at, stop, room), leaving.is_true(question, at + 1)
  require arriving.comes_before(leaving, stop, room)
  claim arriving.is_true(question, at)

  capacity = capacity_at(question.route, question.relief_start, at)
  prove every on_boarding: List<Nat> {
    if arriving.comes_by_way_of(on_boarding, leaving, stop, room) { arriving.is_true(question, at) }
  } by {
    prove every main in 0..=capacity.main {
      every relief in 0..=capacity.relief { arriving.is_true_for(question, at, main, relief) }
    } by {
      one_load_back(question, at, stop, room, leaving, on_boarding, arriving, main, relief)
    }
  }
}
