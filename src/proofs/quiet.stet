// If the night bus alone never leaves anyone, then a relief bus changes no figure.
part of meaning

pub proof fn relief_changes_nothing(helped: Question) {
  require risk_question(helped.route, none).answer().above == 0
  claim helped.answer() == helped.alone().answer()
  claim if helped.figure is :left { helped.answer().above == 0 }

  quiet_on_arrival(helped, 0, 0)
}

pub spec fn Question.alone(self) -> Question { Question { ..self, relief_start: none } }

spec fn Question.is_unchanged(self, with_relief: Int, alone: Int) -> Bool {
  with_relief == alone and (alone == 0 or @figure is not :left)
}

// These are only used to show that no part of the risk is negative, so any stop will do.
spec fn risks_alone(route: Route) -> Risks {
  Risks {
    one: stop_risk_question(route, none, 0),
    whole: risk_question(route, none),
    sum: stop_risk_question(route, none, none),
  }
}

proof fn quiet_on_arrival(helped: Question, at: Int, main: Int) {
  require at >= 0, 0 <= main <= helped.route.capacity.main
  require risk_question(helped.route, none).on_arrival(at, main, 0) == 0
  decreases (helped.route.stops.size - at, 2, 0)
  claim helped.is_unchanged(helped.on_arrival(at, main, 0), helped.alone().on_arrival(at, main, 0))

  if at < helped.route.stops.size { quiet_getting_off(helped, at, 0, main) }
}

proof fn quiet_getting_off(helped: Question, at: Int, staying: Int, deciding: Int) {
  spec risks = risks_alone(helped.route)

  require 0 <= at < helped.route.stops.size, staying >= 0, deciding >= 0
  require staying + deciding <= helped.route.capacity.main
  require risks.whole.getting_off(at, staying, deciding, 0, 0) == 0
  decreases (helped.route.stops.size - at, 1, deciding)

  claim helped.is_unchanged(
    helped.getting_off(at, staying, deciding, 0, 0),
    helped.alone().getting_off(at, staying, deciding, 0, 0),
  )

  Stop { rider, queues, .. } = helped.route.stops[at]
  if deciding == 0 {
    quiet_with_any_of(helped, queues, at, staying)
    return
  }

  // A choice that a rider never makes may well lead to a risk.
  bounds_getting_off(risks, at, staying, deciding - 1, 0, 0)
  bounds_getting_off(risks, at, staying + 1, deciding - 1, 0, 0)
  if rider.gets_off.value() > 0 { quiet_getting_off(helped, at, staying, deciding - 1) }
  if rider.stays_on.value() > 0 { quiet_getting_off(helped, at, staying + 1, deciding - 1) }
}

proof fn quiet_with_any_of(helped: Question, queues: [Queue], at: Int, main: Int) {
  spec risks = risks_alone(helped.route)

  require 0 <= at < helped.route.stops.size, 0 <= main <= helped.route.capacity.main
  require every queue in queues { queue.odds.value() > 0 }
  require risks.whole.with_any_of(queues, at, main, 0) == 0
  decreases (helped.route.stops.size - at, 0, queues.size)

  claim helped.is_unchanged(
    helped.with_any_of(queues, at, main, 0),
    helped.alone().with_any_of(queues, at, main, 0),
  )

  queue = queues.last() else return
  (more, less) =
    (capacity_at(helped.route, helped.relief_start, at), capacity_at(helped.route, none, at))
  boarding.in_one_go(main, 0, more, queue.people)
  boarding.in_one_go(main, 0, less, queue.people)
  outcome = one_by_one(main, 0, less, queue.people)
  bounds_with_any_of(risks, queues[..queues.size - 1], at, main, 0)
  bounds_on_arrival(risks, at + 1, outcome.main, 0)
  prove outcome.left == 0
  prove one_by_one(main, 0, more, queue.people) == outcome
  quiet_with_any_of(helped, queues[..queues.size - 1], at, main)
  quiet_on_arrival(helped, at + 1, outcome.main)
}
