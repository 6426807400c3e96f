// Who gets on at one stop on one night, once the riders for that stop have got off.

// A number of people for each bus: those on board, or the most that it may carry. A relief bus that
// hasn't joined the route has a capacity of 0. Here and elsewhere, `main` is for the night bus.
pub data Load { main: Size, relief: Size }

pub data Boarding {
  load: Load,  // as the buses pull away
  boarded: Size,
  left: Size,
}

pub fn Load.fits(self, capacity: Load) -> Bool {
  @main <= capacity.main and @relief <= capacity.relief
}

// How things stand once some of a queue have had their turn.
pub spec data Outcome { main: Int, relief: Int, boarded: Int = 0, left: Int = 0 }

// Boards a queue one person at a time, onto buses that already have these riders.
pub spec fn one_by_one(main: Int, relief: Int, capacity: Load, waiting: Int) -> Outcome {
  claim result.main >= main and result.relief >= relief

  if waiting <= 0 { return Outcome { main, relief } }

  so_far = one_by_one(main, relief, capacity, waiting - 1)
  if so_far.main < capacity.main {
    Outcome { ..so_far, main: so_far.main + 1, boarded: so_far.boarded + 1 }
  } else if so_far.relief < capacity.relief {
    Outcome { ..so_far, relief: so_far.relief + 1, boarded: so_far.boarded + 1 }
  } else {
    Outcome { ..so_far, left: so_far.left + 1 }
  }
}

pub spec fn Boarding.outcome(self) -> Outcome {
  Outcome { main: @load.main, relief: @load.relief, boarded: @boarded, left: @left }
}

// The night bus takes all that it can, and the relief bus behind it takes those who were refused.
pub fn board(load: Load, capacity: Load, waiting: Size) -> Boarding {
  require load.fits(capacity)

  // No bus exceeds its capacity, and no rider is put off to make room.
  claim load.main <= result.load.main <= capacity.main
  claim load.relief <= result.load.relief <= capacity.relief

  // Everyone who waited is either on a bus or left at the stop.
  claim result.boarded + result.left == waiting
  claim result.load.main + result.load.relief == load.main + load.relief + result.boarded

  // Nobody is refused by a bus that has room.
  claim if result.left > 0 { result.load == capacity }
  claim if result.load.relief > load.relief { result.load.main == capacity.main }

  claim result.outcome() == one_by_one(load.main, load.relief, capacity, waiting)

  proof in_one_go(load.main, load.relief, capacity, waiting)
  onto_main = min(waiting, capacity.main - load.main)
  refused = waiting - onto_main
  onto_relief = min(refused, capacity.relief - load.relief)
  Boarding {
    load: Load { main: load.main + onto_main, relief: load.relief + onto_relief },
    boarded: onto_main + onto_relief,
    left: refused - onto_relief,
  }
}

pub proof fn in_one_go(main: Int, relief: Int, capacity: Load, waiting: Int) {
  require main <= capacity.main, relief <= capacity.relief, waiting >= 0

  spec outcome = one_by_one(main, relief, capacity, waiting)
  claim outcome.main == min(main + waiting, capacity.main)
  claim outcome.relief == min(relief + main + waiting - outcome.main, capacity.relief)
  claim outcome.boarded == outcome.main - main + outcome.relief - relief
  claim outcome.left == waiting - outcome.boarded
}
