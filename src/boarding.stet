// Who gets on at one stop on one night, once the riders for that stop have got off.

// A number of people for each bus: those on board, or the most that it may carry. A relief bus that
// hasn't joined the route has a capacity of 0.
pub data Load { main: Size, relief: Size }

pub data Boarding {
  load: Load,  // as the buses pull away
  boarded: Size,
  left: Size,
}

pub fn Load.fits(self, capacity: Load) -> Bool {
  @main <= capacity.main and @relief <= capacity.relief
}

// The main bus takes all that it can, and the relief bus behind it takes those who were refused.
pub fn board(load: Load, capacity: Load, waiting: Size) -> Boarding {
  require load.fits(capacity)

  // No bus exceeds its capacity, and no rider is put off to make room.
  claim load.main <= result.load.main <= capacity.main
  claim load.relief <= result.load.relief <= capacity.relief

  // Everyone who waited is either on a bus or left at the stop.
  claim result.boarded + result.left == waiting
  claim result.load.main + result.load.relief == load.main + load.relief + result.boarded

  // Nobody is refused by a bus that has room.
  claim if result.left > 0 { result.load == capacity }
  claim if result.load.relief > load.relief { result.load.main == capacity.main }

  onto_main = min(waiting, capacity.main - load.main)
  refused = waiting - onto_main
  onto_relief = min(refused, capacity.relief - load.relief)
  Boarding {
    load: Load { main: load.main + onto_main, relief: load.relief + onto_relief },
    boarded: onto_main + onto_relief,
    left: refused - onto_relief,
  }
}
