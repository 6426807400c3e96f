// What the supervisor knows about the route. All odds are whole numbers, so that the forecast only
// has to add and multiply.
import big { Nat, exponents_add, power }
import ./boarding { Load, board }
import ./ratio { Ratio }

pub data Route { stops: List<Stop>, capacity: Load }
  where stops.size > 0 and capacity.relief < capacity.main

pub fn Route.is_laid_out_as(self, other: Route) -> Bool {
  @capacity == other.capacity and @stops.size == other.stops.size
}

// The capacity wherever the relief bus isn't following.
pub fn Route.capacity_alone(self) -> Load { Load { main: @capacity.main, relief: 0 } }

// `relief_start` is the index of the stop where the relief bus joins, or none if it doesn't.
pub fn Route.capacity_at(self, relief_start: Size?, at: Size) -> Load {
  if relief_start is some(start) and at >= start { @capacity } else { @capacity_alone() }
}

pub data Stop { name: Text, rider: RiderOdds, queues: List<Queue> }
  where queues.size > 0 and queues.all(queue => not queue.odds.is_zero())

pub fn Stop.sum_queue_odds(self) -> Nat {
  claim result.value() == queue_odds_total(@queues)

  var total = Nat.zero()
  for queue in @queues { total = total.add(queue.odds) }
  total
}

pub fn Stop.longest_queue(self) -> Size {
  (@queues.max_by(queue => queue.people) else panic("a stop has a queue")).people
}

// What each bus would leave with if nobody got off, and the longest queue were waiting. Grids go by
// this and not by the capacity, so that places beyond all the queues together cost no time.
pub fn Stop.fullest_leaving(self, fullest_arriving: Load, capacity: Load) -> Load {
  board(fullest_arriving, capacity, @longest_queue()).load
}

// The odds that each rider gets off at a stop. A chance of 25% is 1 to 3.
pub data RiderOdds { gets_off: Nat, stays_on: Nat }
  where not (gets_off.is_zero() and stays_on.is_zero())

pub fn RiderOdds.total(self) -> Nat { @gets_off.add(@stays_on) }

pub spec fn RiderOdds.chance_of_getting_off(self) -> Ratio {
  Ratio { above: @gets_off.value(), below: @gets_off.value() + @stays_on.value() }
}

// Counts each outcome of one rider's choice as often as the odds say.
pub spec fn RiderOdds.weigh(self, if_off: Int, if_on: Int) -> Int {
  @gets_off.value() * if_off + @stays_on.value() * if_on
}

// The number of equally likely ways in which this many riders could decide.
pub spec fn ways(rider: RiderOdds, riders: Int) -> Int {
  claim result > 0

  power(rider.gets_off.value() + rider.stays_on.value(), riders)
}

pub proof fn ways_multiply(rider: RiderOdds, some_riders: Int, others: Int) {
  require some_riders >= 0, others >= 0
  claim ways(rider, some_riders + others) == ways(rider, some_riders) * ways(rider, others)

  exponents_add(rider.gets_off.value() + rider.stays_on.value(), some_riders, others)
}

// A number of people who may be waiting, and its odds against the stop's other queues.
pub data Queue { people: Size, odds: Nat }

pub spec fn queue_odds_total(queues: [Queue]) -> Int { queues.sum(queue => queue.odds.value()) }

pub proof fn Stop.has_odds(self) { claim queue_odds_total(@queues) > 0 }

// Dividing this by `queue_odds_total` gives the expected number waiting.
pub spec fn people_total(queues: [Queue]) -> Int {
  queues.sum(queue => queue.people * queue.odds.value())
}
