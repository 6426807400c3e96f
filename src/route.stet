// What the supervisor knows about the route. All odds are whole numbers, so that the forecast only
// has to add and multiply.
import big { Nat }
import ./boarding { Load }

pub data Route { stops: List<Stop>, capacity: Load }
  where stops.size > 0 and capacity.relief < capacity.main

pub data Stop { name: Text, rider: RiderOdds, queues: List<Queue> }
  where queues.size > 0 and queues.all(queue => not queue.odds.is_zero())

// The odds that each rider gets off at a stop. A chance of 25% is 1 to 3.
pub data RiderOdds { gets_off: Nat, stays_on: Nat }
  where not (gets_off.is_zero() and stays_on.is_zero())

pub fn RiderOdds.total(self) -> Nat { @gets_off.add(@stays_on) }

// A number of people who may be waiting, and its odds against the stop's other queues.
pub data Queue { people: Size, odds: Nat }
