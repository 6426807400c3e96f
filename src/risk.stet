// The chance that someone is left somewhere on the route. It can't be found from the stops' own
// risks, since a bus that was full at one stop is likelier to be full at the next.
//
// Someone is left just when the two buses together run out of room, and riders get off both alike.
// So this counts the riders on both as one number, which is far quicker than a grid of loads.
part proofs/risk

import big { Nat }
import ./alighting
import ./fraction { Fraction, nat }
import ./grid { value_at }
import ./meaning { Question, capacity_at, risk_question }
import ./route { Queue, Route, Stop, queue_odds_total, ways }

// `relief_start` is the index of the stop where the relief bus joins, or none if it doesn't.
pub fn on_whole_route(route: Route, relief_start: Size?) -> Fraction {
  spec question = risk_question(route, relief_start)
  claim result.value().same_as(question.answer())

  var fullest: List<Int> = [0]
  for at, stop in route.stops {
    fullest.push(min(fullest[at] + stop.longest_queue(), room_at(route, relief_start, at)))
  }

  var danger = Danger {
    bad_nights: List.filled(fullest[route.stops.size] + 1, Nat.zero()),
    nights: nat(1),
  }

  for at, stop in reverse route.stops {
    invariant danger.is_true(question, at)

    spec leaving = danger
    room = room_at(route, relief_start, at)
    danger = danger.before(stop, fullest[at], room)
    proof one_stop_back(question, at, stop, room, leaving, danger)
  }

  prove danger.is_true_for(question, 0, 0, 0)
  Fraction { numerator: danger.bad_nights[0], denominator: danger.nights }
}

fn room_at(route: Route, relief_start: Size?, at: Size) -> Int {
  capacity = route.capacity_at(relief_start, at)
  capacity.main + capacity.relief
}

// For each number of riders on arrival at a stop, on how many of so many equally likely nights
// someone is left there or at a later stop.
type Danger { bad_nights: List<Nat>, nights: Nat }

// Turns the danger on leaving this stop into the one on arriving at it.
fn Danger.before(self, stop: Stop, fullest_arriving: Int, room: Int) -> Danger {
  require fullest_arriving >= 0
  claim result.comes_before(self, stop, room)

  var on_boarding = List<Nat>()
  for riders in 0..fullest_arriving + 1 {
    invariant on_boarding.size == riders and @is_before_boarding(on_boarding, stop.queues, room)

    on_boarding.push(@before_boarding(riders, stop, room))
  }

  spec counts = on_boarding
  arriving = Danger {
    bad_nights: alighting.row_before(on_boarding, stop.rider),
    nights: @nights.mul(stop.sum_queue_odds()).mul(stop.rider.total().pow(fullest_arriving)),
  }

  prove arriving.comes_by_way_of(counts, self, stop, room)
  arriving
}

fn Danger.before_boarding(self, riders: Int, stop: Stop, room: Int) -> Nat {
  claim @covers(stop.queues, riders, room)
  claim result.value() == @after_queues(stop.queues, riders, room)

  var total = Nat.zero()
  for at, queue in stop.queues {
    invariant total.value() == @after_queues(stop.queues[..at], riders, room)

    wanting = riders + queue.people
    bad_nights = if wanting > room { @nights } else { @bad_nights[wanting] }
    total = total.add(bad_nights.mul(queue.odds))
  }

  total
}
