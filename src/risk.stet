// The chance that someone is left somewhere on the route. It can't be found from the stops' own
// risks, since a bus that was full at one stop is likelier to be full at the next.
//
// Someone is left just when the two buses together run out of room, and riders get off both alike.
// So this counts the riders on both as one number, which is far quicker than a grid of loads.
import big { Nat }
import ./alighting
import ./fraction { Fraction, nat }
import ./route { Route, Stop }

// `relief_start` is the index of the stop where the relief bus joins, or none if it doesn't.
pub fn on_whole_route(route: Route, relief_start: Size?) -> Fraction {
  var fullest: List<Int> = [0]
  for at, stop in route.stops {
    fullest.push(min(fullest[at] + stop.longest_queue(), room_at(route, relief_start, at)))
  }

  var danger = Danger {
    bad_nights: List.filled(fullest[route.stops.size] + 1, Nat.zero()),
    nights: nat(1),
  }

  for at, stop in reverse route.stops {
    danger = danger.before(stop, fullest[at], room_at(route, relief_start, at))
  }

  Fraction { numerator: danger.bad_nights[0], denominator: danger.nights }
}

fn room_at(route: Route, relief_start: Size?, at: Size) -> Int {
  capacity = route.capacity_at(relief_start, at)
  capacity.main + capacity.relief
}

// For each number of riders on arrival at a stop, on how many of so many equally likely nights
// someone is left there or at a later stop.
type Danger { bad_nights: List<Nat>, nights: Nat }

// Turns the danger on leaving this stop into the one on arriving at it.
fn Danger.before(self, stop: Stop, fullest_arriving: Int, room: Int) -> Danger {
  on_boarding = List.filled_by(fullest_arriving + 1, riders => @before_boarding(riders, stop, room))
  Danger {
    bad_nights: alighting.row_before(on_boarding, stop.rider),
    nights: @nights.mul(stop.total_odds()).mul(stop.rider.total().pow(fullest_arriving)),
  }
}

fn Danger.before_boarding(self, riders: Int, stop: Stop, room: Int) -> Nat {
  var total = Nat.zero()
  for queue in stop.queues {
    wanting = riders + queue.people
    bad_nights = if wanting > room { @nights } else { @bad_nights[wanting] }
    total = total.add(bad_nights.mul(queue.odds))
  }

  total
}
