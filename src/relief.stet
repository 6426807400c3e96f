// Tests each stop as the relief bus's starting point, and picks the best.
//
// Following both buses from every start would take a pass of the route for each stop. Instead, one
// pass from the last stop to the first finds how many will be stranded from each stop on, for every
// load that the buses could arrive with. Weighing those by the odds of the main bus's load, when it
// has run alone so far, gives the rest of the night for each start.
import big { Nat }
import ./alighting
import ./boarding { Load, board }
import ./forecast { Buses }
import ./fraction { Fraction, is_less, nat }
import ./grid { Grid }
import ./route { Route, Stop }
import ./tally { Tally }

pub data Plan {
  stranded: List<Fraction>,  // the average for the whole route, if it joins at each stop
  start: Size,               // the index of the best of those stops
  tallies: List<Tally>,      // the forecast if it joins there
}

pub fn Plan.fewest(self) -> read Fraction { @stranded[@start] }

pub fn plan(route: Route) -> Plan {
  claim result.stranded.size == route.stops.size
  claim is_last_of_fewest(result.stranded, result.start)

  stranded = stranded_by_start(route)
  start = best_start(stranded)
  tallies = forecast.follow(route, start)
  if forecast.stranded(tallies).compare(stranded[start]) != 0 {
    panic("the forward and backward passes disagree about the best start")
  }

  Plan { stranded, start, tallies }
}

// No start strands fewer people than this one, and every later start strands more.
spec fn is_last_of_fewest(stranded: [Fraction], start: Int) -> Bool {
  0 <= start < stranded.size
    and (every other in stranded { not is_less(other, stranded[start]) })
    and every later in start + 1..stranded.size { is_less(stranded[start], stranded[later]) }
}

// Of starts that tie, the last is the shortest run.
fn best_start(stranded: [Fraction]) -> Size {
  require stranded.size > 0
  claim is_last_of_fewest(stranded, result)

  var best: Size = 0
  for start in 1..stranded.size {
    invariant is_last_of_fewest(stranded[..start], best)

    if stranded[start].compare(stranded[best]) <= 0 { best = start }
  }

  best
}

fn stranded_by_start(route: Route) -> List<Fraction> {
  claim result.size == route.stops.size

  outlooks = outlooks_on_joining(route)
  var bus = Buses.empty(), already_left = Fraction.whole(0), stranded = List<Fraction>()
  for at, stop in route.stops {
    stranded.push(already_left.add(outlooks[at].average(bus)))
    tally = bus.call_at(stop, route.capacity_alone())
    already_left = already_left.add(tally.per_night(tally.left))
  }

  stranded
}

// For each load on arrival at a stop, how many people are left there or at a later stop, added up
// over so many equally likely nights.
type Outlook { stranded: Grid, nights: Nat }

fn Outlook.average(self, buses: Buses) -> Fraction {
  Fraction {
    numerator: @stranded.weighted_sum(buses.loads),
    denominator: @nights.mul(buses.nights),
  }
}

// The outlook at each stop, if the relief bus arrives there empty.
fn outlooks_on_joining(route: Route) -> List<Outlook> {
  var fullest: List<Load> = [Load { main: 0, relief: 0 }]
  for at, stop in route.stops {
    fullest.push(stop.fullest_leaving(fullest[at], route.capacity))
  }

  var outlook = Outlook { stranded: Grid.zeros(fullest[route.stops.size]), nights: nat(1) }
  var on_joining = List<Outlook>()
  for at, stop in reverse route.stops {
    outlook = outlook.before(stop, fullest[at], route.capacity)
    on_joining.push(Outlook { stranded: outlook.stranded.without_relief(), nights: outlook.nights })
  }

  on_joining.reverse()
  on_joining
}

// Turns the outlook on leaving this stop into the one on arriving at it.
fn Outlook.before(self, stop: Stop, fullest_arriving: Load, capacity: Load) -> Outlook {
  stranded = Grid.filled_by(fullest_arriving, load => @before_boarding(load, stop, capacity))
  Outlook {
    stranded: alighting.costs_before(stranded, stop.rider),
    nights: @nights.mul(stop.total_odds()).mul(alighting.scale(fullest_arriving, stop.rider)),
  }
}

fn Outlook.before_boarding(self, load: Load, stop: Stop, capacity: Load) -> Nat {
  var left_here = Nat.zero(), left_later = Nat.zero()
  for queue in stop.queues {
    boarding = board(load, capacity, queue.people)
    left_here = left_here.add(nat(boarding.left).mul(queue.odds))
    left_later = left_later.add(@stranded.at(boarding.load).mul(queue.odds))
  }

  left_here.mul(@nights).add(left_later)
}
