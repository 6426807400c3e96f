// A slow and obvious model, written from SPEC.md and NOTES.md. It plays out every possible night on
// a small route, one person at a time, and calls none of the program's code.
import big { Nat }

type Places = Int where 0 <= it <= 12
type People = Int where 0 <= it <= 20
type Odds = Int where 0 <= it <= 200
type Thousandths = Int where 0 <= it <= 1000

// How a stop's chances are written: as in 3/8, 37.5% or 0.375.
pub type Notation = ratios | percentages | decimals

fn Notation.write(self, part: Int, whole: Int) -> Text {
  match self {
    :ratios => "{part}/{whole}"
    :percentages => "{part / 10}.{part % 10}%"
    :decimals => "{part / 1000}.{(part % 1000).zero_pad(3)}"
  }
}

// The queues are `(people, odds)`. In ratios, riders get off at odds of `off` to `on + 1`, or are
// sure to if there's no `on`. The other notations count in thousandths.
pub data SmallStop {
  off: Thousandths,
  on: Odds?,
  queues: List<(People, Odds)>,
  has_whole_odds: Bool,
  notation: Notation,
} where 1 <= queues.size <= 5

// Each rider gets off on this many nights out of that many.
fn SmallStop.chance_off(self) -> (Int, Int) {
  if @notation is not :ratios { return (@off, 1000) }
  if @on is some(on) { (@off, @off + on + 1) } else { (1, 1) }
}

// The last queue always has some chance, and takes what's left if they have to add up to 1,000.
fn SmallStop.odds(self) -> List<(Int, Int)> {
  var queues = @queues.map(((people, odds)) => (Int(people), Int(odds)))
  others = queues[..queues.size - 1].sum(((_, odds)) => odds)
  edit last = queues[queues.size - 1]
  last.1 = if @has_whole_odds or @notation is :ratios { max(last.1, 1) } else { 1000 - others }
  queues
}

fn SmallStop.off_entry(self) -> Text {
  (off, out_of) = @chance_off()
  @notation.write(off, out_of)
}

fn SmallStop.waiting_entry(self) -> Text {
  all_odds = @odds().sum(((_, odds)) => odds)
  waiting = @odds().map(((people, odds)) => {
    if not @has_whole_odds { return "{people}:{@notation.write(odds, all_odds)}" }
    if odds == 1 { "{people}" } else { "{people}:{odds}" }
  })

  waiting.join(" ")
}

// With no `relief`, the file leaves that line out.
pub data SmallRoute { capacity: Places, relief: Places?, stops: List<SmallStop> }
  where (relief else 0) < capacity and 1 <= stops.size <= 8

pub fn SmallRoute.relief_capacity(self) -> Int { @relief else (@capacity / 2) }

pub fn SmallRoute.without_kinds(self) -> SmallCalendar { SmallCalendar { route: self, kinds: [] } }

pub fn SmallRoute.file(self) -> Text { @without_kinds().file() }

// On this kind of night, the route's last few stops are like these instead.
pub data SmallKind { odds: Odds, last_stops: List<SmallStop> }
  where odds > 0 and last_stops.size <= 8

// With no `kinds`, the file has no night lines.
pub data SmallCalendar { route: SmallRoute, kinds: List<SmallKind> } where kinds.size <= 3

// Each kind's share of all nights, and the route on such a night.
pub fn SmallCalendar.each_kind(self) -> List<(Ratio, SmallRoute)> {
  if @kinds.is_empty() { return [(Ratio { above: whole(1) }, @route)] }

  all_odds = whole(@kinds.sum(kind => Int(kind.odds)))
  count = @route.stops.size
  @kinds.map(kind => {
    stops = List.filled_by(count, at => kind.last_stops.get(count - 1 - at) else @route.stops[at])
    (ratio(whole(kind.odds), all_odds), SmallRoute { ..@route, stops })
  })
}

pub fn SmallCalendar.file(self) -> Text {
  var text = "capacity {@route.capacity}\n"
  if @route.relief is some(relief) { text.add("relief {relief}\n") }
  for at in 0..@route.stops.size {
    stops = @each_kind().map(((_, route)) => route.stops[at])
    off = entries(stops.map(stop => stop.off_entry()))
    waiting = with_odds_if_needed(entries(stops.map(stop => stop.waiting_entry())), @kinds.size)
    text.add("stop S{at + 1} | off {off} | waiting {waiting}\n")
  }

  for at, kind in @kinds { text.add("night K{at + 1} | odds {kind.odds}\n") }
  text
}

fn entries(by_kind: [Text]) -> Text {
  if by_kind.all(entry => entry == by_kind[0]) { by_kind[0] } else { by_kind.join(" ; ") }
}

// One entry for all kinds can't be just a bare number for each of them.
fn with_odds_if_needed(waiting: Str, kinds: Size) -> Text {
  words = waiting.words().list()
  if kinds < 2 or words.size != kinds or waiting.has(';') or waiting.has(':') { return waiting }
  words.map(people => "{people}:1").join(" ")
}

// Generated routes lean toward small ones. This has the most stops, places and queues, and both
// buses can fill.
pub fn busiest_route() -> SmallRoute {
  stops = List.filled_by(8, at => SmallStop {
    off: 137 + 61 * at,
    on: 200 - 9 * at,
    queues: [(at, 23), (0, 9 * at), (17 - at, 41), (6, 1), (20, 3)],
    has_whole_odds: at % 4 == 3,
    notation: Notation.all[at % 3],
  })

  SmallRoute { capacity: 12, relief: 7, stops }
}

// One kind never leaves anyone, one only does late in the route, and one does from the start.
pub fn varied_calendar() -> SmallCalendar {
  route = busiest_route()
  calm = SmallStop { ..route.stops[2], queues: [(0, 200), (1, 0)] }
  kinds: List<SmallKind> = [
    SmallKind { odds: 11, last_stops: List.filled(8, calm) },
    SmallKind { odds: 4, last_stops: route.stops[..3] + List.filled(5, calm) },
    SmallKind { odds: 2, last_stops: [] },
  ]

  SmallCalendar { route, kinds }
}

fn whole(number: Int) -> Nat { Nat.from_u64(u64(number)) }

pub data Ratio { above: Nat = whole(0), below: Nat = whole(1) }

fn ratio(above: Nat, below: Nat) -> Ratio {
  common = above.gcd(below)
  Ratio { above: divided(above, common), below: divided(below, common) }
}

fn divided(number: Nat, factor: Nat) -> Nat {
  (number.div_rem(factor) else panic("no factor is zero")).quotient
}

pub fn Ratio.plus(self, other: Ratio) -> Ratio {
  ratio(@above.mul(other.below).add(other.above.mul(@below)), @below.mul(other.below))
}

fn Ratio.times(self, other: Ratio) -> Ratio {
  ratio(@above.mul(other.above), @below.mul(other.below))
}

pub fn Ratio.minus(self, other: Ratio) -> Ratio {
  gap = @above.mul(other.below).checked_sub(other.above.mul(@below)) else panic("it's negative")
  ratio(gap, @below.mul(other.below))
}

pub fn Ratio.is_below(self, other: Ratio) -> Bool {
  @above.mul(other.below).compare(other.above.mul(@below)) < 0
}

pub fn Ratio.exact(self) -> Text {
  if @below == whole(1) { "{@above}" } else { "{@above}/{@below}" }
}

// The nearest decimal with four places. A half goes up.
pub fn Ratio.four_places(self) -> Text {
  scaled = @times(Ratio { above: whole(10_000) }).plus(ratio(whole(1), whole(2)))
  units = "{divided(scaled.above, scaled.below)}".to_int() else panic("a small route's figures fit")
  "{units / 10_000}.{(units % 10_000).zero_pad(4)}"
}

// How a night could stand so far, and what happened at its latest stop.
data Night {
  loads: [Int; 2] = [0, 0],
  deciding: Int = 0,  // riders who have yet to say whether they'll get off
  waiting: Int = 0,
  boarded: Int = 0,
  left: Int = 0,
  has_gone_wrong: Bool = false,  // someone has been left, at this stop or an earlier one
}

fn Night.arriving(self) -> Night { Night { loads: @loads, has_gone_wrong: @has_gone_wrong } }

// On how many equally likely nights things stand each way. Counting those that stand alike together
// is what lets the model reach longer routes.
type Nights = Map<Night, Nat>

// Replaces each night with the ways in which it could go on, each of which has its odds.
fn branch(nights: Nights, ways: fn(Night) -> List<(Night, Int)>) -> Nights {
  var next = Nights()
  for night, count in nights {
    for (way, odds) in ways(night) {
      edit total = next.get_or_insert(way, whole(0))
      total = total.add(count.mul(whole(odds)))
    }
  }

  next
}

fn get_off(arriving: Nights, stop: SmallStop, bus: Int) -> Nights {
  var nights =
    branch(arriving, night => [(Night { ..night.arriving(), deciding: night.loads[bus] }, 1)])
  while nights.any((night, _) => night.deciding > 0) {
    nights = branch(nights, night => one_decides(night, stop, bus))
  }

  nights
}

fn one_decides(night: Night, stop: SmallStop, bus: Int) -> List<(Night, Int)> {
  (off, out_of) = stop.chance_off()
  if night.deciding == 0 { return [(night, out_of)] }

  stays_on = Night { ..night, deciding: night.deciding - 1 }
  var gets_off = stays_on
  gets_off.loads[bus] -= 1
  [(gets_off, off), (stays_on, out_of - off)]
}

fn ways_to_board(night: Night, stop: SmallStop, capacities: [Int; 2]) -> List<(Night, Int)> {
  stop.odds().map(((waiting, odds)) => {
    var next = Night { ..night.arriving(), waiting }
    for _ in 0..waiting {
      if [0, 1].first_where(bus => next.loads[bus] < capacities[bus]) is some(with_room) {
        next.loads[with_room] += 1
        next.boarded += 1
      } else {
        next.left += 1
        next.has_gone_wrong = true
      }
    }

    (next, odds)
  })
}

fn average(nights: Nights, figure: fn(Night) -> Int) -> Ratio {
  var total = whole(0), all_nights = whole(0)
  for night, count in nights {
    total = total.add(count.mul(whole(figure(night))))
    all_nights = all_nights.add(count)
  }

  ratio(total, all_nights)
}

pub data Figures {
  risk: Ratio,
  waiting: Ratio,
  boarded: Ratio,
  left: Ratio,
  main_load: Ratio,
  relief_load: Ratio,
  risk_so_far: Ratio,
}

pub fn Figures.exact(self) -> List<Text> {
  [@risk, @waiting, @boarded, @left, @main_load, @relief_load].map(figure => figure.exact())
}

pub data WholeRoute { risk: Ratio, waiting: Ratio, boarded: Ratio, left: Ratio }

pub fn whole_route(stops: [Figures]) -> WholeRoute {
  var waiting = Ratio {}, boarded = Ratio {}, left = Ratio {}
  for stop in stops {
    waiting = waiting.plus(stop.waiting)
    boarded = boarded.plus(stop.boarded)
    left = left.plus(stop.left)
  }

  WholeRoute { risk: stops[stops.size - 1].risk_so_far, waiting, boarded, left }
}

pub fn SmallRoute.play(self, relief_start: Size?) -> List<Figures> {
  var nights = Map.of_pairs([(Night {}, whole(1))]), capacities: [Int; 2] = [@capacity, 0]
  var figures = List<Figures>()
  for at, stop in @stops {
    if relief_start == at { capacities[1] = @relief_capacity() }
    for bus in 0..2 { nights = get_off(nights, stop, bus) }
    nights = branch(nights, night => ways_to_board(night, stop, capacities))
    figures.push(Figures {
      risk: average(nights, night => min(night.left, 1)),
      waiting: average(nights, night => night.waiting),
      boarded: average(nights, night => night.boarded),
      left: average(nights, night => night.left),
      main_load: average(nights, night => night.loads[0]),
      relief_load: average(nights, night => night.loads[1]),
      risk_so_far: average(nights, night => if night.has_gone_wrong { 1 } else { 0 }),
    })
  }

  figures
}

// A night is of one kind throughout, so each kind is played out by itself.
pub fn SmallCalendar.play(self, relief_start: Size?) -> List<Figures> {
  kinds = @each_kind().map(((share, route)) => (share, route.play(relief_start)))
  List.filled_by(@route.stops.size, at => Figures {
    risk: weighted(kinds, stops => stops[at].risk),
    waiting: weighted(kinds, stops => stops[at].waiting),
    boarded: weighted(kinds, stops => stops[at].boarded),
    left: weighted(kinds, stops => stops[at].left),
    main_load: weighted(kinds, stops => stops[at].main_load),
    relief_load: weighted(kinds, stops => stops[at].relief_load),
    risk_so_far: weighted(kinds, stops => stops[at].risk_so_far),
  })
}

fn weighted(kinds: [(Ratio, List<Figures>)], figure: fn([Figures]) -> Ratio) -> Ratio {
  var total = Ratio {}
  for (share, stops) in kinds { total = total.plus(share.times(figure(stops))) }
  total
}

pub fn SmallCalendar.stranded(self, relief_start: Size?) -> Ratio {
  whole_route(@play(relief_start)).left
}

pub fn SmallCalendar.stranded_by_start(self) -> List<Ratio> {
  List.filled_by(@route.stops.size, start => @stranded(start))
}

// The index of the stop where the relief bus joins, or none if it isn't placed.
pub fn SmallCalendar.relief_start(self) -> Size? {
  if @stranded(none).above.is_zero() or @route.relief_capacity() == 0 { return none }
  last_of_fewest(@stranded_by_start())
}

pub fn last_of_fewest(stranded: [Ratio]) -> Size {
  stranded.find_last_where(people => not stranded.any(other => other.is_below(people)))
    else panic("some start is the best")
}
