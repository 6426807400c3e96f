// Reads a route from the text that a supervisor writes:
//
//     capacity 40
//     relief 12
//     stop Market Square | off 10% | waiting 10:25% 20:50% 30:25%
import ./boarding { Load }
import ./fraction { Fraction, nat }
import ./route { Queue, RiderOdds, Route, Stop }

// `line_number` is none if the mistake is that something is missing from the file.
pub data Mistake { problem: Problem, line_number: Int? = none }

pub type Problem =
  | unknown_line(Text)
  | given_twice(Text)
  | not_a_count(Text)
  | count_too_large(Text)
  | not_a_stop
  | not_a_chance(Text)
  | not_odds(Text)
  | wrong_total(Fraction)
  | no_queues
  | zero_capacity
  | relief_too_large
  | no_capacity
  | no_stops

pub fn Mistake.message(self) -> Text {
  place = if @line_number is some(number) { "line {number}: " } else { "" }
  place + @problem.message()
}

fn Problem.message(self) -> Text {
  match self {
    :unknown_line(word) => "a line begins with capacity, relief, stop or #, and not \"{word}\""
    :given_twice(word) => "there's already a {word} line"
    :not_a_count(text) => "\"{text}\" isn't a whole number of people"
    :count_too_large(text) => "{text} is too many people to count"
    :not_a_stop => "write a stop as in \"stop Market Square | off 10% | waiting 2:25% 6:75%\""
    :not_a_chance(text) => "\"{text}\" isn't a chance from 0 to 1, such as 25%, 0.25 or 1/4"
    :not_odds(text) => "the odds in \"{text}\" should be a number such as 3, 25%, 0.25 or 1/4"
    :wrong_total(total) => "the chances after \"waiting\" add up to {total.exact()}, and not to 1"
    :no_queues => "some number waiting needs odds above 0. If nobody waits, write \"waiting 0\""
    :zero_capacity => "the bus needs room for at least one rider"
    :relief_too_large => "the relief bus has to be smaller than the night bus"
    :no_capacity => "the route needs a line such as \"capacity 40\""
    :no_stops => "the route has no stops"
  }
}

// What the lines so far have said.
type Draft { capacity: Size? = none, relief: Relief? = none, stops: List<Stop> = [] }
type Relief { capacity: Size, line_number: Int }

pub fn parse(text: Str) -> Route {
  var draft = Draft {}
  for index, line in text.trim_prefix("\u{FEFF}").lines() {
    line_number = index + 1
    draft.add(line.trim(), line_number) catch problem { fail Mistake { problem, line_number } }
  }

  draft.finish()
}

fn Draft.add(edit self, line: Str, line_number: Int) {
  keyword = line.words().first() else return
  if keyword.starts_with("#") { return }

  rest = line.trim_prefix(keyword).trim()
  match keyword {
    "capacity" => {
      if @capacity is not none { fail Problem.given_twice(keyword) }
      @capacity = parse_count(rest)
      if @capacity == 0 { fail Problem.zero_capacity }
    }
    "relief" => {
      if @relief is not none { fail Problem.given_twice(keyword) }
      @relief = Relief { capacity: parse_count(rest), line_number }
    }
    "stop" => @stops.push(parse_stop(rest))
    else => fail Problem.unknown_line(keyword)
  }
}

fn Draft.finish(take self) -> Route {
  main = @capacity else fail Mistake { problem: :no_capacity }
  if @stops.is_empty() { fail Mistake { problem: :no_stops } }
  if @relief is some(relief) and relief.capacity >= main {
    fail Mistake { problem: :relief_too_large, line_number: relief.line_number }
  }

  capacity = Load { main, relief: @relief?.capacity else (main / 2) }
  Route { stops: @stops, capacity }
}

fn parse_count(text: Str) -> Size {
  if text.is_empty() or not text.bytes.all(byte => byte.is_digit()) {
    fail Problem.not_a_count(text)
  }

  number = text.to_int() else fail Problem.count_too_large(text)
  Size.of(number) else fail Problem.count_too_large(text)
}

fn parse_stop(text: Str) -> Stop {
  parts = text.split('|').list()
  [name, off_part, waiting_part] = parts else fail Problem.not_a_stop
  off = off_part.words().list()
  waiting = waiting_part.words().list()
  ["off", chance] = off else fail Problem.not_a_stop
  if name.is_blank() or waiting.first() != "waiting" { fail Problem.not_a_stop }

  Stop { name: name.trim(), rider: parse_rider_odds(chance), queues: parse_queues(waiting[1..]) }
}

fn parse_rider_odds(text: Str) -> RiderOdds {
  chance = Fraction.parse(text) else fail Problem.not_a_chance(text)
  stays_on = chance.denominator.checked_sub(chance.numerator) else fail Problem.not_a_chance(text)
  RiderOdds { gets_off: chance.numerator, stays_on }
}

// A queue as it's written, such as 4:25%, 4:3, or just 4 for odds of 1.
type WrittenQueue { people: Size, odds: Fraction, is_chance: Bool }

fn parse_queue(word: Str) -> WrittenQueue {
  (people, after_colon) = word.cut(':')
  odds = after_colon else "1"
  WrittenQueue {
    people: parse_count(people),
    odds: Fraction.parse(odds) else fail Problem.not_odds(word),
    is_chance: not odds.bytes.all(byte => byte.is_digit()),
  }
}

fn parse_queues(words: [Str]) -> List<Queue> {
  written = words.map(word => parse_queue(word))
  total = fraction.sum(written.map(queue => queue.odds))
  if total.is_zero() { fail Problem.no_queues }

  // Chances that don't make a certainty are a slip, which scaling them would hide.
  if written.any(queue => queue.is_chance) and total.compare(Fraction.whole(1)) != 0 {
    fail Problem.wrong_total(total)
  }

  with_whole_odds(written.filter(queue => not queue.odds.is_zero()))
}

// Multiplies all the odds by the least number that makes each one whole.
fn with_whole_odds(written: [WrittenQueue]) -> List<Queue> {
  var factor = nat(1)
  for queue in written {
    factor = factor.mul(queue.odds.times(factor).in_lowest_terms().denominator)
  }

  written.map(queue => {
    Queue { people: queue.people, odds: queue.odds.times(factor).in_lowest_terms().numerator }
  })
}
