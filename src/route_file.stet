// Reads a route from the text that a supervisor writes:
//
//     capacity 40
//     relief 12
//     stop Market Square | off 10% | waiting 10:25% 20:50% 30:25%
import ./boarding { Load }
import ./calendar { Calendar }
import ./fraction { Fraction, nat, number_in, whole_in }
import ./ratio { Ratio }
import ./route { Queue, RiderOdds, Route, Stop }

// `line_number` is none if the mistake is that something is missing from the file.
pub data Mistake { problem: Problem, line_number: Int? = none }

pub type Problem =
  | odd_line_ending
  | unknown_line(Text)
  | given_twice(Text)
  | not_a_count(Text)
  | count_too_large(Text)
  | not_a_stop
  | not_a_chance(Text)
  | not_odds(Text)
  | wrong_total(Fraction)
  | no_queues
  | zero_capacity
  | relief_too_large
  | no_capacity
  | no_stops

pub fn Mistake.message(self) -> Text {
  place = if @line_number is some(number) { "line {number}: " } else { "" }
  place + @problem.message()
}

fn Problem.message(self) -> Text {
  match self {
    :odd_line_ending => "it has an unusual line break. Save the file with LF or CR LF line endings"
    :unknown_line(word) => "a line begins with capacity, relief, stop or #, and not \"{word}\""
    :given_twice(word) => "there's already a {word} line"
    :not_a_count(text) => "\"{text}\" isn't a whole number of people"
    :count_too_large(text) => "{text} is too many people to count"
    :not_a_stop => "write a stop as in \"stop Market Square | off 10% | waiting 2:25% 6:75%\""
    :not_a_chance(text) => "\"{text}\" isn't a chance from 0 to 1, such as 25%, 0.25 or 1/4"
    :not_odds(text) => "the odds in \"{text}\" should be a number such as 3, 25%, 0.25 or 1/4"
    :wrong_total(total) => "the chances after \"waiting\" add up to {total.exact()}, and not to 1"
    :no_queues => "some number waiting needs odds above 0. If nobody waits, write \"waiting 0\""
    :zero_capacity => "the bus needs room for at least one rider"
    :relief_too_large => "the relief bus has to be smaller than the night bus"
    :no_capacity => "the route needs a line such as \"capacity 40\""
    :no_stops => "the route has no stops"
  }
}

// What the lines so far have said.
type Draft { capacity: Size? = none, relief: Relief? = none, stops: List<Stop> = [] }
type Relief { capacity: Size, line_number: Int }

pub fn parse(text: Str) -> Calendar {
  claim if succeeds { is_route_in(result.layout(), text.lines()) }

  // A misspelled line is never skipped.
  claim if succeeds {
    every line in text.lines() { is_known(line.trim()) }
  }

  lines = text.lines()
  var draft = Draft {}
  for index, line in lines {
    invariant every done in lines[..index] { is_known(done.trim()) }
    invariant are_stops_in(draft.stops, after_each("stop", lines[..index]))
    invariant is_count_in(draft.capacity, after_each("capacity", lines[..index]))
    invariant is_count_in(draft.relief?.capacity, after_each("relief", lines[..index]))

    line_number = index + 1
    draft.add(line.trim(), line_number) catch problem { fail Mistake { problem, line_number } }
  }

  Calendar.of_one_kind(draft.finish())
}

// The route has a stop for each stop line, in order, and the capacities that are written.
spec fn is_route_in(route: Route, lines: [[u8]]) -> Bool {
  Load { main, relief } = route.capacity
  reliefs = after_each("relief", lines)
  are_stops_in(route.stops, after_each("stop", lines))
    and is_count_in(main, after_each("capacity", lines))
    and if reliefs.is_empty() { relief == main / 2 } else { is_count_in(relief, reliefs) }
}

spec fn is_known(line: [u8]) -> Bool {
  word = line.word_list().first() else return true
  word == "capacity" or word == "relief" or word == "stop" or word.starts_with("#")
}

// The rest of each line whose first word is this one.
spec fn after_each(keyword: [u8], lines: [[u8]]) -> [[u8]] {
  lines.filter_map(line => rest_after(keyword, line.trim()))
}

spec fn rest_after(keyword: [u8], line: [u8]) -> [u8]? {
  if line.word_list().first() != keyword { return none }
  (line.strip_prefix(keyword) else line).trim()
}

spec fn are_stops_in(stops: [Stop], texts: [[u8]]) -> Bool {
  stops.size == texts.size and every at, stop in stops { is_stop_in(stop, texts[at]) }
}

// The count is written just once, or else it's none and isn't written.
spec fn is_count_in(count: Size?, texts: [[u8]]) -> Bool {
  number = count else return texts.is_empty()
  texts.size == 1 and whole_in(texts[0]) == number
}

// Some editors start a new line at these and others don't, so what follows one could be a stop or
// the rest of a comment.
const odd_line_endings: List<Text> = ["\r", "\u{B}", "\u{C}", "\u{85}", "\u{2028}", "\u{2029}"]

fn Draft.add(edit self, line: Str, line_number: Int) {
  if odd_line_endings.any(ending => line.contains(ending)) { fail Problem.odd_line_ending }

  keyword = line.words().first() else return
  if keyword.starts_with("#") { return }

  rest = line.trim_prefix(keyword).trim()
  match keyword {
    "capacity" => {
      if @capacity is not none { fail Problem.given_twice(keyword) }
      @capacity = parse_count(rest)
      if @capacity == 0 { fail Problem.zero_capacity }
    }
    "relief" => {
      if @relief is not none { fail Problem.given_twice(keyword) }
      @relief = Relief { capacity: parse_count(rest), line_number }
    }
    "stop" => @stops.push(parse_stop(rest))
    else => fail Problem.unknown_line(keyword)
  }
}

fn Draft.finish(take self) -> Route {
  main = @capacity else fail Mistake { problem: :no_capacity }
  if @stops.is_empty() { fail Mistake { problem: :no_stops } }
  if @relief is some(relief) and relief.capacity >= main {
    fail Mistake { problem: :relief_too_large, line_number: relief.line_number }
  }

  capacity = Load { main, relief: @relief?.capacity else (main / 2) }
  Route { stops: @stops, capacity }
}

fn parse_count(text: Str) -> Size {
  claim succeeds == (whole_in(text) is some(count) and count <= Size.largest())
  claim if succeeds { whole_in(text) == result }

  if text.is_empty() or not text.bytes.all(byte => byte.is_digit()) {
    fail Problem.not_a_count(text)
  }

  number = text.to_int() else fail Problem.count_too_large(text)
  Size.of(number) else fail Problem.count_too_large(text)
}

fn parse_stop(text: Str) -> Stop {
  claim if succeeds { is_stop_in(result, text) }

  parts = text.split('|').list()
  [name, off_part, waiting_part] = parts else fail Problem.not_a_stop
  off = off_part.words().list()
  waiting = waiting_part.words().list()
  ["off", chance] = off else fail Problem.not_a_stop
  if name.is_blank() or waiting.first() != "waiting" { fail Problem.not_a_stop }

  Stop { name: name.trim(), rider: parse_rider_odds(chance), queues: parse_queues(waiting[1..]) }
}

// The stop has the name, the chance of getting off and all the queues that the text gives.
spec fn is_stop_in(stop: Stop, text: [u8]) -> Bool {
  opaque

  [name, off_part, waiting_part] = text.parts('|') else return false
  (off, waiting) = (off_part.word_list(), waiting_part.word_list())
  stop.name.bytes == name.trim()
    and off.size == 2
    and number_in(off[1]) is some(chance)
    and chance.same_as(stop.rider.chance_of_getting_off())
    and waiting.size > 0
    and are_queues_in(stop.queues, waiting[1..])
}

fn parse_rider_odds(text: Str) -> RiderOdds {
  claim succeeds == (number_in(text) is some(chance) and chance.above <= chance.below)
  claim if succeeds {
    number_in(text) is some(chance) and chance.same_as(result.chance_of_getting_off())
  }

  chance = Fraction.parse(text) else fail Problem.not_a_chance(text)
  stays_on = chance.denominator.checked_sub(chance.numerator) else fail Problem.not_a_chance(text)
  RiderOdds { gets_off: chance.numerator, stays_on }
}

// A queue as it's written, such as 4:25%, 4:3, or just 4 for odds of 1.
type WrittenQueue { people: Size, odds: Fraction, is_chance: Bool }

fn parse_queue(word: Str) -> WrittenQueue {
  claim if succeeds { is_spelled(result, word) }

  (people, after_colon) = word.cut(':')
  odds = after_colon else "1"
  WrittenQueue {
    people: parse_count(people),
    odds: Fraction.parse(odds) else fail Problem.not_odds(word),
    is_chance: not odds.bytes.all(byte => byte.is_digit()),
  }
}

spec fn is_spelled(queue: WrittenQueue, word: [u8]) -> Bool {
  (people, after_colon) = word.cut(':')
  whole_in(people) == queue.people
    and queue.is_chance == (whole_in(after_colon else "1") is none)
    and number_in(after_colon else "1") is some(odds)
    and queue.odds.value().same_as(odds)
}

fn parse_queues(words: [Str]) -> List<Queue> {
  claim if succeeds { are_queues_in(result, words) }

  written = parse_each_queue(words)
  check_total(written)
  with_whole_odds(possible(written))
}

spec fn are_queues_in(queues: [Queue], words: [[u8]]) -> Bool {
  any written: List<WrittenQueue> {
    are_spelled(written, words)
      and adds_up(written)
      and is_in_proportion(queues, written.filter(queue => queue.odds.value().above != 0))
  }
}

fn check_total(written: [WrittenQueue]) {
  claim succeeds == adds_up(written)

  total = total_odds(written)
  if total.is_zero() { fail Problem.no_queues }

  // Chances that don't make a certainty are a slip, which scaling them would hide.
  if written.any(queue => queue.is_chance) and total.compare(Fraction.whole(1)) != 0 {
    fail Problem.wrong_total(total)
  }
}

fn total_odds(written: [WrittenQueue]) -> Fraction {
  claim result.value().same_as(written_total(written))

  all_odds = written.map(queue => queue.odds)
  prove all_odds.map(odds => odds.value()) == written.map(queue => queue.odds.value())
  fraction.sum(all_odds)
}

spec fn written_total(written: [WrittenQueue]) -> Ratio {
  ratio.total(written.map(queue => queue.odds.value()))
}

// The odds come to more than 0, and to exactly 1 if any of them is written as a chance.
spec fn adds_up(written: [WrittenQueue]) -> Bool {
  total = written_total(written)
  if written.any(queue => queue.is_chance) { total.above == total.below } else { total.above > 0 }
}

fn parse_each_queue(words: [Str]) -> List<WrittenQueue> {
  claim if succeeds { are_spelled(result, words) }

  words.map(word => parse_queue(word))
}

spec fn are_spelled(written: [WrittenQueue], words: [[u8]]) -> Bool {
  written.size == words.size and every at, word in words { is_spelled(written[at], word) }
}

fn possible(written: [WrittenQueue]) -> List<WrittenQueue> {
  claim result == written.filter(queue => queue.odds.value().above != 0)

  written.filter(queue => not queue.odds.is_zero())
}

// They're the same queues, and any two of them have the odds against each other that were written.
spec fn is_in_proportion(queues: [Queue], written: [WrittenQueue]) -> Bool {
  queues.size == written.size and every at, queue in queues {
    queue.people == written[at].people
      and (queue.odds.value() == 0) == (written[at].odds.value().above == 0)
      and every other_at, other in queues {
        written[at].odds.value()
          .times(other.odds.value())
          .same_as(written[other_at].odds.value().times(queue.odds.value()))
      }
  }
}

fn with_whole_odds(written: [WrittenQueue]) -> List<Queue> {
  claim is_in_proportion(result, written)

  odds = fraction.in_whole_numbers(written.map(queue => queue.odds))
  List.filled_by(written.size, at => Queue { people: written[at].people, odds: odds[at] })
}
