// Reads a route from the text that a supervisor writes:
//
//     capacity 40
//     relief 12
//     night Quiet | odds 6
//     night Match day
//     stop Market Square | off 10% | waiting 2 5 ; 10:25% 20:50% 30:25%
part proofs/route_file, route_file/mistakes, route_file/numbers, route_file/queues

import unicode
import ./boarding { Load }
import ./calendar { Calendar, Kind }
import ./fraction { Fraction, number_in, whole_in }
import ./names { plain_name }
import ./ratio { Ratio }
import ./route { Queue, RiderOdds, Route, Stop }

// What the lines so far have said.
type Draft {
  capacity: Size? = none,
  relief: Relief? = none,
  kinds: List<WrittenKind> = [],
  plain_names: Set<Text> = Set(),  // of those kinds
  stops: List<WrittenStop> = [],
}

type Relief { capacity: Size, line_number: Int }
type WrittenKind { name: Text, odds: WrittenOdds }

// `off` and `waiting` each have one entry for all kinds of night, or should have one for each.
type WrittenStop {
  name: Text,
  off: List<RiderOdds>,
  waiting: List<List<Queue>>,
  bare_counts: Size,  // how many numbers follow "waiting", or 0 if there's a ";" or a ":"
  line_number: Int,
}

pub fn parse(text: Str) -> Calendar {
  claim if succeeds { is_calendar_in(result, text.lines()) }

  // A misspelled line is never skipped.
  claim if succeeds {
    every line in text.lines() { is_known(line.trim()) }
  }

  lines = text.lines()
  var draft = Draft {}
  for index, line in lines {
    invariant every done in lines[..index] { is_known(done.trim()) }
    invariant are_kinds_spelled(draft.kinds, after_each("night", lines[..index]))
    invariant are_stops_spelled(draft.stops, after_each("stop", lines[..index]))
    invariant is_count_in(draft.capacity, after_each("capacity", lines[..index]))
    invariant is_count_in(draft.relief?.capacity, after_each("relief", lines[..index]))

    line_number = index + 1
    draft.add(line.trim(), line_number) catch problem { fail Mistake { problem, line_number } }
  }

  calendar = draft.finish()
  proof draft.gives_the_calendar(calendar, lines)
  calendar
}

// There's a kind for each night line, in order, or else just one, and each has its own entries.
spec fn is_calendar_in(calendar: Calendar, lines: [[u8]]) -> Bool {
  are_kinds_in(calendar.kinds, after_each("night", lines))
    and every at, kind in calendar.kinds { is_route_in(kind.route, lines, at, calendar.kinds.size) }
}

// The route has a stop for each stop line, in order, and the capacities that are written.
spec fn is_route_in(route: Route, lines: [[u8]], kind: Int, kinds: Int) -> Bool {
  Load { main, relief } = route.capacity
  reliefs = after_each("relief", lines)
  are_stops_in(route.stops, after_each("stop", lines), kind, kinds)
    and is_count_in(main, after_each("capacity", lines))
    and if reliefs.is_empty() { relief == main / 2 } else { is_count_in(relief, reliefs) }
}

spec fn is_known(line: [u8]) -> Bool {
  word = line.word_list().first() else return true
  word == "capacity"
    or word == "relief"
    or word == "night"
    or word == "stop"
    or word.starts_with("#")
}

// The rest of each line whose first word is this one.
spec fn after_each(keyword: [u8], lines: [[u8]]) -> [[u8]] {
  lines.filter_map(line => rest_after(keyword, line.trim()))
}

spec fn rest_after(keyword: [u8], line: [u8]) -> [u8]? {
  if line.word_list().first() != keyword { return none }
  (line.strip_prefix(keyword) else line).trim()
}

spec fn are_stops_in(stops: [Stop], texts: [[u8]], kind: Int, kinds: Int) -> Bool {
  stops.size == texts.size and every at, stop in stops { is_stop_in(stop, texts[at], kind, kinds) }
}

spec fn are_stops_spelled(stops: [WrittenStop], texts: [[u8]]) -> Bool {
  stops.size == texts.size and every at, stop in stops { is_stop_spelled(stop, texts[at]) }
}

// The kinds have the names that are written, and odds in the same proportions.
spec fn are_kinds_in(kinds: [Kind], texts: [[u8]]) -> Bool {
  if texts.is_empty() { return kinds.size == 1 and kinds[0].name.is_empty() }

  any written: List<WrittenKind> {
    are_kinds_spelled(written, texts) and are_kinds_of(kinds, written)
  }
}

spec fn are_kinds_of(kinds: [Kind], written: [WrittenKind]) -> Bool {
  adds_up(written.map(kind => kind.odds))
    and kinds.map(kind => kind.name) == written.map(kind => kind.name)
    and fraction.is_in_proportion(
      kinds.map(kind => kind.odds),
      written.map(kind => kind.odds.number),
    )
}

spec fn are_kinds_spelled(kinds: [WrittenKind], texts: [[u8]]) -> Bool {
  kinds.size == texts.size and every at, kind in kinds { is_kind_spelled(kind, texts[at]) }
}

// The count is written just once, or else it's none and isn't written.
spec fn is_count_in(count: Size?, texts: [[u8]]) -> Bool {
  number = count else return texts.is_empty()
  texts.size == 1 and whole_in(texts[0]) == number
}

// Some editors start a new line at these and others don't, so what follows one could be a stop or
// the rest of a comment.
const odd_line_endings: List<Text> = ["\r", "\u{B}", "\u{C}", "\u{85}", "\u{2028}", "\u{2029}"]

fn Draft.add(edit self, line: Str, line_number: Int) {
  if odd_line_endings.any(ending => line.contains(ending)) { fail Problem.odd_line_ending }

  keyword = line.words().first() else return
  if keyword.starts_with("#") { return }

  rest = line.trim_prefix(keyword).trim()
  match keyword {
    "capacity" => {
      if @capacity is not none { fail Problem.given_twice(keyword) }
      @capacity = parse_count(rest)
      if @capacity == 0 { fail Problem.zero_capacity }
    }
    "relief" => {
      if @relief is not none { fail Problem.given_twice(keyword) }
      @relief = Relief { capacity: parse_count(rest), line_number }
    }
    "night" => {
      kind = parse_kind(rest)
      name = plain_name(kind.name)
      if not @plain_names.add(name) { fail Problem.kind_given_twice(name) }
      @kinds.push(kind)
    }
    "stop" => @stops.push(parse_stop(rest, line_number))
    else => fail Problem.unknown_line(keyword)
  }
}

fn Draft.finish(self) -> Calendar {
  claim if succeeds { @gives(result) }

  main = @capacity else fail Mistake { problem: :no_capacity }
  if @stops.is_empty() { fail Mistake { problem: :no_stops } }
  if @relief is some(relief) and relief.capacity >= main {
    fail Mistake { problem: :relief_too_large, line_number: relief.line_number }
  }

  capacity = Load { main, relief: @relief?.capacity else (main / 2) }
  if @kinds.is_empty() { return Calendar.of_one_kind(@route_on(0, capacity)) }

  if wrong_total(@kinds.map(kind => kind.odds)) is some(total) {
    fail Mistake { problem: :wrong_total_of_kinds(total) }
  }

  odds = fraction.in_whole_numbers(@kinds.map(kind => kind.odds.number))
  var kinds = List<Kind>()
  for at, kind in @kinds {
    invariant kinds.size == at and every done, found in kinds {
      found.name == @kinds[done].name
        and found.odds == odds[done]
        and found.route.capacity == capacity
        and @gives_stops(found.route.stops, done)
    }

    kinds.push(Kind { name: kind.name, odds: odds[at], route: @route_on(at, capacity) })
  }

  prove kinds.map(kind => kind.odds) == odds
  Calendar { kinds }
}

fn Draft.route_on(self, kind: Size, capacity: Load) -> Route {
  claim if succeeds {
    result.capacity == capacity and @gives_stops(result.stops, kind)
  }

  stops = @stops.map(stop => {
    stop.on(kind, @kinds.size) catch problem {
      fail Mistake { problem, line_number: stop.line_number }
    }
  })

  Route { stops, capacity }
}

// `kinds` is the number of night lines.
fn WrittenStop.on(self, kind: Size, kinds: Size) -> Stop {
  claim if succeeds { @gives(result, kind, kinds) }

  if kinds >= 2 and @bare_counts == kinds {
    fail Problem.forgotten_semicolon(@waiting[0].map(queue => queue.people))
  }

  Stop {
    name: @name,
    rider: @off[entry_for(kind, kinds, "off", @off.size)],
    queues: @waiting[entry_for(kind, kinds, "waiting", @waiting.size)],
  }
}

fn entry_for(kind: Size, kinds: Size, keyword: Str, entries: Size) -> Size {
  if entries == 1 { return 0 }
  if entries != kinds { fail Problem.wrong_entries(keyword, entries, kinds) }
  kind
}

fn parse_kind(text: Str) -> WrittenKind {
  claim if succeeds { is_kind_spelled(result, text) }

  (name, after_bar) = text.cut('|')
  words = (after_bar else "odds 1").words().list()
  ["odds", written] = words else fail Problem.not_a_kind
  if name.is_blank() { fail Problem.not_a_kind }

  plain = plain_name(name)
  if after_bar is none and looks_like_odds(plain) { fail Problem.forgotten_bar(plain) }

  odds = parse_odds(written) else fail Problem.not_odds(written)
  if odds.number.is_zero() { fail Problem.zero_odds }
  WrittenKind { name: name.trim(), odds }
}

fn looks_like_odds(name: Str) -> Bool { name.has('%') or unicode.words(name).has("odds") }

spec fn is_kind_spelled(kind: WrittenKind, text: [u8]) -> Bool {
  opaque

  (name, after_bar) = text.cut('|')
  words = (after_bar else "odds 1").word_list()
  kind.name.bytes == name.trim() and words.size == 2 and are_odds_spelled(kind.odds, words[1])
}

fn parse_stop(text: Str, line_number: Int) -> WrittenStop {
  claim if succeeds { is_stop_spelled(result, text) }

  parts = text.split('|').list()
  [name, off_part, waiting_part] = parts else fail Problem.not_a_stop
  if name.is_blank() { fail Problem.not_a_stop }

  off = parse_entries("off", off_part)
  waiting = parse_entries("waiting", waiting_part)
  is_bare = waiting.size == 1 and not waiting[0].has(':')
  WrittenStop {
    name: name.trim(),
    off: off.map(entry => parse_off(entry)),
    waiting: waiting.map(entry => parse_waiting(entry)),
    bare_counts: if is_bare { waiting[0].words().list().size } else { 0 },
    line_number,
  }
}

spec fn is_stop_spelled(stop: WrittenStop, text: [u8]) -> Bool {
  opaque

  [name, off_part, waiting_part] = text.parts('|') else return false
  (off, waiting) = (entries_in("off", off_part), entries_in("waiting", waiting_part))
  stop.name.bytes == name.trim()
    and stop.off.size == off.size
    and (every at, rider in stop.off { is_off_in(rider, off[at]) })
    and stop.bare_counts == bare_counts_in(waiting)
    and stop.waiting.size == waiting.size
    and every at, queues in stop.waiting { is_waiting_in(queues, waiting[at]) }
}

// The stop has the name that the text gives, and this kind's chance of getting off and queues.
spec fn is_stop_in(stop: Stop, text: [u8], kind: Int, kinds: Int) -> Bool {
  opaque

  [name, off_part, waiting_part] = text.parts('|') else return false
  stop.name.bytes == name.trim()
    and entry_of(entries_in("off", off_part), kind, kinds) is some(off)
    and is_off_in(stop.rider, off)
    and entry_of(entries_in("waiting", waiting_part), kind, kinds) is some(waiting)
    and is_waiting_in(stop.queues, waiting)
    and (kinds < 2 or bare_counts_in(entries_in("waiting", waiting_part)) != kinds)
}

// How many numbers are waiting, if there's just one entry and it gives no odds, or else 0. As many
// as there are kinds could be meant as one for each, so they're never pooled.
spec fn bare_counts_in(entries: [[u8]]) -> Int {
  if entries.size == 1 and not entries[0].has(':') { entries[0].word_list().size } else { 0 }
}

// There has to be one entry for all kinds, or one for each.
spec fn entry_of(entries: [[u8]], kind: Int, kinds: Int) -> [u8]? {
  if entries.size == 1 {
    entries[0]
  } else if entries.size == kinds {
    entries.get(kind)
  } else {
    none
  }
}

fn parse_entries(keyword: Str, part: Str) -> List<Str> {
  claim if succeeds { result == entries_in(keyword, part) }

  text = part.trim()
  if text.words().first() != keyword { fail Problem.not_a_stop }

  entries = text.trim_prefix(keyword).trim().split(';').list()
  if entries.size > 1 and entries.any(entry => entry.is_blank()) {
    fail Problem.empty_entry(keyword)
  }

  entries
}

spec fn entries_in(keyword: [u8], part: [u8]) -> [[u8]] {
  rest = rest_after(keyword, part.trim()) else return []
  rest.parts(';')
}

fn parse_off(entry: Str) -> RiderOdds {
  claim if succeeds { is_off_in(result, entry) }

  words = entry.words().list()
  [chance] = words else fail Problem.not_a_stop
  if is_digits(chance) and chance.to_int() is some(number) and 1 <= number <= 100 {
    fail Problem.forgotten_percent(number)
  }

  parse_rider_odds(chance)
}

spec fn is_off_in(rider: RiderOdds, entry: [u8]) -> Bool {
  opaque

  words = entry.word_list()
  words.size == 1
    and number_in(words[0]) is some(chance)
    and chance.same_as(rider.chance_of_getting_off())
    and not is_bare_number(words[0])
}

// Such a number could be a chance, a percentage or a count of riders. Only for 0 do those agree.
spec fn is_bare_number(text: [u8]) -> Bool { whole_in(text) is some(whole) and whole != 0 }

fn parse_rider_odds(text: Str) -> RiderOdds {
  claim succeeds == (number_in(text) is some(chance) and chance.above <= chance.below)
  claim if succeeds {
    number_in(text) is some(chance) and chance.same_as(result.chance_of_getting_off())
  }

  chance = Fraction.parse(text) else fail Problem.not_a_chance(text)
  stays_on = chance.denominator.checked_sub(chance.numerator) else fail Problem.not_a_chance(text)
  RiderOdds { gets_off: chance.numerator, stays_on }
}
