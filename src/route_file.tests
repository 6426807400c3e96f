import ./fraction { nat }
import ./helpers { plain_route }

const sample = """
  # The last bus
  capacity 40
  relief 12

  stop Café #2 | off 12.5% | waiting 0:1/6 3:0.5 9:1/3
  """

const with_kinds = """
  night Quiet | odds 3/4
  capacity 8
  stop Club; east door | off 0 | waiting 1 2;9:25% 14:75%
  night  Match day; #1  |  odds  25%
  stop Mill | off 10% ; 1/2 | waiting 3
  """

fn queues_of(odds: Str) -> List<(Int, Text)> {
  route = plain_route("capacity 4\nstop A | off 0 | waiting {odds}")
  route.stops[0].queues.map(queue => (Int(queue.people), queue.odds.decimal()))
}

fn kinds_of(lines: Str) -> List<(Text?, Text)> {
  kinds = parse("capacity 4\nstop A | off 0 | waiting 1\n{lines}").kinds
  kinds.map(kind => (kind.name, kind.odds.decimal()))
}

fn rider_after(off: Str) -> RiderOdds {
  plain_route("capacity 4\nstop A | off {off} | waiting 1").stops[0].rider
}

fn complaint(text: Str) -> Text {
  _ = parse(text) catch mistake { return mistake.message() }
  "accepted"
}

// Whole routes, and their lines

test "a route is read with its odds as whole numbers" {
  route = plain_route(sample)
  expect route.capacity == Load { main: 40, relief: 12 }
  expect route.stops.map(stop => stop.name) == ["Café #2"]
  expect route.stops[0].rider == RiderOdds { gets_off: nat(1), stays_on: nat(7) }
  expect queues_of("0:1/6 3:0.5 9:1/3") == [(0, "1"), (3, "3"), (9, "2")]
}

test "the relief bus is half the size, rounded down, unless it's given" {
  expect plain_route("capacity 9\nstop A | off 0 | waiting 1").capacity.relief == 4
  expect plain_route("capacity 1\nstop A | off 0 | waiting 1").capacity.relief == 0
}

test "a route needs one capacity, a smaller relief bus and a stop" {
  expect complaint("") == "the route needs a line such as \"capacity 40\""
  expect complaint("capacity 4") == "the route has no stops"
  expect complaint("capacity 4\ncapacity 4") == "line 2: there's already a capacity line"
  expect complaint("relief 1\nrelief 2") == "line 2: there's already a relief line"
  expect complaint("relief 4\ncapacity 4\nstop A | off 0 | waiting 1")
    == "line 1: the relief bus has to be smaller than the night bus"
}

test "a mistake in a line is refused, with that line's number" {
  mistakes: List<(Str, Problem)> = [
    ("halt A", :unknown_line("halt")),
    ("capacity", :not_a_count("")),
    ("capacity 0", :zero_capacity),
    ("capacity 4 0", :not_a_count("4 0")),
    ("relief -1", :not_a_count("-1")),
    ("relief 99999999999999999999", :count_too_large("99999999999999999999")),
    ("capacity 72057594037927937", :count_too_large("72057594037927937")),  // 2^56 + 1
    ("stop A | waiting 1", :not_a_stop),
    ("stop | off 0 | waiting 1", :not_a_stop),
    ("stop A | waiting 1 | off 0", :not_a_stop),
    ("stop A | off 0 | 1 2", :not_a_stop),
    ("stop A | off 001 | waiting 1", :forgotten_percent(1)),
    ("stop A | off 25 | waiting 1", :forgotten_percent(25)),
    ("stop A | off 100 | waiting 1", :forgotten_percent(100)),
    ("stop A | off 101 | waiting 1", :not_a_chance("101")),
    ("stop A | off 99999999999999999999 | waiting 1", :not_a_chance("99999999999999999999")),
    ("stop A | off 1/0 | waiting 1", :not_a_chance("1/0")),
    ("stop A | off 0 | waiting", :no_queues),
    ("stop A | off 0 | waiting 3:0", :no_queues),
    ("stop A | off 0 | waiting 1.5", :not_a_count("1.5")),
    ("stop A | off 0 | waiting 3:", :not_odds("3:")),
  ]

  for (line, problem) in mistakes {
    expect complaint("# A comment\n\n{line}") == Mistake { problem, line_number: 3 }.message()
  }
}

test "a file from Windows, or one spaced by tabs, reads the same" {
  expect parse("\u{FEFF}" + sample.replace("\n", "\r\n")) == parse(sample)
  expect parse(sample.replace("stop ", "\tstop\t").replace(" | off ", "|off\t")) == parse(sample)
}

test "a stop isn't lost in a comment that ends with a lone CR" {
  route = "capacity 2\nstop A | off 0 | waiting 1\n# The club\rstop B | off 0 | waiting 9\n"
  expect parse(route) fails Mistake { line_number: some(3), .. }
}

// All that Unicode counts as the end of a line.
table LineEnd     | text: Str {
  lf              | "\n"
  cr_lf           | "\r\n"
  cr              | "\r"
  vertical_tab    | "\u{B}"
  form_feed       | "\u{C}"
  next_line       | "\u{85}"
  line_break      | "\u{2028}"
  paragraph_break | "\u{2029}"
}

table SampleLine | text: Str {
  comment        | "# The club"
  stop           | "stop B | off 0 | waiting 9"
  relief         | "relief 1"
  half_a_stop    | "stop C"
  stray_number   | "40"
}

fn route_in(text: Str) -> Calendar? {
  parse(text) catch _ { return none }
}

test "however its lines end, a file is never read as a different route" (
  lines: [(SampleLine, LineEnd); 2],
) {
  (first, last) = ("capacity 8\n", "stop A | off 0 | waiting 1")
  usual = first + lines.map(((line, _)) => line.text + "\n").join("") + last
  mixed = first + lines.map(((line, end)) => line.text + end.text).join("") + last
  if route_in(mixed) is some(route) {
    expect route_in(usual) == route
  } else {
    expect route_in(usual) is none or lines.any(((_, end)) => end is not :lf | :cr_lf)
  }
}

test "a damaged file is read or refused, and never panics" (position: u16, new_byte: u8?) {
  var damaged = copy each(sample, with_kinds).bytes
  index = Int(position) % damaged.size
  if new_byte is some(byte) { damaged[index] = byte } else { damaged.truncate(index) }
  expect not complaint(damaged.utf8_lossy()).is_empty()
}

// Queues and their odds

test "whole odds are relative, in any order, and may repeat a number" {
  expect queues_of("8:3 2 2") == [(8, "3"), (2, "1"), (2, "1")]
}

test "a queue that never happens is dropped" { expect queues_of("1:100% 99:0") == [(1, "1")] }

test "chances have to add up to exactly 1" {
  expect complaint("stop A | off 0 | waiting 1:33% 2:33% 3:33%")
    == "line 1: the chances after \"waiting\" add up to 99/100, and not to 1"
  expect queues_of(each("1:100% 2:100%", "1:50% 2:50", "1:50% 2:50% 3")) fails Mistake {
    problem: :wrong_total(_),
    ..,
  }
}

type Weight = Int where 0 <= it <= 1_000_000
type Weights = List<Weight> where 1 <= it.size <= 8

test "chances become the least whole odds in the same proportions" (weights: Weights) {
  total = weights.sum()
  if total == 0 { return }

  var words = List<Text>(), common = 0
  for people, weight in weights {
    words.push("{people}:{weight}/{total}")
    common = common.gcd(weight)
  }

  least = List.filled_by(weights.size, people => (people, "{weights[people] / common}"))
  expect queues_of(words.join(" ")) == least.filter(((_, odds)) => odds != "0")
}

// Kinds of night, and their entries

test "each kind gets its own entry, or the one for all kinds, wherever its line is" {
  kinds = parse(with_kinds).kinds
  expect kinds.map(kind => (kind.name, kind.odds)) == [("Quiet", nat(3)), ("Match day; #1", nat(1))]
  expect kinds[0].route == plain_route("""
    capacity 8
    stop Club; east door | off 0 | waiting 1 2
    stop Mill | off 10% | waiting 3
    """)
  expect kinds[1].route == plain_route("""
    capacity 8
    stop Club; east door | off 0 | waiting 9:25% 14:75%
    stop Mill | off 1/2 | waiting 3
    """)
}

test "a kind's odds are 1 if they're left out, and its name is taken exactly" {
  expect kinds_of("night F\u{EA}te\nnight Fe\u{302}te\u{200E}")
    == [("F\u{EA}te", "1"), ("Fe\u{302}te\u{200E}", "1")]
  expect kinds_of("night Friday | odds 6\nnight friday") == [("Friday", "6"), ("friday", "1")]
}

test "the kinds' chances have to add up to exactly 1" {
  route = "capacity 4\nstop A | off 0 | waiting 1\nnight Quiet | odds 50%\nnight Busy"
  expect complaint("{route} | odds 40%")
    == "the chances of the kinds of night add up to 9/10, and not to 1"
  expect complaint(route) == "the chances of the kinds of night add up to 3/2, and not to 1"
}

test "there's one entry for all kinds, or one for each" {
  (kinds, entries) = (each(0..4), each(1..5))
  nights = List.filled_by(kinds, at => "night K{at}\n").join("")
  waiting = List.filled_by(entries, people => "{people}").join(";")
  found = complaint("capacity 4\nstop A | off 0 | waiting {waiting}\n{nights}")
  if entries == 1 or entries == kinds {
    expect found == "accepted"
  } else {
    expect found.starts_with(
      "line 2: \"waiting\" has {entries} entries, but the route has {kinds} "
    )
  }
}

test "a mistake in a kind or in an entry is refused, with that line's number" {
  mistakes: List<(Str, Problem)> = [
    ("night", :not_a_kind),
    ("night | odds 2", :not_a_kind),
    ("night C |", :not_a_kind),
    ("night C | 2", :not_a_kind),
    ("night C | odds", :not_a_kind),
    ("night C | chance 2", :not_a_kind),
    ("night C | odds 1 2", :not_a_kind),
    ("night C | odds 1 | odds 1", :not_a_kind),
    ("night C | odds 1|", :not_odds("1|")),
    ("night C | odds -1", :not_odds("-1")),
    ("night C | odds 0", :zero_odds),
    ("night C | odds 0.0%", :zero_odds),
    ("night  A  | odds 2", :kind_given_twice("A")),
    ("stop S | off 0; | waiting 1", :empty_entry("off")),
    ("stop S | off 0 | waiting ; 1", :empty_entry("waiting")),
    ("stop S | off 0 | waiting 1 ;; 2", :empty_entry("waiting")),
    ("stop S | off 0;0;0 | waiting 1;2", :wrong_entries("off", 3, 2)),
    ("stop S | off 0 | waiting 1;2;3", :wrong_entries("waiting", 3, 2)),
    ("stop S | off 0 ; 0 1 | waiting 1", :not_a_stop),
    ("stop S | off 0 ; 2 | waiting 1", :forgotten_percent(2)),
    ("stop S | off 0 | waiting 1 ; 2:0", :no_queues),
    (
      "stop S | off 0 | waiting 1:50% ; 2:50%",
      :wrong_total(Fraction { numerator: nat(1), denominator: nat(2) }),
    ),
  ]

  for (line, problem) in mistakes {
    expect complaint("capacity 4\nnight A\n{line}\nnight B\nstop T | off 0 | waiting 1")
      == Mistake { problem, line_number: 3 }.message()
  }
}

// Slips

table Gap   | text: Str {
  semicolon | " ; "
  space     | " "
  tab       | "\t"
}

// For each night, its count, what's typed before that, and whether its line comes after the stop.
type PastNights = List<(u8, Gap, Bool)> where 1 <= it.size <= 12

test "a count for each night gives each its own, or is refused if any ; is lost" (
  nights: PastNights,
) {
  var above = "capacity 4\n", row = "", below = ""
  for at, (count, gap, is_below) in nights {
    row.add(if at == 0 { "{count}" } else { "{gap.text}{count}" })
    if is_below { below.add("night K{at}\n") } else { above.add("night K{at}\n") }
  }

  route = "{above}stop A | off 0 | waiting {row}\n{below}"
  if nights[1..].all(night => night.1 is :semicolon) {
    expect parse(route).kinds.map(kind => kind.route.stops[0].queues)
      == nights.map(night => List.filled(1, Queue { people: night.0, odds: nat(1) }))
  } else {
    expect complaint(route).starts_with("line {above.lines().size + 1}: ")
  }
}

test "an entry is pooled unless it's just a bare number for each kind" {
  (kinds, numbers, last_odds) = (each(0..5), each(1..5), each("", ":1", ":0 9", " 9:0"))
  nights = List.filled_by(kinds, at => "night K{at}\n").join("")
  row = List.filled_by(numbers, people => "{people}").join(" ")
  route = "capacity 4\nstop A | off 0 | waiting {row}{last_odds}\n{nights}"
  if kinds >= 2 and numbers == kinds and last_odds == "" {
    expect parse(route) fails Mistake { problem: :forgotten_semicolon(_), line_number: some(2) }
  } else {
    pooled = plain_route("capacity 4\nstop A | off 0 | waiting {row}{last_odds}")
    expect parse(route).kinds.all(kind => kind.route == pooled)
  }
}

table NameWord | text: Str {
  quiet        | "Quiet"
  number       | "4"
  date         | "2/5"
  longer       | "oddsmakers"
  joined       | "At-odds"
  odds         | "odds"
  percentage   | "50%"
}

table Space | text: Str {
  one       | " "
  two       | "  "
  tab       | "\t"
  no_break  | "\u{A0}"
  marked    | "\u{200E} \u{200F}"
}

type NameWords = List<NameWord> where 1 <= it.size <= 4

test "without a |, a night line is a name, unless it has a % or the word odds" (
  words: NameWords,
  space: Space,
) {
  name = words.map(word => word.text).join(space.text)
  if words.any(word => word is :odds | :percentage) {
    expect kinds_of("night {name}") fails Mistake { line_number: some(3), .. }
  } else {
    expect kinds_of("night {name}") == [(name, "1")]
  }

  expect kinds_of("night {name} | odds 3") == [(name, "3")]
}

test "a kind's odds are never lost along with its |" (words: NameWords, space: Space, odds: u8) {
  name = words.map(word => word.text).join(" ")
  for written in ["odds {odds}", "odds {odds}/256", "odds 0.{odds}", "odds {odds}%", "{odds}%"] {
    line = "night " + "{name} {written}".replace(" ", space.text)
    expect kinds_of(line) fails Mistake { line_number: some(3), .. }
  }
}

test "the | is offered before the odds that end a name, or else in an example" {
  (name, offered) = each(
    ("Match day odds 1/4", "Match day | odds 1/4"),
    ("Sale 50% odds 3", "Sale 50% | odds 3"),
    ("Week 4 12.5%", "Week 4 | odds 12.5%"),
    ("50% off", "Quiet | odds 6"),
    ("Busy odds", "Quiet | odds 6"),
    ("odds 4", "Quiet | odds 6"),
  )
  expect complaint("night {name}").contains("as in \"night {offered}\".")
}

test "after off, a bare zero is fine, and so is a 1 that isn't bare" {
  expect rider_after(each("0", "00")) == RiderOdds { gets_off: nat(0), stays_on: nat(1) }
  expect rider_after(each("100%", "1.0", "1/1")) == RiderOdds { gets_off: nat(1), stays_on: nat(0) }
  expect rider_after("1%") == RiderOdds { gets_off: nat(1), stays_on: nat(99) }
}

test "a bare 5 after off is offered as a percentage" {
  expect complaint("stop A | off 5 | waiting 1")
    == `line 1: "5" isn't a chance from 0 to 1. For a percentage, write "5%"`
}
