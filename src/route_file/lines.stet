// Reads a route's lines one at a time, by their first words, into a draft.
part of route_file

// What the lines so far have said.
type Draft {
  capacity: Size? = none,
  relief: Relief? = none,
  kinds: List<WrittenKind> = [WrittenKind.unnamed()],  // until the first night line replaces it
  plain_names: Set<Text> = Set(),                      // of those kinds
  stops: List<WrittenStop> = [],
}

type Relief { capacity: Size, line_number: Int }

// Some editors start a new line at these and others don't, so what follows one could be a stop or
// the rest of a comment.
const odd_line_endings: List<Text> = ["\r", "\u{B}", "\u{C}", "\u{85}", "\u{2028}", "\u{2029}"]

fn Draft.add(edit self, line: Str, line_number: Int) {
  if odd_line_endings.any(ending => line.contains(ending)) { fail Problem.odd_line_ending }

  keyword = line.words().first() else return
  if keyword.starts_with("#") { return }

  rest = line.trim_prefix(keyword).trim()
  match keyword {
    "capacity" => {
      if @capacity is not none { fail Problem.given_twice(keyword) }
      @capacity = parse_count(rest)
      if @capacity == 0 { fail Problem.zero_capacity }
    }
    "relief" => {
      if @relief is not none { fail Problem.given_twice(keyword) }
      @relief = Relief { capacity: parse_count(rest), line_number }
    }
    "night" => {
      kind = parse_kind(rest)
      name = plain_name(kind.name else panic("a night line has a name"))
      if not @plain_names.add(name) { fail Problem.kind_given_twice(name) }
      if @kinds[0].name is none { @kinds = [kind] } else { @kinds.push(kind) }
    }
    "stop" => @stops.push(parse_stop(rest, line_number))
    else => fail Problem.unknown_line(keyword)
  }
}

spec fn is_known_line(line: [u8]) -> Bool {
  word = line.word_list().first() else return true
  word == "capacity"
    or word == "relief"
    or word == "night"
    or word == "stop"
    or word.starts_with("#")
}

// The rest of each line whose first word is this one.
spec fn after_each(keyword: [u8], lines: [[u8]]) -> [[u8]] {
  lines.filter_map(line => rest_after(keyword, line.trim()))
}

spec fn rest_after(keyword: [u8], line: [u8]) -> [u8]? {
  if line.word_list().first() != keyword { return none }
  (line.strip_prefix(keyword) else line).trim()
}

// The count is written just once, or else it's none and isn't written.
spec fn is_count_in(count: Size?, texts: [[u8]]) -> Bool {
  number = count else return texts.is_empty()
  texts.size == 1 and whole_in(texts[0]) == number
}
