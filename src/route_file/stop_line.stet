// Reads what follows "stop", such as "Mill | off 10% | waiting 2 ; 8".
part of route_file

// `off` and `waiting` each have one entry for all kinds of night, or should have one for each.
type WrittenStop {
  name: Text,
  off: List<RiderOdds>,
  waiting: List<List<Queue>>,
  bare_counts: Size?,  // how many numbers follow "waiting", or none if there's a ";" or a ":"
  line_number: Int,
}

fn parse_stop(text: Str, line_number: Int) -> WrittenStop {
  claim if succeeds { result.is_read_from(text) }

  parts = text.split('|').list()
  [name, off_part, waiting_part] = parts else fail Problem.not_a_stop
  if name.is_blank() { fail Problem.not_a_stop }

  off = parse_entries("off", off_part)
  waiting = parse_entries("waiting", waiting_part)
  WrittenStop {
    name: name.trim(),
    off: off.map(entry => parse_off(entry)),
    waiting: waiting.map(entry => parse_waiting(entry)),
    bare_counts: count_bare_numbers(waiting),
    line_number,
  }
}

fn parse_entries(keyword: Str, part: Str) -> List<Str> {
  claim if succeeds { result == entries_in(keyword, part) }

  text = part.trim()
  if text.words().first() != keyword { fail Problem.not_a_stop }

  entries = text.trim_prefix(keyword).trim().split(';').list()
  if entries.size > 1 and entries.any(entry => entry.is_blank()) {
    fail Problem.empty_entry(keyword)
  }

  entries
}

fn parse_off(entry: Str) -> RiderOdds {
  claim if succeeds { is_off_in(result, entry) }

  words = entry.words().list()
  [chance] = words else fail Problem.not_a_stop
  refuse_forgotten_percent(chance)
  parse_rider_odds(chance)
}

fn parse_rider_odds(text: Str) -> RiderOdds {
  claim succeeds == (number_in(text) is some(chance) and chance.above <= chance.below)
  claim if succeeds {
    number_in(text) is some(chance) and chance.same_as(result.chance_of_getting_off())
  }

  chance = Fraction.parse(text) else fail Problem.not_a_chance(text)
  stays_on = chance.denominator.checked_sub(chance.numerator) else fail Problem.not_a_chance(text)
  RiderOdds { gets_off: chance.numerator, stays_on }
}

spec fn are_stop_lines_read(stops: [WrittenStop], texts: [[u8]]) -> Bool {
  stops.size == texts.size and every at, stop in stops { stop.is_read_from(texts[at]) }
}

// It has the line's name, and every one of its entries.
spec fn WrittenStop.is_read_from(self, text: [u8]) -> Bool {
  opaque

  [name, off_part, waiting_part] = text.parts('|') else return false
  (off, waiting) = (entries_in("off", off_part), entries_in("waiting", waiting_part))
  @name.bytes == name.trim()
    and @off.size == off.size
    and (every at, rider in @off { is_off_in(rider, off[at]) })
    and @bare_counts == bare_counts_in(waiting)
    and @waiting.size == waiting.size
    and every at, queues in @waiting { are_queues_in(queues, waiting[at]) }
}

spec fn entries_in(keyword: [u8], part: [u8]) -> [[u8]] {
  rest = rest_after(keyword, part.trim()) else return []
  rest.parts(';')
}

spec fn is_off_in(rider: RiderOdds, entry: [u8]) -> Bool {
  opaque

  words = entry.word_list()
  words.size == 1
    and number_in(words[0]) is some(chance)
    and chance.same_as(rider.chance_of_getting_off())
    and not is_bare_number(words[0])
}
