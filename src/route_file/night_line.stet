// Reads what follows "night", such as "Quiet | odds 6".
part of route_file

type WrittenKind { name: Text?, odds: WrittenOdds }

// The one kind of a route with no night lines.
fn WrittenKind.unnamed() -> WrittenKind {
  WrittenKind { name: none, odds: WrittenOdds { number: Fraction.whole(1), is_chance: false } }
}

fn parse_kind(text: Str) -> WrittenKind {
  claim if succeeds { result.name is not none and result.is_read_from(text) }

  (name, after_bar) = text.cut('|')
  words = (after_bar else "odds 1").words().list()
  ["odds", written] = words else fail Problem.not_a_kind
  if name.is_blank() { fail Problem.not_a_kind }
  if after_bar is none { refuse_forgotten_bar(name) }

  odds = parse_odds(written) else fail Problem.not_odds(written)
  if odds.number.is_zero() { fail Problem.zero_odds }
  WrittenKind { name: name.trim(), odds }
}

// There's a kind for each line, in order, or else just one, which has no name.
spec fn are_night_lines_read(kinds: [WrittenKind], texts: [[u8]]) -> Bool {
  if texts.is_empty() { return kinds.size == 1 and kinds[0].name is none }
  kinds.size == texts.size
    and every at, kind in kinds { kind.name is not none and kind.is_read_from(texts[at]) }
}

spec fn WrittenKind.is_read_from(self, text: [u8]) -> Bool {
  opaque

  (name, after_bar) = text.cut('|')
  words = (after_bar else "odds 1").word_list()
  @name is some(own)
    and own.bytes == name.trim()
    and words.size == 2
    and @odds.is_read_from(words[1])
}
