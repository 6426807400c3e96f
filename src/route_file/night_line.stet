// Reads what follows "night", such as "Quiet | odds 6".
part of route_file

type WrittenKind { name: Text, odds: WrittenOdds }

fn parse_kind(text: Str) -> WrittenKind {
  claim if succeeds { result.is_read_from(text) }

  (name, after_bar) = text.cut('|')
  words = (after_bar else "odds 1").words().list()
  ["odds", written] = words else fail Problem.not_a_kind
  if name.is_blank() { fail Problem.not_a_kind }
  if after_bar is none { refuse_forgotten_bar(name) }

  odds = parse_odds(written) else fail Problem.not_odds(written)
  if odds.number.is_zero() { fail Problem.zero_odds }
  WrittenKind { name: name.trim(), odds }
}

spec fn are_night_lines_read(kinds: [WrittenKind], texts: [[u8]]) -> Bool {
  kinds.size == texts.size and every at, kind in kinds { kind.is_read_from(texts[at]) }
}

spec fn WrittenKind.is_read_from(self, text: [u8]) -> Bool {
  opaque

  (name, after_bar) = text.cut('|')
  words = (after_bar else "odds 1").word_list()
  @name.bytes == name.trim() and words.size == 2 and @odds.is_read_from(words[1])
}
