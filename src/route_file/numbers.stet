// Reads a count of people, or the odds of a queue or a kind of night.
part of route_file

fn parse_count(text: Str) -> Size {
  claim succeeds == (whole_in(text) is some(count) and count <= Size.largest())
  claim if succeeds { whole_in(text) == result }

  if text.is_empty() or not is_digits(text) { fail Problem.not_a_count(text) }

  number = text.to_int() else fail Problem.count_too_large(text)
  Size.of(number) else fail Problem.count_too_large(text)
}

fn is_digits(text: Str) -> Bool { text.bytes.all(byte => byte.is_digit()) }

// The odds of a queue or of a kind of night: a whole number such as 3, or a chance such as 25%.
type WrittenOdds { number: Fraction, is_chance: Bool }

fn parse_odds(text: Str) -> WrittenOdds? {
  claim if result is some(odds) { odds.is_read_from(text) }

  WrittenOdds { number: try Fraction.parse(text), is_chance: not is_digits(text) }
}

// Chances that don't make a certainty are a slip, which scaling them would hide.
fn wrong_total(written: [WrittenOdds]) -> Fraction? {
  claim (result is none) == odds_add_up(written)
  claim if result is some(total) { total.value().same_as(written_odds_total(written)) }

  total = sum_written_odds(written)
  if written.any(odds => odds.is_chance) and total.compare(Fraction.whole(1)) != 0 {
    total
  } else {
    none
  }
}

fn sum_written_odds(written: [WrittenOdds]) -> Fraction {
  claim result.value().same_as(written_odds_total(written))

  numbers = written.map(odds => odds.number)
  prove numbers.map(number => number.value()) == written.map(odds => odds.number.value())
  fraction.sum(numbers)
}

spec fn WrittenOdds.is_read_from(self, text: [u8]) -> Bool {
  @is_chance == (whole_in(text) is none)
    and number_in(text) is some(number)
    and @number.value().same_as(number)
}

// The odds come to exactly 1 if any of them is written as a chance.
spec fn odds_add_up(written: [WrittenOdds]) -> Bool {
  total = written_odds_total(written)
  total.above == total.below or not written.any(odds => odds.is_chance)
}

spec fn written_odds_total(written: [WrittenOdds]) -> Ratio {
  ratio.total(written.map(odds => odds.number.value()))
}
