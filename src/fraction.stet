// Exact fractions of any size, which are never negative.
import big { Nat, is_rounded_quotient, power }
import system
import ./ratio { Ratio }

// It needn't be in lowest terms, since reducing a long fraction is slow. So use `compare`, not
// `==`.
pub data Fraction { numerator: Nat, denominator: Nat } where not denominator.is_zero()

// The number that it stands for.
pub spec fn Fraction.value(self) -> Ratio {
  Ratio { above: @numerator.value(), below: @denominator.value() }
}

pub fn nat(count: Size) -> Nat { Nat.from_u64(u64(count)) }

pub fn Fraction.whole(count: Size) -> Fraction {
  Fraction { numerator: nat(count), denominator: nat(1) }
}

// Reads a number such as 3, 0.25, 1/4 or 12.5%, and puts it in lowest terms.
pub fn Fraction.parse(text: Str) -> Fraction? {
  claim (result is none) == (number_in(text) is none)
  claim if result is some(parsed) and number_in(text) is some(number) {
    parsed.value().same_as(number)
  }

  (number, unit) = if text.strip_suffix("%") is some(percent) { (percent, 100) } else { (text, 1) }
  (above, below) = number.cut('/')
  decimal = try parse_decimal(above)
  denominator = decimal.denominator.mul(try parse_digits(below else "1")).mul(nat(unit))
  if denominator.is_zero() { return none }
  written = Fraction { numerator: decimal.numerator, denominator }
  prove number_in(text) == written.value()
  written.in_lowest_terms()
}

// The number that a text spells: a decimal, then maybe a divisor, and then maybe a percent sign.
pub spec fn number_in(text: [u8]) -> Ratio? {
  is_percent = text.ends_with("%")
  (above, below) = (if is_percent { text[..text.size - 1] } else { text }).cut('/')
  number = try decimal_in(above)
  divisor = if below is some(digits) { try whole_in(digits) } else { 1 }
  if divisor <= 0 { return none }
  Ratio { ..number, below: number.below * divisor * if is_percent { 100 } else { 1 } }
}

spec fn decimal_in(text: [u8]) -> Ratio? {
  (whole, after_point) = text.cut('.')
  places = after_point else []
  Ratio { above: try whole_in(whole + places), below: power(10, places.size) }
}

pub spec fn whole_in(text: [u8]) -> Int? {
  is_digits = text.size > 0 and every byte in text { '0' <= byte <= '9' }
  if is_digits { value_of_digits(text, 10) } else { none }
}

fn parse_decimal(text: Str) -> Fraction? {
  claim result?.value() == decimal_in(text)

  (whole, after_point) = text.cut('.')
  places = after_point else ""
  Fraction { numerator: try parse_digits(whole + places), denominator: nat(10).pow(places.size) }
}

fn parse_digits(text: Str) -> Nat? { Nat.parse_decimal(text, system.no_limit) }

pub fn Fraction.in_lowest_terms(self) -> Fraction {
  claim result.value().same_as(@value())

  common = @numerator.gcd(@denominator)
  Fraction {
    numerator: without_factor(@numerator, common),
    denominator: without_factor(@denominator, common),
  }
}

// The library's `gcd` isn't proved, so this checks that it really found a factor.
fn without_factor(number: Nat, factor: Nat) -> Nat {
  claim result.value() * factor.value() == number.value() and factor.value() > 0

  division = number.div_rem(factor) else panic("a common factor isn't zero")
  if not division.remainder.is_zero() { panic("a common factor leaves no remainder") }
  division.quotient
}

pub fn Fraction.whole_part(self) -> Nat {
  claim result.value() == @numerator.value() / @denominator.value()

  (@numerator.div_rem(@denominator) else panic("no denominator is zero")).quotient
}

pub fn Fraction.is_zero(self) -> Bool {
  claim result == (@value().above == 0)

  @numerator.is_zero()
}

pub spec fn is_less(a: Fraction, b: Fraction) -> Bool { a.value().is_below(b.value()) }

// Returns -1, 0 or 1 as this is less than, equal to or greater than `other`.
pub fn Fraction.compare(self, other: Fraction) -> Int {
  claim (result < 0) == is_less(self, other)
  claim (result > 0) == is_less(other, self)

  @numerator.mul(other.denominator).compare(other.numerator.mul(@denominator))
}

pub fn Fraction.add(self, other: Fraction) -> Fraction {
  claim result.value().same_as(@value().plus(other.value()))

  // Along a route, each stop's denominator is a multiple of the one before it. Without this
  // shortcut, a route's total would be as long as all of them together.
  if other.denominator.div_rem(@denominator) is some(division) and division.remainder.is_zero() {
    numerator = @numerator.mul(division.quotient).add(other.numerator)
    return Fraction { numerator, denominator: other.denominator }
  }

  Fraction {
    numerator: @numerator.mul(other.denominator).add(other.numerator.mul(@denominator)),
    denominator: @denominator.mul(other.denominator),
  }
}

// Returns none if `other` is larger.
pub fn Fraction.checked_sub(self, other: Fraction) -> Fraction? {
  claim (result is none) == is_less(self, other)
  claim if result is some(gap) { gap.value().plus(other.value()).same_as(@value()) }

  Fraction {
    numerator: try @numerator.mul(other.denominator).checked_sub(other.numerator.mul(@denominator)),
    denominator: @denominator.mul(other.denominator),
  }
}

pub fn Fraction.times(self, factor: Nat) -> Fraction {
  claim result.value() == @value().times(factor.value())

  Fraction { numerator: @numerator.mul(factor), denominator: @denominator }
}

pub fn sum(fractions: [Fraction]) -> Fraction {
  claim result.value().same_as(ratio.total(fractions.map(fraction => fraction.value())))

  spec values = fractions.map(fraction => fraction.value())
  var total = Fraction.whole(0)
  for at, fraction in fractions {
    // The denominators may differ, but the total so far is the same number.
    invariant total.value().same_as(ratio.total(values[..at]))

    spec before = total.value()
    total = total.add(fraction)
    proof {
      ratio.same_sums(before, values[at], ratio.total(values[..at]), values[at])
      ratio.same_through(total.value(), before.plus(values[at]), ratio.total(values[..at + 1]))
    }
  }

  total
}

// Multiplies them all by the least number that makes each one whole.
pub fn in_whole_numbers(fractions: [Fraction]) -> List<Nat> {
  claim is_in_proportion(result, fractions)

  var factor = nat(1)
  for at, fraction in fractions {
    invariant factor.value() > 0
    invariant every done in fractions[..at] { done.value().times(factor.value()).is_whole() }

    reduced = fraction.times(factor).in_lowest_terms()
    factor = factor.mul(reduced.denominator)
  }

  wholes = fractions.map(fraction => fraction.times(factor).whole_part())
  prove every at, whole in wholes {
    whole.value() * fractions[at].value().below == fractions[at].value().above * factor.value()
  }

  wholes
}

// Any two of the whole numbers have the same odds against each other as their fractions do.
pub spec fn is_in_proportion(wholes: [Nat], fractions: [Fraction]) -> Bool {
  wholes.size == fractions.size and every at, whole in wholes {
    (whole.value() == 0) == (fractions[at].value().above == 0) and every other_at, other in wholes {
      fractions[at].value()
        .times(other.value())
        .same_as(fractions[other_at].value().times(whole.value()))
    }
  }
}

// Writes it in lowest terms, as in 7/4 or 2.
pub fn Fraction.exact(self) -> Text {
  claim is_written_exactly(@value(), result)
  claim if result == "0" { @is_zero() }
  claim not result.has('.')

  reduced = @in_lowest_terms()
  prove reduced.value().same_as(@value())
  if reduced.denominator == nat(1) { return reduced.numerator.decimal() }
  "{reduced.numerator.decimal()}/{reduced.denominator.decimal()}"
}

pub spec fn is_written_exactly(number: Ratio, text: [u8]) -> Bool {
  any equal: Fraction {
    Ratio { above, below } = equal.value()
    equal.value().same_as(number)
      and text == if below == 1 { decimal(above) } else { decimal(above) + "/" + decimal(below) }
  }
}

// Writes it with this many decimal places. A half is rounded up.
pub fn Fraction.to_fixed(self, places: Size) -> Text {
  require places >= 1
  claim is_written_rounded(@value(), places, result)

  rounded = @times(nat(10).pow(places)).nearest_whole()
  digits = rounded.decimal().pad_start(places + 1, '0')
  proof {
    unpadded = decimal(rounded.value())
    zeros_in_front(places + 1 - unpadded.char_count(), unpadded)
  }

  point = digits.size - places
  "{digits[..point]}.{digits[point..]}"
}

fn Fraction.nearest_whole(self) -> Nat {
  claim is_rounded_quotient(result.value(), @numerator.value(), @denominator.value(), :half_up)

  Fraction {
    numerator: @numerator.shl(1).add(@denominator),
    denominator: @denominator.shl(1),
  }.whole_part()
}

proof fn zeros_in_front(zeros: Int, digits: [u8]) {
  claim value_of_digits(repeated_byte('0', zeros) + digits, 10) == value_of_digits(digits, 10)
}

// The text has a point with this many places after it, and its digits are those of the nearest such
// decimal.
pub spec fn is_written_rounded(number: Ratio, places: Int, text: [u8]) -> Bool {
  point = text.size - places - 1
  if not 0 < point < text.size or text[point] != '.' { return false }

  digits = text[..point] + text[point + 1..]
  scaled = number.above * power(10, places)
  (every digit in digits { '0' <= digit <= '9' })
    and is_rounded_quotient(value_of_digits(digits, 10), scaled, number.below, :half_up)
}
