// Exact fractions of any size, which are never negative.
import big { Nat }
import system
import ./ratio { Ratio }

// It needn't be in lowest terms, since reducing a long fraction is slow. So use `compare`, not
// `==`.
pub data Fraction { numerator: Nat, denominator: Nat } where not denominator.is_zero()

// The number that it stands for.
pub spec fn Fraction.value(self) -> Ratio {
  Ratio { above: @numerator.value(), below: @denominator.value() }
}

pub fn nat(count: Size) -> Nat { Nat.from_u64(u64(count)) }

pub fn Fraction.whole(count: Size) -> Fraction {
  Fraction { numerator: nat(count), denominator: nat(1) }
}

// Reads a number such as 3, 0.25, 1/4 or 12.5%, and puts it in lowest terms.
pub fn Fraction.parse(text: Str) -> Fraction? {
  (number, unit) = if text.strip_suffix("%") is some(percent) { (percent, 100) } else { (text, 1) }
  (above, below) = number.cut('/')
  decimal = try parse_decimal(above)
  denominator = decimal.denominator.mul(try parse_digits(below else "1")).mul(nat(unit))
  if denominator.is_zero() { return none }
  Fraction { numerator: decimal.numerator, denominator }.in_lowest_terms()
}

fn parse_decimal(text: Str) -> Fraction? {
  (whole, after_point) = text.cut('.')
  places = after_point else ""
  Fraction { numerator: try parse_digits(whole + places), denominator: nat(10).pow(places.size) }
}

fn parse_digits(text: Str) -> Nat? { Nat.parse_decimal(text, system.no_limit) }

pub fn Fraction.in_lowest_terms(self) -> Fraction {
  common = @numerator.gcd(@denominator)
  Fraction { numerator: quotient(@numerator, common), denominator: quotient(@denominator, common) }
}

fn quotient(dividend: Nat, divisor: Nat) -> Nat {
  (dividend.div_rem(divisor) else panic("no divisor here is zero")).quotient
}

pub fn Fraction.is_zero(self) -> Bool { @numerator.is_zero() }

pub spec fn is_less(a: Fraction, b: Fraction) -> Bool { a.value().is_below(b.value()) }

// Returns -1, 0 or 1 as this is less than, equal to or greater than `other`.
pub fn Fraction.compare(self, other: Fraction) -> Int {
  claim (result < 0) == is_less(self, other)
  claim (result > 0) == is_less(other, self)

  @numerator.mul(other.denominator).compare(other.numerator.mul(@denominator))
}

pub fn Fraction.add(self, other: Fraction) -> Fraction {
  claim result.value().same_as(@value().plus(other.value()))

  // Along a route, each stop's denominator is a multiple of the one before it. Without this
  // shortcut, a route's total would be as long as all of them together.
  if other.denominator.div_rem(@denominator) is some(division) and division.remainder.is_zero() {
    numerator = @numerator.mul(division.quotient).add(other.numerator)
    return Fraction { numerator, denominator: other.denominator }
  }

  Fraction {
    numerator: @numerator.mul(other.denominator).add(other.numerator.mul(@denominator)),
    denominator: @denominator.mul(other.denominator),
  }
}

// Returns none if `other` is larger.
pub fn Fraction.checked_sub(self, other: Fraction) -> Fraction? {
  claim (result is none) == is_less(self, other)
  claim if result is some(gap) { gap.value().plus(other.value()).same_as(@value()) }

  Fraction {
    numerator: try @numerator.mul(other.denominator).checked_sub(other.numerator.mul(@denominator)),
    denominator: @denominator.mul(other.denominator),
  }
}

pub fn Fraction.times(self, factor: Nat) -> Fraction {
  claim result.value() == Ratio { ..@value(), above: @value().above * factor.value() }

  Fraction { numerator: @numerator.mul(factor), denominator: @denominator }
}

pub fn sum(fractions: [Fraction]) -> Fraction {
  claim result.value().same_as(ratio.total(fractions.map(fraction => fraction.value())))

  spec values = fractions.map(fraction => fraction.value())
  var total = Fraction.whole(0)
  for at, fraction in fractions {
    invariant total.value().same_as(ratio.total(values[..at]))

    spec before = total.value()
    total = total.add(fraction)
    proof {
      ratio.same_sums(before, values[at], ratio.total(values[..at]), values[at])
      ratio.same_through(total.value(), before.plus(values[at]), ratio.total(values[..at + 1]))
    }
  }

  total
}

// Writes it in lowest terms, as in 7/4 or 2.
pub fn Fraction.exact(self) -> Text {
  reduced = @in_lowest_terms()
  if reduced.denominator == nat(1) { return reduced.numerator.decimal() }
  "{reduced.numerator.decimal()}/{reduced.denominator.decimal()}"
}

// Writes it with this many decimal places. A half is rounded up.
pub fn Fraction.to_fixed(self, places: Size) -> Text {
  require places >= 1

  doubled = @numerator.mul(nat(10).pow(places)).shl(1)
  rounded = quotient(doubled.add(@denominator), @denominator.shl(1))
  digits = rounded.decimal().pad_start(places + 1, '0')
  point = digits.size - places
  "{digits[..point]}.{digits[point..]}"
}
