type Small = Int where 0 <= it <= 1000
type Divisor = Int where 1 <= it <= 1000

pub fn over(numerator: Size, denominator: Size) -> Fraction {
  Fraction { numerator: nat(numerator), denominator: nat(denominator) }
}

test "each way to write a quarter reads the same" {
  expect Fraction.parse(each("1/4", "2/8", "0.25", ".250", "25%", "25.0%")) == over(1, 4)
}

test "what isn't a number is refused" {
  text = each("", ".", "%", "-1", "+1", "1/0", "1/", "/2", "1/2/3", "1.2.3", "5%%", "1e3", "0,5")
  expect Fraction.parse(text) is none
}

test "arithmetic agrees with whole numbers" (a: Small, b: Divisor, c: Small, d: Divisor) {
  expect over(a, b).compare(over(c, d)) == (a * d - c * b).sign()
  expect over(a, b).add(over(c, d)).exact() == over(a * d + c * b, b * d).exact()
  expect over(a, b).checked_sub(over(c, d)) == Size.of(a * d - c * b).map(gap => over(gap, b * d))
}

test "a sum keeps a denominator that the earlier ones divide" {
  expect sum([over(1, 2), over(1, 6), over(1, 12)]) == over(9, 12)
}

test "an exact figure is in lowest terms" {
  expect over(14, 8).exact() == "7/4"
  expect over(6, 3).exact() == "2"
  expect over(0, 7).exact() == "0"
}

test "a decimal is rounded to the nearest, and a half goes up" {
  expect over(1, 3).to_fixed(2) == "0.33"
  expect over(1, 8).to_fixed(2) == "0.13"
  expect over(1999, 200).to_fixed(2) == "10.00"
  expect over(0, 5).to_fixed(3) == "0.000"
}

// The library's `gcd` isn't proved, so no claim says that the terms are the lowest.
test "a long common factor is taken out completely" (a: Small, b: Divisor, seed: u64, length: u8) {
  common = Nat.from_u64(seed).add(nat(2)).pow(length)
  long = Fraction { numerator: nat(a).mul(common), denominator: nat(b).mul(common) }
  expect long.in_lowest_terms() == over(a / a.gcd(b), b / a.gcd(b))
}
