// Rational numbers for claims to use. Nothing here is built into the program.

// Two ratios can be the same number without being `==`, so compare them with `same_as`.
pub spec data Ratio { above: Int, below: Int } where below > 0

pub spec fn Ratio.zero() -> Ratio { Ratio { above: 0, below: 1 } }

pub spec fn Ratio.same_as(self, other: Ratio) -> Bool {
  @above * other.below == other.above * @below
}

pub spec fn Ratio.is_below(self, other: Ratio) -> Bool {
  @above * other.below < other.above * @below
}

pub spec fn Ratio.plus(self, other: Ratio) -> Ratio {
  Ratio { above: @above * other.below + other.above * @below, below: @below * other.below }
}

pub spec fn Ratio.times(self, factor: Int) -> Ratio { Ratio { ..self, above: @above * factor } }

pub spec fn Ratio.over(self, divisor: Int) -> Ratio {
  require divisor > 0

  Ratio { ..self, below: @below * divisor }
}

pub spec fn Ratio.is_whole(self) -> Bool { @above % @below == 0 }

pub spec fn total(ratios: [Ratio]) -> Ratio {
  last = ratios.last() else return Ratio.zero()
  total(ratios[..ratios.size - 1]).plus(last)
}

pub proof fn same_through(a: Ratio, b: Ratio, c: Ratio) {
  require a.same_as(b), b.same_as(c)
  claim a.same_as(c)
}

pub proof fn same_sums(a: Ratio, b: Ratio, c: Ratio, d: Ratio) {
  require a.same_as(c), b.same_as(d)
  claim a.plus(b).same_as(c.plus(d))
}

pub proof fn split_in_two(whole: Ratio, factor: Int, share: Int, first: Ratio, rest: Ratio) {
  require whole.above == factor * (share + rest.above), whole.below == factor * rest.below
  require first.above * rest.below == share * first.below
  claim whole.same_as(first.plus(rest))
}

// Moving a part from one term of a sum to the other leaves the sum as it was.
pub proof fn moved_across(
  sum: Ratio,
  done: Ratio,
  rest: Ratio,
  part: Ratio,
  now_done: Ratio,
  now_rest: Ratio,
) {
  require sum.same_as(done.plus(rest)),
    rest.same_as(part.plus(now_rest)),
    now_done.same_as(done.plus(part))
  claim sum.same_as(now_done.plus(now_rest))

  same_through(sum, done.plus(rest), done.plus(part.plus(now_rest)))
}

pub proof fn ordered_sums(a: Ratio, b: Ratio, c: Ratio, d: Ratio) {
  require not c.is_below(a), not d.is_below(b)
  claim not c.plus(d).is_below(a.plus(b))
}

pub proof fn same_order(a: Ratio, b: Ratio, c: Ratio, d: Ratio) {
  require a.same_as(c), b.same_as(d)
  claim a.is_below(b) == c.is_below(d)
}

pub proof fn regrouped(a: Ratio, b: Ratio, c: Ratio, d: Ratio, factor: Int) {
  claim a.plus(b).plus(c.plus(d).times(factor))
    == a.plus(c.times(factor)).plus(b.plus(d.times(factor)))
}
