// Rational numbers for claims to use. Nothing here is built into the program.

// Two ratios can be the same number without being `==`, so compare them with `same_as`.
pub spec data Ratio { above: Int, below: Int } where below > 0

pub spec fn Ratio.zero() -> Ratio { Ratio { above: 0, below: 1 } }

pub spec fn Ratio.same_as(self, other: Ratio) -> Bool {
  @above * other.below == other.above * @below
}

pub spec fn Ratio.is_below(self, other: Ratio) -> Bool {
  @above * other.below < other.above * @below
}

pub spec fn Ratio.plus(self, other: Ratio) -> Ratio {
  Ratio { above: @above * other.below + other.above * @below, below: @below * other.below }
}

pub spec fn total(ratios: [Ratio]) -> Ratio {
  last = ratios.last() else return Ratio.zero()
  total(ratios[..ratios.size - 1]).plus(last)
}

pub proof fn same_through(a: Ratio, b: Ratio, c: Ratio) {
  require a.same_as(b), b.same_as(c)
  claim a.same_as(c)
}

pub proof fn same_sums(a: Ratio, b: Ratio, c: Ratio, d: Ratio) {
  require a.same_as(c), b.same_as(d)
  claim a.plus(b).same_as(c.plus(d))
}
