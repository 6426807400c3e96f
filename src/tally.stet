// What happens at one stop, added up over a number of equally likely nights. Dividing by that
// number gives the stop's risk and its averages.
import big { Nat }
import ./boarding { Boarding, Load }
import ./fraction { Fraction, nat }
import ./meaning { Figure }
import ./ratio { Ratio }

pub type Tally {
  pub readonly nights: Nat = Nat.zero(),
  pub readonly bad_nights: Nat = Nat.zero(),  // those on which someone is left
  pub readonly waiting: Nat = Nat.zero(),
  pub readonly boarded: Nat = Nat.zero(),
  pub readonly left: Nat = Nat.zero(),
  pub readonly main_load: Nat = Nat.zero(),
  pub readonly relief_load: Nat = Nat.zero(),
}
  // Expected boardings plus expected people left equal expected people waiting.
  claim @boarded.value() + @left.value() == @waiting.value()
  // A risk is at most 1, and it's 0 just when nobody is ever left.
  claim @bad_nights.value() <= @nights.value()
  claim (@bad_nights.value() == 0) == (@left.value() == 0)

// The number that `count` stands for. Like a Nat's or a Fraction's `value`, it's only for claims.
pub spec fn Tally.count_value(self, figure: Figure) -> Int {
  match figure {
    :someone_left => @bad_nights.value()
    :waiting => @waiting.value()
    :boarded => @boarded.value()
    :left => @left.value()
    :main_load => @main_load.value()
    :relief_load => @relief_load.value()
  }
}

// A tally of no nights has no average, and `forecast.follow` never returns one.
pub spec fn Tally.average(self, figure: Figure) -> Ratio {
  Ratio { above: @count_value(figure), below: max(@nights.value(), 1) }
}

pub spec fn Tally.is_within(self, capacity: Load) -> Bool {
  @main_load.value() <= capacity.main * @nights.value()
    and @relief_load.value() <= capacity.relief * @nights.value()
}

pub fn Tally.empty() -> Tally {
  claim result.nights.value() == 0 and result.waiting.value() == 0
  claim every figure: Figure { result.count_value(figure) == 0 }

  Tally {}
}

pub fn Tally.of_one_night(waiting: Size, boarding: Boarding) -> Tally {
  proved require boarding.boarded + boarding.left == waiting
  claim result.nights.value() == 1 and result.waiting.value() == waiting
  claim every figure: Figure {
    result.count_value(figure) == figure.of_night(waiting, boarding.outcome())
  }

  Tally {
    nights: nat(1),
    bad_nights: nat(if boarding.left > 0 { 1 } else { 0 }),
    waiting: nat(waiting),
    boarded: nat(boarding.boarded),
    left: nat(boarding.left),
    main_load: nat(boarding.load.main),
    relief_load: nat(boarding.load.relief),
  }
}

// Counts each of the other tally's nights this many times.
pub fn Tally.add(edit self, other: Tally, times: Nat) {
  claim @nights.value() == (old @nights).value() + other.nights.value() * times.value()
  claim @waiting.value() == (old @waiting).value() + other.waiting.value() * times.value()
  claim every figure: Figure {
    @count_value(figure)
      == (old self).count_value(figure) + other.count_value(figure) * times.value()
  }

  @nights = @nights.add(other.nights.mul(times))
  @bad_nights = @bad_nights.add(other.bad_nights.mul(times))
  @waiting = @waiting.add(other.waiting.mul(times))
  @boarded = @boarded.add(other.boarded.mul(times))
  @left = @left.add(other.left.mul(times))
  @main_load = @main_load.add(other.main_load.mul(times))
  @relief_load = @relief_load.add(other.relief_load.mul(times))
}

pub fn Tally.count(self, figure: Figure) -> read Nat {
  claim result.value() == @count_value(figure)

  match figure {
    :someone_left => @bad_nights
    :waiting => @waiting
    :boarded => @boarded
    :left => @left
    :main_load => @main_load
    :relief_load => @relief_load
  }
}

// Turns one of the tally's counts into a chance or an average.
pub fn Tally.per_night(self, count: Nat) -> Fraction {
  claim result.value() == Ratio { above: count.value(), below: @nights.value() }

  Fraction { numerator: count, denominator: @nights }
}

// The chance that at least one person is left.
pub fn Tally.risk(self) -> Fraction {
  claim result.value() == @average(:someone_left)

  @per_night(@bad_nights)
}
