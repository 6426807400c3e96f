// The kinds of night on which a route runs, and how their figures make those for all nights.
part proofs/calendar

import big { Nat }
import ./fraction { Fraction }
import ./grid { value_at }
import ./meaning { Figure, Question, risk_question }
import ./names { plain_name }
import ./ratio { Ratio }
import ./route { Route }
import ./tally { Tally }

// `odds` is against the other kinds, and `route` has this kind's queues and chances of getting off.
pub data Kind { name: Text?, odds: Nat, route: Route } where not odds.is_zero()

// If a route names no kinds, all its nights are of one kind, which has no name.
pub data Calendar { kinds: List<Kind> }
  where kinds.size > 0 and kinds.all(kind => kind.route.is_laid_out_as(kinds[0].route)),
    kinds.size == 1 or kinds.all(kind => kind.name is not none)

pub fn Calendar.of_one_kind(take route: Route) -> Calendar {
  Calendar { kinds: [Kind { name: none, odds: fraction.nat(1), route }] }
}

pub fn Calendar.names_kinds(self) -> Bool { @kinds[0].name is not none }

// Returns none unless the route has a night line with this name.
pub fn Calendar.kind_named(self, name: Str) -> read Kind? {
  claim (result is not none) == @kinds.any(kind => kind.is_called(name))
  claim if result is some(kind) { kind.is_called(name) and @kinds.has(kind) }

  wanted = plain_name(name)
  @kinds.first_where(kind => kind.name is some(own) and plain_name(own) == wanted)
}

spec fn Kind.is_called(self, name: Str) -> Bool {
  @name is some(own) and plain_name(own) == plain_name(name)
}

// The chance that a night is of this kind.
pub fn Calendar.share(self, kind: Size) -> Fraction {
  claim result.value() == Ratio { above: @kinds[kind].odds.value(), below: kind_odds_total(@kinds) }

  var total = Nat.zero()
  for other in @kinds { total = total.add(other.odds) }
  Fraction { numerator: @kinds[kind].odds, denominator: total }
}

// The buses and the stops' names are the same on every kind of night.
pub fn Calendar.layout(self) -> read Route { @kinds[0].route }

// Weights each kind's figure by that kind's share of all nights.
pub spec fn Calendar.weighted(self, figures: [Ratio]) -> Ratio {
  opaque
  by_odds(@kinds, figures).over(kind_odds_total(@kinds))
}

// This proves, for rule 7 of NOTES.md, that a route without night lines has its one kind's figures.
// It's a promise to the user and not a step in another proof, so keep it though nothing calls it.
pub proof fn Calendar.one_kind_changes_nothing(self, figure: Ratio) {
  require @kinds.size == 1
  claim @weighted([figure]).same_as(figure)
}

spec fn by_odds(kinds: [Kind], figures: [Ratio]) -> Ratio {
  last = kinds.size - 1
  figure = figures.get(last) else return Ratio.zero()
  by_odds(kinds[..last], figures).plus(figure.times(kinds[last].odds.value()))
}

pub spec fn kind_odds_total(kinds: [Kind]) -> Int {
  claim result >= kinds.size

  kinds.sum(kind => kind.odds.value())
}

// What a figure comes to over all nights, at one stop or at all of them added up.
pub spec fn Calendar.answer(self, relief_start: Size?, figure: Figure, stop: Size?) -> Ratio {
  @weighted(@answers(relief_start, figure, stop))
}

pub spec fn Calendar.answers(self, relief_start: Size?, figure: Figure, stop: Size?) -> [Ratio] {
  @kinds.map(kind => Question { route: kind.route, relief_start, figure, stop }.answer())
}

pub spec fn Calendar.stranded(self, relief_start: Size?) -> Ratio {
  @answer(relief_start, :left, none)
}

// The chance, over all nights, that someone is left anywhere.
pub spec fn Calendar.risk(self, relief_start: Size?) -> Ratio { @weighted(@risks(relief_start)) }

pub spec fn Calendar.risks(self, relief_start: Size?) -> [Ratio] {
  @kinds.map(kind => risk_question(kind.route, relief_start).answer())
}

// Given a risk or an average for each kind, returns the one for all nights.
pub fn Calendar.mix(self, figures: [Fraction]) -> Fraction {
  require figures.size == @kinds.size

  spec values = figures.map(figure => figure.value())
  claim result.value().same_as(@weighted(values))

  repeats = @repeats(figures.map(figure => figure.denominator))
  prove @are_repeats(repeats, bottoms(values))
  var count = Nat.zero(), nights = Nat.zero()
  for at, figure in figures {
    invariant count.value() == repeated(tops(values), repeats, at)
    invariant nights.value() == repeated(bottoms(values), repeats, at)

    count = count.add(figure.numerator.mul(repeats[at]))
    nights = nights.add(figure.denominator.mul(repeats[at]))
  }

  mixed = Fraction { numerator: count, denominator: nights }
  proof @pools(values, repeats, mixed.value())
  mixed
}

// The same, for all the figures of one stop.
pub fn Calendar.mix_tallies(self, tallies: [Tally]) -> Tally {
  require tallies.size == @kinds.size
  claim every figure: Figure {
    result.average(figure).same_as(@weighted(averages(tallies, figure)))
  }

  spec nights = tallies.map(tally => tally.nights.value())
  repeats = @repeats(tallies.map(tally => tally.nights))
  prove @are_repeats(repeats, nights)
  var mixed = Tally.empty()
  for at, tally in tallies {
    invariant mixed.nights.value() == repeated(nights, repeats, at)
    invariant at == 0 or mixed.nights.value() > 0
    invariant every figure: Figure {
      mixed.count_value(figure) == repeated(tops(averages(tallies, figure)), repeats, at)
    }

    mixed.add(tally, repeats[at])
  }

  prove every figure: Figure {
    mixed.average(figure).same_as(@weighted(averages(tallies, figure)))
  } by {
    prove bottoms(averages(tallies, figure)) == nights
    @pools(averages(tallies, figure), repeats, mixed.average(figure))
  }

  mixed
}

pub spec fn averages(tallies: [Tally], figure: Figure) -> [Ratio] {
  tallies.map(tally => tally.average(figure))
}

// Each kind was counted over its own number of nights. This finds how many times to repeat those,
// so that the kinds come in proportion to their odds. It uses the least numbers that will do, since
// the product of all the kinds' nights would be very long.
fn Calendar.repeats(self, nights: [Nat]) -> List<Nat> {
  require nights.size == @kinds.size, nights.all(count => not count.is_zero())
  claim @are_repeats(result, nights.map(count => count.value()))

  fraction.in_whole_numbers(List.filled_by(nights.size, at => Fraction {
    numerator: @kinds[at].odds,
    denominator: nights[at],
  }))
}
