// Why pooling the kinds' repeated nights weights each kind by its share, and what weighting keeps.
part of calendar

// Once they're repeated, each kind's nights stand to the first kind's as its odds do.
spec fn Calendar.are_repeats(self, repeats: [Nat], nights: [Int]) -> Bool {
  repeats.size == @kinds.size and nights.size == @kinds.size and every at, kind in @kinds {
    nights[at] > 0
      and repeats[at].value() > 0
      and nights[at] * repeats[at].value() * @kinds[0].odds.value()
        == nights[0] * repeats[0].value() * kind.odds.value()
  }
}

spec fn repeated(counts: [Int], repeats: [Nat], kinds: Int) -> Int {
  decreases kinds

  count = counts.get(kinds - 1) else return 0
  repeated(counts, repeats, kinds - 1) + count * value_at(repeats, kinds - 1)
}

spec fn tops(figures: [Ratio]) -> [Int] { figures.map(figure => figure.above) }

spec fn bottoms(figures: [Ratio]) -> [Int] { figures.map(figure => figure.below) }

proof fn Calendar.pools_first(self, figures: [Ratio], repeats: [Nat], kinds: Int) {
  require @are_repeats(repeats, bottoms(figures)), 0 <= kinds <= @kinds.size
  decreases kinds

  spec (first_odds, first_nights) = (@kinds[0].odds.value(), figures[0].below * repeats[0].value())
  claim repeated(bottoms(figures), repeats, kinds) * first_odds
    == first_nights * kind_odds_total(@kinds[..kinds])
  claim by_odds(@kinds[..kinds], figures).same_as(Ratio {
    above: repeated(tops(figures), repeats, kinds) * first_odds,
    below: first_nights,
  })

  if kinds == 0 { return }

  last = kinds - 1
  @pools_first(figures, repeats, last)
  prove figures[last].below * repeats[last].value() * first_odds
    == first_nights * @kinds[last].odds.value()
  prove @kinds[..kinds][..last] == @kinds[..last]
  prove kind_odds_total(@kinds[..kinds])
    == kind_odds_total(@kinds[..last]) + @kinds[last].odds.value()
  earlier = Ratio {
    above: repeated(tops(figures), repeats, last) * first_odds,
    below: first_nights,
  }

  added = Ratio {
    above: figures[last].above * repeats[last].value() * first_odds,
    below: first_nights,
  }

  ratio.same_sums(
    by_odds(@kinds[..last], figures),
    figures[last].times(@kinds[last].odds.value()),
    earlier,
    added,
  )
  ratio.same_through(by_odds(@kinds[..kinds], figures), earlier.plus(added), Ratio {
    above: repeated(tops(figures), repeats, kinds) * first_odds,
    below: first_nights,
  })
}

proof fn Calendar.pools(self, figures: [Ratio], repeats: [Nat], pooled: Ratio) {
  require @are_repeats(repeats, bottoms(figures))
  require pooled.above == repeated(tops(figures), repeats, @kinds.size)
  require pooled.below == repeated(bottoms(figures), repeats, @kinds.size)
  claim pooled.same_as(@weighted(figures))

  @pools_first(figures, repeats, @kinds.size)
  first_nights = figures[0].below * repeats[0].value()
  sum = Ratio { above: pooled.above * @kinds[0].odds.value(), below: first_nights }
  ratio.same_through(
    pooled,
    sum.over(kind_odds_total(@kinds)),
    by_odds(@kinds, figures).over(kind_odds_total(@kinds)),
  )
}

proof fn by_odds_keeps_order(kinds: [Kind], lower: [Ratio], higher: [Ratio]) {
  require lower.size == higher.size, kinds.size <= lower.size
  require every at, figure in lower { not higher[at].is_below(figure) }
  decreases kinds.size
  claim not by_odds(kinds, higher).is_below(by_odds(kinds, lower))

  kind = kinds.last() else return
  (last, odds) = (kinds.size - 1, kind.odds.value())
  by_odds_keeps_order(kinds[..last], lower, higher)
  ratio.ordered_sums(
    by_odds(kinds[..last], lower),
    lower[last].times(odds),
    by_odds(kinds[..last], higher),
    higher[last].times(odds),
  )
}

pub proof fn Calendar.weighting_keeps_order(self, lower: [Ratio], higher: [Ratio]) {
  require lower.size == @kinds.size, higher.size == @kinds.size
  require every at, figure in lower { not higher[at].is_below(figure) }
  claim not @weighted(higher).is_below(@weighted(lower))

  by_odds_keeps_order(@kinds, lower, higher)
}

pub proof fn Calendar.weighting_keeps_value(self, mixed: Ratio, figures: [Ratio], same: [Ratio]) {
  require figures.size == @kinds.size, same.size == @kinds.size, mixed.same_as(@weighted(figures))
  require every at, figure in figures { figure.same_as(same[at]) }
  claim mixed.same_as(@weighted(same))

  @weighting_keeps_order(figures, same)
  @weighting_keeps_order(same, figures)
}

proof fn by_odds_adds_up(kinds: [Kind], sums: [Ratio], firsts: [Ratio], seconds: [Ratio]) {
  require firsts.size == sums.size, seconds.size == sums.size, kinds.size <= sums.size
  require every at, sum in sums { sum == firsts[at].plus(seconds[at]) }
  decreases kinds.size
  claim by_odds(kinds, sums) == by_odds(kinds, firsts).plus(by_odds(kinds, seconds))

  kind = kinds.last() else return
  last = kinds.size - 1
  by_odds_adds_up(kinds[..last], sums, firsts, seconds)
  ratio.regrouped(
    by_odds(kinds[..last], firsts),
    by_odds(kinds[..last], seconds),
    firsts[last],
    seconds[last],
    kind.odds.value(),
  )
}

pub proof fn Calendar.weighting_adds_up(self, sums: [Ratio], firsts: [Ratio], seconds: [Ratio]) {
  require sums.size == @kinds.size, firsts.size == sums.size, seconds.size == sums.size
  require every at, sum in sums { sum == firsts[at].plus(seconds[at]) }
  claim @weighted(firsts).plus(@weighted(seconds)).same_as(@weighted(sums))

  by_odds_adds_up(@kinds, sums, firsts, seconds)
}

proof fn by_odds_is_zero(kinds: [Kind], figures: [Ratio]) {
  require kinds.size <= figures.size, every figure in figures { figure.above == 0 }
  claim by_odds(kinds, figures).above == 0
}

pub proof fn Calendar.weighting_keeps_zero(self, figures: [Ratio]) {
  require figures.size == @kinds.size, every figure in figures { figure.above == 0 }
  claim @weighted(figures).above == 0

  by_odds_is_zero(@kinds, figures)
}
