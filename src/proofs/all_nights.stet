// Why mixing the kinds' true forecasts, a stop at a time, gives the true one for all nights.
part of all_nights

spec fn at_stop(kinds: [Forecast], at: Int, figure: Figure) -> [Ratio] {
  kinds.map(kind => kind.tallies.get(at)?.average(figure) else Ratio.zero())
}

spec fn up_to(kinds: [Forecast], stops: Int, figure: Figure) -> [Ratio] {
  kinds.map(kind => forecast.total(kind.tallies.first_items(max(stops, 0)), figure))
}

spec fn is_mix(mixed: Tally, calendar: Calendar, kinds: [Forecast], at: Int) -> Bool {
  every figure: Figure {
    mixed.average(figure).same_as(calendar.weighted(at_stop(kinds, at, figure)))
  }
}

spec fn are_mixes(tallies: [Tally], calendar: Calendar, kinds: [Forecast]) -> Bool {
  tallies.size == calendar.layout().stops.size
    and kinds.size == calendar.kinds.size
    and (every kind in kinds { kind.tallies.size == tallies.size })
    and every at, tally in tallies { is_mix(tally, calendar, kinds, at) }
}

// It makes no difference whether the stops are added up before the kinds are mixed, or after.
proof fn totals_mix(
  tallies: [Tally],
  calendar: Calendar,
  kinds: [Forecast],
  stops: Int,
  figure: Figure,
) {
  require are_mixes(tallies, calendar, kinds), 0 <= stops <= tallies.size
  decreases stops
  claim forecast.total(tallies[..stops], figure)
    .same_as(calendar.weighted(up_to(kinds, stops, figure)))

  if stops == 0 {
    calendar.weighting_keeps_zero(up_to(kinds, 0, figure))
    return
  }

  last = stops - 1
  totals_mix(tallies, calendar, kinds, last, figure)
  (sums, earlier, here) =
    (up_to(kinds, stops, figure), up_to(kinds, last, figure), at_stop(kinds, last, figure))
  prove every at, sum in sums { sum == earlier[at].plus(here[at]) } by {
    forecast.total_with_last(kinds[at].tallies[..stops], figure)
  }

  calendar.weighting_adds_up(sums, earlier, here)
  ratio.same_sums(
    forecast.total(tallies[..last], figure),
    tallies[last].average(figure),
    calendar.weighted(earlier),
    calendar.weighted(here),
  )
  ratio.same_through(
    forecast.total(tallies[..stops], figure),
    calendar.weighted(earlier).plus(calendar.weighted(here)),
    calendar.weighted(sums),
  )
}

proof fn mix_is_true(
  overall: Forecast,
  calendar: Calendar,
  kinds: [Forecast],
  relief_start: Size?,
) {
  spec tallies = overall.tallies
  spec risks = kinds.map(kind => kind.risk.value())

  require are_true_kinds(kinds, calendar, relief_start), are_mixes(tallies, calendar, kinds)
  require overall.risk.value().same_as(calendar.weighted(risks))

  claim is_true_overall(overall, calendar, relief_start)

  calendar.weighting_keeps_value(overall.risk.value(), risks, calendar.risks(relief_start))
  prove every figure: Figure {
    forecast.total(tallies, figure).same_as(calendar.answer(relief_start, figure, none))
  } by {
    totals_mix(tallies, calendar, kinds, tallies.size, figure)
    (totals, answers) =
      (up_to(kinds, tallies.size, figure), calendar.answers(relief_start, figure, none))
    prove every at, total in totals { total.same_as(answers[at]) } by {
      prove kinds[at].is_true(calendar.kinds[at].route, relief_start)
      prove total == forecast.total(kinds[at].tallies, figure)
    }

    calendar.weighting_keeps_value(forecast.total(tallies, figure), totals, answers)
  }

  prove every figure: Figure {
    every at, tally in tallies {
      tally.average(figure).same_as(calendar.answer(relief_start, figure, at))
    }
  } by {
    (here, answers) = (at_stop(kinds, at, figure), calendar.answers(relief_start, figure, at))
    prove every kind, average in here { average.same_as(answers[kind]) } by {
      prove kinds[kind].is_true(calendar.kinds[kind].route, relief_start)
    }

    calendar.weighting_keeps_value(tally.average(figure), here, answers)
  }
}
