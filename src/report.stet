// Writes the forecast for a supervisor to read.
import unicode
import ./all_nights { is_true_overall }
import ./calendar { Calendar }
import ./findings { Findings, needs_relief_bus }
import ./forecast { Forecast, Totals }
import ./fraction { Fraction, is_written_exactly, is_written_rounded, nat }
import ./names { printable }
import ./ratio { Ratio }
import ./relief { Plan }
import ./route { Route }
import ./tally { Tally }

pub type Precision = rounded | exact

// If the calendar has been narrowed to one kind, `only_night` is its name, for a heading.
pub fn write(calendar: Calendar, precision: Precision, only_night: Text? = none) -> Text {
  spec truly_stranded = calendar.stranded(none)

  // The report never says that all is well, or goes without a relief bus, if anyone can be left.
  claim (worst_stop called) == (truly_stranded.above != 0)
  claim (relief_paragraphs called) == needs_relief_bus(calendar)

  // The riskiest stop, and the figure that the relief bus cuts, are those of the night bus alone.
  claim before worst_stop(_, shown, _) { is_true_overall(shown, calendar, none) }
  claim before relief_paragraphs(_, _, stranded, _) { stranded.value().same_as(truly_stranded) }

  // The kinds' figures are those with no relief bus, and with one from the chosen start.
  claim (kinds_table called) == calendar.names_kinds()
  claim before kinds_table(_, shown, _) { shown.are_true(calendar) }

  route = calendar.layout()
  findings = Findings.of(calendar)
  Findings { alone, stranded_alone, placed } = findings
  var paragraphs: List<Text> = [
    "The night bus alone, with room for {route.capacity.main}\n",
    stops_table(route, alone.overall, precision),
    "Risk is the chance that someone is left. The rest are people on an average night.\n",
  ]

  if only_night is some(name) { paragraphs.insert(0, "Night: {printable(name)}\n") }

  if stranded_alone.is_zero() {
    paragraphs.push("Nobody is ever left behind, so no relief bus is needed.\n")
  } else {
    paragraphs.push(worst_stop(route, alone.overall, precision))
    if placed is some(plan) {
      paragraphs.append(relief_paragraphs(route, plan, stranded_alone, precision))
    } else {
      paragraphs.push("No relief bus was tried, since its capacity is 0.\n")
    }
  }

  if calendar.names_kinds() {
    paragraphs.push("Each kind of night\n")
    paragraphs.push(kinds_table(calendar, findings, precision))
  }

  paragraphs.join("\n")
}

fn relief_paragraphs(
  route: Route,
  plan: Plan,
  stranded_alone: Fraction,
  precision: Precision,
) -> List<Text> {
  start = stop_label(route, plan.start)
  (before, after) = (precision.people(stranded_alone), precision.people(plan.fewest()))
  [
    "Each start for a relief bus with room for {route.capacity.relief}\n",
    starts_table(route, plan, stranded_alone, precision),
    "Both buses, with the relief bus from {start}\n",
    stops_table(route, plan.forecasts.overall, precision, has_relief: true),
    """
      The relief bus should join at {start}.
      That cuts the average number stranded from {before} to {after}.

      """,
  ]
}

fn starts_table(route: Route, plan: Plan, stranded_alone: Fraction, precision: Precision) -> Text {
  var rows: List<List<Text>> = [["#", "Joins at", "Stranded", "Above the best"]]
  for at, stranded in plan.stranded {
    var row: List<Text> = ["{at + 1}", route.stops[at].name]
    row.append(start_cells(stranded, plan, precision))
    if at == plan.start { row.push("<- here") }
    rows.push(row)
  }

  label: List<Text> = ["", "No relief bus"]
  rows.push(label + start_cells(stranded_alone, plan, precision))
  aligned(rows)
}

// The excess tells apart two starts whose averages round to the same figure.
fn start_cells(stranded: Fraction, plan: Plan, precision: Precision) -> List<Text> {
  excess = stranded.checked_sub(plan.fewest()) else panic("nothing strands fewer than the best")
  [precision.people(stranded), precision.people(excess)]
}

fn stops_table(
  route: Route,
  shown: Forecast,
  precision: Precision,
  has_relief: Bool = false,
) -> Text {
  var rows: List<List<Text>> = [["#", "Stop", "Risk", "Waiting", "Boarded", "Left", "On the bus"]]
  if has_relief { rows[0].push("On relief") }
  for at, tally in shown.tallies {
    var row: List<Text> = ["{at + 1}", route.stops[at].name, precision.chance(tally.risk())]
    for count in [tally.waiting, tally.boarded, tally.left, tally.main_load] {
      row.push(precision.people(tally.per_night(count)))
    }

    if has_relief {
      row.push(precision.people(tally.per_night(tally.relief_load)))
    }

    rows.push(row)
  }

  totals = Totals.of(shown.tallies)
  label: List<Text> = ["", "Whole route", precision.chance(shown.risk)]
  rows.push(
    label + [totals.waiting, totals.boarded, totals.left].map(total => precision.people(total))
  )
  aligned(rows)
}

fn kinds_table(calendar: Calendar, findings: Findings, precision: Precision) -> Text {
  Findings { alone, placed, .. } = findings
  var rows: List<List<Text>> = [["#", "Night", "Share", "Risk", "Stranded"]]
  if placed is not none {
    rows[0].append(["Risk with relief", "Stranded with relief", "Own start"])
  }

  for at, kind in calendar.kinds {
    name = kind.name else panic("only a route that names its kinds has a table of them")
    var row: List<Text> = ["{at + 1}", name, precision.chance(calendar.share(at))]
    row.append(kind_cells(alone.kinds[at], precision))
    if placed is some(plan) {
      row.append(kind_cells(plan.forecasts.kinds[at], precision))
      row.push(if alone.kinds[at].leaves_nobody() { "none" } else { "{plan.own_starts[at] + 1}" })
    }

    rows.push(row)
  }

  aligned(rows)
}

fn kind_cells(shown: Forecast, precision: Precision) -> List<Text> {
  [precision.chance(shown.risk), precision.people(forecast.stranded(shown.tallies))]
}

fn worst_stop(route: Route, shown: Forecast, precision: Precision) -> Text {
  worst = riskiest(shown.tallies)
  risk = shown.tallies[worst].risk()
  "The risk is highest at {stop_label(route, worst)}: {precision.chance(risk)}.\n"
}

// Of stops that tie, it picks the first.
fn riskiest(tallies: [Tally]) -> Size {
  require tallies.size > 0

  spec risks = tallies.map(tally => tally.average(:someone_left))
  claim is_first_of_highest(risks, result)

  var highest: Size = 0
  for at in 1..tallies.size {
    invariant is_first_of_highest(risks[..at], highest)

    if tallies[at].risk().compare(tallies[highest].risk()) > 0 { highest = at }
  }

  highest
}

spec fn is_first_of_highest(risks: [Ratio], at: Int) -> Bool {
  0 <= at < risks.size
    and (every other in risks { not risks[at].is_below(other) })
    and every earlier in risks[..at] { earlier.is_below(risks[at]) }
}

// It has the stop's number, since a route may call at the same place twice.
fn stop_label(route: Route, at: Size) -> Text { "stop {at + 1}, {printable(route.stops[at].name)}" }

// The second column has names, and the others have numbers.
fn aligned(rows: [List<Text>]) -> Text {
  alignments = List.filled_by(rows[0].size, at => if at == 1 { unicode.Align.left } else { :right })
  unicode.format_table(rows, alignments)
}

// A bare 0 always means nobody, ever.
fn Precision.people(self, average: Fraction) -> Text {
  claim if result == "0" { average.is_zero() }
  claim result != "0.000"
  claim if self is :exact or average.is_zero() { is_written_exactly(average.value(), result) }
  claim if self is :rounded and not average.is_zero() {
    is_written_rounded(average.value(), 3, if result == "<0.001" { "0.000" } else { result })
  }

  if self is :exact or average.is_zero() { return average.exact() }
  rounded = average.to_fixed(3)
  if rounded == "0.000" { "<0.001" } else { rounded }
}

// Rounding never turns a chance into an impossibility or a certainty.
fn Precision.chance(self, chance: Fraction) -> Text {
  spec number = chance.value()
  claim if self is :exact { is_written_exactly(number, result) }

  claim if self is :rounded {
    (result == "0%") == chance.is_zero()
      and (result == "100%") == (number.above == number.below)
      and result != "0.00%"
      and result != "100.00%"
  }

  claim if self is :rounded and 0 < number.above < number.below {
    digits = if result == "<0.01%" {
      "0.00"
    } else if result == ">99.99%" {
      "100.00"
    } else {
      result.trim_suffix("%")
    }

    result.ends_with("%") and is_written_rounded(number.times(100), 2, digits)
  }

  proof chance.numerator.equals_by_value(chance.denominator)
  if self is :exact { return chance.exact() }
  if chance.is_zero() { return "0%" }
  if chance.numerator == chance.denominator { return "100%" }

  percent = chance.times(nat(100)).to_fixed(2)
  match percent {
    "0.00" => "<0.01%"
    "100.00" => ">99.99%"
    else => "{percent}%"
  }
}
