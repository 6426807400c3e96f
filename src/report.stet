// Writes the forecast for a supervisor to read.
import printf
import unicode
import ./forecast { Totals }
import ./fraction { Fraction, nat }
import ./relief { Plan }
import ./route { Route }
import ./tally { Tally }

pub type Precision = rounded | exact

pub fn write(route: Route, precision: Precision) -> Text {
  alone = forecast.follow(route, none)
  var paragraphs: List<Text> = [
    "The night bus alone, with room for {route.capacity.main}\n",
    stops_table(route, alone, precision),
    "Risk is the chance that someone is left. The rest are people on an average night.\n",
  ]

  stranded_alone = forecast.stranded(alone)
  if stranded_alone.is_zero() {
    paragraphs.push("Nobody is ever left behind, so no relief bus is needed.\n")
  } else {
    paragraphs.push(worst_stop(route, alone, precision))
    paragraphs.append(relief_paragraphs(route, stranded_alone, precision))
  }

  paragraphs.join("\n")
}

fn relief_paragraphs(route: Route, stranded_alone: Fraction, precision: Precision) -> List<Text> {
  if route.capacity.relief == 0 {
    return ["No relief bus was tried, since its capacity is 0.\n"]
  }

  plan = relief.plan(route)
  start = stop_label(route, plan.start)
  (before, after) = (precision.people(stranded_alone), precision.people(plan.fewest()))
  [
    "Each start for a relief bus with room for {route.capacity.relief}\n",
    starts_table(route, plan, stranded_alone, precision),
    "Both buses, with the relief bus from {start}\n",
    stops_table(route, plan.tallies, precision, has_relief: true),
    """
      The relief bus should join at {start}.
      That cuts the average number stranded from {before} to {after}.

      """,
  ]
}

fn starts_table(route: Route, plan: Plan, stranded_alone: Fraction, precision: Precision) -> Text {
  var rows: List<List<Text>> = [["#", "Joins at", "Stranded", "Above the best"]]
  for at, stranded in plan.stranded {
    var row: List<Text> = ["{at + 1}", route.stops[at].name]
    row.append(start_cells(stranded, plan, precision))
    if at == plan.start { row.push("<- here") }
    rows.push(row)
  }

  label: List<Text> = ["", "No relief bus"]
  rows.push(label + start_cells(stranded_alone, plan, precision))
  aligned(rows)
}

// The excess tells apart two starts whose averages round to the same figure.
fn start_cells(stranded: Fraction, plan: Plan, precision: Precision) -> List<Text> {
  excess = stranded.checked_sub(plan.fewest()) else panic("nothing strands fewer than the best")
  [precision.people(stranded), precision.people(excess)]
}

fn stops_table(
  route: Route,
  tallies: [Tally],
  precision: Precision,
  has_relief: Bool = false,
) -> Text {
  var rows: List<List<Text>> = [["#", "Stop", "Risk", "Waiting", "Boarded", "Left", "On the bus"]]
  if has_relief { rows[0].push("On relief") }
  for at, tally in tallies {
    var row: List<Text> = ["{at + 1}", route.stops[at].name, precision.chance(tally.risk())]
    for count in [tally.waiting, tally.boarded, tally.left, tally.main_load] {
      row.push(precision.people(tally.per_night(count)))
    }

    if has_relief {
      row.push(precision.people(tally.per_night(tally.relief_load)))
    }

    rows.push(row)
  }

  totals = Totals.of(tallies)
  label: List<Text> = ["", "Whole route", ""]
  rows.push(
    label + [totals.waiting, totals.boarded, totals.left].map(total => precision.people(total))
  )
  aligned(rows)
}

// Of stops that tie, it names the first.
fn worst_stop(route: Route, tallies: [Tally], precision: Precision) -> Text {
  var worst: Size = 0
  for at, tally in tallies {
    if tally.risk().compare(tallies[worst].risk()) > 0 { worst = at }
  }

  risk = tallies[worst].risk()
  if risk.is_zero() {
    return "Nobody is ever left behind, so no relief bus is needed.\n"
  }

  "The risk is highest at {stop_label(route, worst)}: {precision.chance(risk)}.\n"
}

// It has the stop's number, since a route may call at the same place twice.
fn stop_label(route: Route, at: Size) -> Text {
  "stop {at + 1}, {printf.replace_control_chars(route.stops[at].name)}"
}

// The second column has the stops' names, and the others have numbers.
fn aligned(rows: [List<Text>]) -> Text {
  alignments = List.filled_by(rows[0].size, at => if at == 1 { unicode.Align.left } else { :right })
  unicode.format_table(rows, alignments)
}

// A bare 0 always means nobody, ever.
fn Precision.people(self, average: Fraction) -> Text {
  if self is :exact or average.is_zero() { return average.exact() }
  rounded = average.to_fixed(3)
  if rounded == "0.000" { "<0.001" } else { rounded }
}

// Rounding never turns a chance into an impossibility or a certainty.
fn Precision.chance(self, chance: Fraction) -> Text {
  if self is :exact { return chance.exact() }
  if chance.is_zero() { return "0%" }
  if chance.numerator == chance.denominator { return "100%" }

  percent = chance.times(nat(100)).to_fixed(2)
  match percent {
    "0.00" => "<0.01%"
    "100.00" => ">99.99%"
    else => "{percent}%"
  }
}
