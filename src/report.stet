// Writes the forecast for a supervisor to read.
import printf
import unicode
import ./forecast
import ./fraction { Fraction, nat }
import ./route { Route }
import ./tally { Tally }

pub type Precision = rounded | exact

pub fn write(route: Route, precision: Precision) -> Text {
  alone = forecast.follow(route, none)
  paragraphs: List<Text> = [
    "The night bus alone, with room for {route.capacity.main}\n",
    stops_table(route, alone, precision),
    "Risk is the chance that someone is left. The rest are people on an average night.\n",
    worst_stop(route, alone, precision),
  ]

  paragraphs.join("\n")
}

fn stops_table(route: Route, tallies: [Tally], precision: Precision) -> Text {
  var rows: List<List<Text>> = [["#", "Stop", "Risk", "Waiting", "Boarded", "Left", "On the bus"]]
  for at, tally in tallies {
    var row: List<Text> = ["{at + 1}", route.stops[at].name, precision.chance(tally.risk())]
    for count in [tally.waiting, tally.boarded, tally.left, tally.main_load] {
      row.push(precision.people(tally.per_night(count)))
    }

    rows.push(row)
  }

  totals = [
    fraction.sum(tallies.map(tally => tally.per_night(tally.waiting))),
    fraction.sum(tallies.map(tally => tally.per_night(tally.boarded))),
    forecast.stranded(tallies),
  ]
  label: List<Text> = ["", "Whole route", ""]
  rows.push(label + totals.map(total => precision.people(total)))
  aligned(rows)
}

// Of stops that tie, it names the first.
fn worst_stop(route: Route, tallies: [Tally], precision: Precision) -> Text {
  var worst: Size = 0
  for at, tally in tallies {
    if tally.risk().compare(tallies[worst].risk()) > 0 { worst = at }
  }

  risk = tallies[worst].risk()
  if risk.is_zero() {
    return "Nobody is ever left behind, so no relief bus is needed.\n"
  }

  "The risk is highest at {stop_label(route, worst)}: {precision.chance(risk)}.\n"
}

// It has the stop's number, since a route may call at the same place twice.
fn stop_label(route: Route, at: Size) -> Text {
  "stop {at + 1}, {printf.replace_control_chars(route.stops[at].name)}"
}

// The second column has the stops' names, and the others have numbers.
fn aligned(rows: [List<Text>]) -> Text {
  alignments = List.filled_by(rows[0].size, at => if at == 1 { unicode.Align.left } else { :right })
  unicode.format_table(rows, alignments)
}

// A bare 0 always means nobody, ever.
fn Precision.people(self, average: Fraction) -> Text {
  if self is :exact or average.is_zero() { return average.exact() }
  rounded = average.to_fixed(3)
  if rounded == "0.000" { "<0.001" } else { rounded }
}

// Rounding never turns a chance into an impossibility or a certainty.
fn Precision.chance(self, chance: Fraction) -> Text {
  if self is :exact { return chance.exact() }
  if chance.is_zero() { return "0%" }
  if chance.numerator == chance.denominator { return "100%" }

  percent = chance.times(nat(100)).to_fixed(2)
  match percent {
    "0.00" => "<0.01%"
    "100.00" => ">99.99%"
    else => "{percent}%"
  }
}
