// Writes the stops as a comma-separated table, for a spreadsheet to read.
import ./all_nights { Forecast }
import ./calendar { Calendar }
import ./findings { Findings }
import ./forecast { Totals }
import ./fraction { Fraction }
import ./report

type Line = [Text; 8]

const heading: Line = [
  "Stop", "Name", "Risk", "Waiting", "Left", "Risk with relief", "Left with relief", "Relief joins",
]

pub fn write(calendar: Calendar) -> Text {
  lines(calendar).map(line => "{line.map(field => quoted(field)).join(",")}\n").join("")
}

// The csv library's writers would also quote or mark some names that have to stay as they are.
fn quoted(field: Str) -> Text {
  if field.has(',') or field.has('"') { "\"{field.replace(`"`, `""`)}\"" } else { field }
}

fn lines(calendar: Calendar) -> List<Line> {
  findings = Findings.of(calendar)
  var found: List<Line> = [heading]
  for at, stop in calendar.layout().stops { found.push(stop_line(findings, at, stop.name)) }
  found.push(whole_route_line(findings))
  found
}

fn stop_line(findings: Findings, at: Size, name: Text) -> Line {
  alone = findings.alone.overall.tallies[at]
  both = findings.placed?.forecasts.overall.tallies[at]
  [
    "{at + 1}",
    report.printable(name),
    chance(alone.risk()),
    people(alone.per_night(alone.waiting)),
    people(alone.per_night(alone.left)),
    both.map(tally => chance(tally.risk())) else "",
    both.map(tally => people(tally.per_night(tally.left))) else "",
    if findings.placed?.start == at { "here" } else { "" },
  ]
}

fn whole_route_line(findings: Findings) -> Line {
  alone = findings.alone.overall
  [
    "",
    "Whole route",
    chance(alone.risk),
    people(Totals.of(alone.tallies).waiting),
    people(findings.stranded_alone),
    findings.placed.map(plan => chance(plan.forecasts.overall.risk)) else "",
    findings.placed.map(plan => people(plan.fewest())) else "",
    "",
  ]
}

fn people(average: Fraction) -> Text { average.to_fixed(4) }

// A risk that's real is never shown as zero. A spreadsheet would take "<0.0001" for text.
fn chance(risk: Fraction) -> Text {
  rounded = risk.to_fixed(4)
  if rounded == "0.0000" and not risk.is_zero() { "0.0001" } else { rounded }
}
