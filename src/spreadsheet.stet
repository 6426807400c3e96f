// Writes the stops as a comma-separated table, for a spreadsheet to read.
import ./calendar { Calendar }
import ./findings { Findings }
import ./forecast { Totals }
import ./fraction { Fraction, is_written_rounded, nat }
import ./names { printable }
import ./ratio { Ratio }

type Line = [Text; 8]

const heading: Line = [
  "Stop", "Name", "Risk", "Waiting", "Left", "Risk with relief", "Left with relief", "Relief joins",
]

pub fn write(calendar: Calendar) -> Text {
  lines(calendar, Findings.of(calendar))
    .map(line => "{line.map(field => quoted(field)).join(",")}\n")
    .join("")
}

// The csv library's writers would also quote or mark some names that have to stay as they are.
fn quoted(field: Str) -> Text {
  if field.has(',') or field.has('"') { "\"{field.replace(`"`, `""`)}\"" } else { field }
}

fn lines(calendar: Calendar, findings: Findings) -> List<Line> {
  proved require findings.are_true(calendar)

  spec stops = calendar.layout().stops.size
  spec start = findings.start()
  claim result.size == stops + 2 and result[0] == heading
  claim every at in 0..stops { is_true_line(result[at + 1], calendar, start, at) }
  claim is_true_line(result[stops + 1], calendar, start, none)

  var found: List<Line> = [heading]
  for at in 0..calendar.layout().stops.size { found.push(stop_line(calendar, findings, at)) }
  found.push(whole_route_line(calendar, findings))
  found
}

// Each figure is the true one over all nights, at this stop or else for the whole route.
spec fn is_true_line(line: Line, calendar: Calendar, start: Size?, stop: Size?) -> Bool {
  is_written_risk(true_risk(calendar, none, stop), line[2])
    and is_written(calendar.answer(none, :waiting, stop), line[3])
    and is_written(calendar.answer(none, :left, stop), line[4])
    and if start is none {
      line[5] == "" and line[6] == "" and line[7] == ""
    } else {
      is_written_risk(true_risk(calendar, start, stop), line[5])
        and is_written(calendar.answer(start, :left, stop), line[6])
        and line[7] == if stop == start { "here" } else { "" }
    }
}

spec fn true_risk(calendar: Calendar, start: Size?, stop: Size?) -> Ratio {
  if stop is none { calendar.risk(start) } else { calendar.answer(start, :someone_left, stop) }
}

spec fn is_written(number: Ratio, text: [u8]) -> Bool {
  opaque
  is_written_rounded(number, 4, text)
}

spec fn is_written_risk(risk: Ratio, text: [u8]) -> Bool {
  least = Ratio { above: 1, below: 10_000 }
  is_written(if risk.above > 0 and risk.is_below(least) { least } else { risk }, text)
}

fn stop_line(calendar: Calendar, findings: Findings, at: Size) -> Line {
  proved require findings.are_true(calendar)
  claim is_true_line(result, calendar, findings.start(), at)

  alone = findings.alone.overall.tallies[at]
  both = findings.placed?.forecasts.overall.tallies[at]
  prove alone.average(:waiting).same_as(calendar.answer(none, :waiting, at))
  prove alone.average(:left).same_as(calendar.answer(none, :left, at))
  prove if both is some(tally) {
    tally.average(:left).same_as(calendar.answer(findings.start(), :left, at))
  }

  [
    "{at + 1}",
    printable(calendar.layout().stops[at].name),
    chance(alone.risk()),
    four_places(alone.per_night(alone.waiting)),
    four_places(alone.per_night(alone.left)),
    both.map(tally => chance(tally.risk())) else "",
    both.map(tally => four_places(tally.per_night(tally.left))) else "",
    if findings.start() == at { "here" } else { "" },
  ]
}

fn whole_route_line(calendar: Calendar, findings: Findings) -> Line {
  proved require findings.are_true(calendar)
  claim is_true_line(result, calendar, findings.start(), none)

  alone = findings.alone.overall
  waiting = Totals.of(alone.tallies).waiting
  proof ratio.same_through(
    waiting.value(),
    forecast.total(alone.tallies, :waiting),
    calendar.answer(none, :waiting, none),
  )
  [
    "",
    "Whole route",
    chance(alone.risk),
    four_places(waiting),
    four_places(findings.stranded_alone),
    findings.placed.map(plan => chance(plan.forecasts.overall.risk)) else "",
    findings.placed.map(plan => four_places(plan.fewest())) else "",
    "",
  ]
}

fn four_places(figure: Fraction) -> Text {
  claim every number: Ratio {
    if figure.value().same_as(number) { is_written(number, result) }
  }

  claim if figure.value().times(10_000).above >= figure.value().below { result != "0.0000" }

  figure.to_fixed(4)
}

// A risk that's real is never shown as zero. A spreadsheet would take "<0.0001" for text.
fn chance(risk: Fraction) -> Text {
  claim every number: Ratio {
    if risk.value().same_as(number) { is_written_risk(number, result) }
  }

  claim if not risk.is_zero() { result != "0.0000" }

  least = Fraction { numerator: nat(1), denominator: nat(10_000) }
  if not risk.is_zero() and risk.compare(least) < 0 {
    four_places(least)
  } else {
    four_places(risk)
  }
}
