import ./model { Figures, SmallCalendar, SmallRoute }
import ./route_file

fn number(text: Str) -> Fraction {
  Fraction.parse(text) else panic("the test's numbers are valid")
}

fn rounded_report(text: Str) -> Text { write(route_file.parse(text), :rounded) }

test "only an impossibility is shown as 0%, and only a certainty as 100%" {
  chances = ["0", "1/1000000", "0.005%", "1/3", "999999/1000000", "1"]
  expect chances.map(chance => Precision.rounded.chance(number(chance)))
    == ["0%", "<0.01%", "0.01%", "33.33%", ">99.99%", "100%"]
}

test "an average is shown as 0 only if it's exactly that" {
  averages = ["0", "0.0004", "0.0005", "2/3", "12"]
  expect averages.map(average => Precision.rounded.people(number(average)))
    == ["0", "<0.001", "0.001", "0.667", "12.000"]
}

test "of two stops with the same risk, the first is named" {
  report =
    rounded_report("capacity 1\nstop A | off 100% | waiting 0 2\nstop B | off 100% | waiting 0 9")
  expect report.contains("The risk is highest at stop 1, A: 50.00%.\n")
}

test "a stop's name can't send commands to the terminal" {
  expect not rounded_report("capacity 2\nstop A\u{1B}[2J | off 0 | waiting 4").contains("\u{1B}")
}

test "a Hebrew name with a direction mark isn't garbled in the advice" {
  expect rounded_report("capacity 2\nstop רציף\u{200F} 2 | off 0 | waiting 4")
    .contains("The relief bus should join at stop 1, רציף 2.\n")
}

test "whatever a name holds, it's printed safely, and the same way everywhere" {
  var calendar = route_file.parse("capacity 2\nstop A | off 0 | waiting 4")
  for code in 0..=0xFFFF {
    char = Char.of(u32(code)) else continue
    if not char.is_unsafe_to_print() and not unicode.is_default_ignorable(char) { continue }

    calendar.kinds[0].route.stops[0].name = "[A{char}B]"
    names = write(calendar, :rounded).split('[').list()[1..].map(rest => "{rest.cut(']').0}")
    expect names == List.filled(6, names[0])  // Three tables and three sentences name it.
    expect not names[0].char_list().any(shown => shown.is_unsafe_to_print())
  }
}

test "a kind's name is made safe to print in the same way, in the table and in a heading" {
  calendar = route_file.parse("capacity 2\nnight A\u{1B}[2J\u{200F}\nstop S | off 0 | waiting 4")
  expect write(calendar, :rounded).contains("\n1  A\u{FFFD}[2J  ")
  kind = calendar.kinds[0]
  expect write(Calendar.of_one_kind(kind.route), :rounded, kind.name)
    .starts_with("Night: A\u{FFFD}[2J\n\n")
}

test "no relief bus is placed if nobody is ever left" {
  expect rounded_report("capacity 4\nstop A | off 0 | waiting 4")
    .ends_with("\nNobody is ever left behind, so no relief bus is needed.\n")
}

test "no relief bus is placed if it has no room" {
  buses = each("capacity 1", "capacity 4\nrelief 0")
  expect rounded_report("{buses}\nstop A | off 0 | waiting 5")
    .ends_with("\nNo relief bus was tried, since its capacity is 0.\n")
}

// The words of each table's rows, without its heading.
fn printed_tables(report: Str) -> List<List<Text>> {
  tables = report.split_text("\n\n").filter(paragraph => paragraph.starts_with("#"))
  tables.map(printed => printed.lines()[1..].map(line => line.words().list().join(" ")))
}

fn modeled_stops(stops: [Figures], columns: Size) -> List<Text> {
  var rows = List<Text>()
  for at, stop in stops {
    rows.push("{at + 1} S{at + 1} {stop.exact()[..columns].join(" ")}")
  }

  model.WholeRoute { risk, waiting, boarded, left } = model.whole_route(stops)
  rows.push("Whole route {risk.exact()} {waiting.exact()} {boarded.exact()} {left.exact()}")
  rows
}

fn modeled_starts(stranded: [model.Ratio], best: Size, alone: model.Ratio) -> List<Text> {
  var rows = List<Text>()
  for at, people in stranded {
    mark = if at == best { " <- here" } else { "" }
    rows.push("{at + 1} S{at + 1} {people.exact()} {people.minus(stranded[best]).exact()}{mark}")
  }

  rows.push("No relief bus {alone.exact()} {alone.minus(stranded[best]).exact()}")
  rows
}

// The table of kinds, or no table if the route names none.
fn modeled_kinds(small: SmallCalendar, relief_start: Size?) -> List<List<Text>> {
  if small.kinds.is_empty() { return [] }

  var rows = List<Text>()
  for at, (share, route) in small.each_kind() {
    var row = "{at + 1} K{at + 1} {share.exact()} {modeled_kind(route.play(none))}"
    if relief_start is not none {
      row.add(" {modeled_kind(route.play(relief_start))} {modeled_own_start(route)}")
    }

    rows.push(row)
  }

  [rows]
}

fn modeled_kind(stops: [Figures]) -> Text {
  whole_route = model.whole_route(stops)
  "{whole_route.risk.exact()} {whole_route.left.exact()}"
}

fn modeled_own_start(route: SmallRoute) -> Text {
  start = route.without_kinds().relief_start() else return "none"
  "{start + 1}"
}

// The claims stop at the figures, so this checks that each is printed in its own place.
fn expect_modeled_report(small: SmallCalendar) {
  report = write(route_file.parse(small.file()), :exact)
  before_kinds = report.cut_text("\nEach kind of night\n").0
  (alone, stranded_alone) = (small.play(none), small.stranded(none))
  if stranded_alone.above.is_zero() {
    expect printed_tables(report) == [modeled_stops(alone, 5)] + modeled_kinds(small, none)
    expect before_kinds.ends_with("so no relief bus is needed.\n")
    return
  }

  worst = alone.find_where(stop => not alone.any(other => stop.risk.is_below(other.risk)))
    else panic("some risk is the highest")
  expect report.contains(
    "highest at stop {worst + 1}, S{worst + 1}: {alone[worst].risk.exact()}.\n"
  )
  if small.route.relief_capacity() == 0 {
    expect printed_tables(report) == [modeled_stops(alone, 5)] + modeled_kinds(small, none)
    return
  }

  stranded = small.stranded_by_start()
  best = model.last_of_fewest(stranded)
  expect stranded[best].is_below(stranded_alone)  // The report says that it "cuts" the average.
  expect printed_tables(report)
    == [
      modeled_stops(alone, 5),
      modeled_starts(stranded, best, stranded_alone),
      modeled_stops(small.play(best), 6),
    ] + modeled_kinds(small, best)
  expect before_kinds.ends_with("""
    The relief bus should join at stop {best + 1}, S{best + 1}.
    That cuts the average number stranded from {stranded_alone.exact()} to {stranded[best].exact()}.

    """)
}

test "the report has the model's figures, row by row" (small: SmallRoute) {
  expect_modeled_report(small.without_kinds())
}

test "the report has the model's figures on its busiest route" {
  expect_modeled_report(model.busiest_route().without_kinds())
}

test "the report has the model's figures on a route with kinds of night" (small: SmallCalendar) {
  expect_modeled_report(small)
}

test "the report has the model's figures for kinds that would each choose a different start" {
  expect_modeled_report(model.varied_calendar())
}
