import csv
import ./model { Figures, SmallCalendar }
import ./report
import ./route_file

// The lines after the heading.
fn table_of(route: Str) -> List<Text> {
  write(route_file.parse(route)).lines()[1..].map(line => "{line}")
}

test "a risk that's real is never 0.0000, though a tiny average is" {
  expect table_of("capacity 2\nstop A | off 0 | waiting 0:{each(20_000, 10.pow(18))} 3:1")[1]
    .starts_with(",Whole route,0.0001,")
  expect table_of("capacity 2\nstop A | off 0 | waiting 0:999999 4:1") == [
    "1,A,0.0001,0.0000,0.0000,0.0001,0.0000,here",
    ",Whole route,0.0001,0.0000,0.0000,0.0001,0.0000,",
  ]
}

test "a risk that's just short of certain rounds to 1" {
  expect table_of("capacity 1\nstop A | off 0 | waiting 0:1 2:999999")
    == ["1,A,1.0000,2.0000,1.0000,,,", ",Whole route,1.0000,2.0000,1.0000,,,"]
}

test "a large figure has no separators or exponent" {
  expect table_of("capacity 1\nstop A | off 0 | waiting 72057594037927936")[0]
    == "1,A,1.0000,72057594037927936.0000,72057594037927935.0000,,,"
}

test "a name is written as the report shows it, and quoted only for a comma or a double quote" {
  (name, field) = each(
    ("A\u{1B}[2J\tB", "A\u{FFFD}[2J\u{FFFD}B"),
    ("רציף\u{200F} 2", "רציף 2"),
    ("\u{FEFF}Mill", "\u{FEFF}Mill"),
    ("King's  Cross; east", "King's  Cross; east"),
    ("=1+1", "=1+1"),
    (",", `","`),
    (`"`, `""""`),
  )
  expect table_of("capacity 1\nstop {name} | off 0 | waiting 1")[0]
    == "1,{field},0.0000,1.0000,0.0000,,,"
}

test "whatever a name holds, its line has eight fields" (name: Text) {
  var calendar = route_file.parse("capacity 2\nstop A | off 0 | waiting 4")
  calendar.kinds[0].route.stops[0].name = name
  written = write(calendar)
  rows = csv.rows(written, ',')
  expect written.count("\n") == 3 and rows.map(row => row.size) == [8, 8, 8]
  expect report.write(calendar, :rounded).contains("should join at stop 1, {rows[1][1]}.\n")
}

fn modeled_risk(risk: model.Ratio) -> Text {
  if risk.above.is_zero() or risk.four_places() != "0.0000" { risk.four_places() } else { "0.0001" }
}

// Risk, Waiting and Left, at each stop and then for the whole route.
fn modeled_figures(stops: [Figures]) -> List<[Text; 3]> {
  whole = model.whole_route(stops)
  var figures = stops.map(stop => modeled_fields(stop.risk, stop.waiting, stop.left))
  figures.push(modeled_fields(whole.risk, whole.waiting, whole.left))
  figures
}

fn modeled_fields(risk: model.Ratio, waiting: model.Ratio, left: model.Ratio) -> [Text; 3] {
  [modeled_risk(risk), waiting.four_places(), left.four_places()]
}

fn expect_modeled_table(small: SmallCalendar) {
  start = small.relief_start()
  both = modeled_figures(small.play(start))
  var expected = List<Text>()
  for at, alone in modeled_figures(small.play(none)) {
    label = if at < small.route.stops.size { "{at + 1},S{at + 1}" } else { ",Whole route" }
    relief = if start is none { "," } else { "{both[at][0]},{both[at][2]}" }
    expected.push("{label},{alone.join(",")},{relief},{if start == at { "here" } else { "" }}")
  }

  expect table_of(small.file()) == expected
}

test "the table has the model's figures and start, line by line" (small: SmallCalendar) {
  expect_modeled_table(small)
}

test "the table has the model's figures for kinds that would each choose a different start" {
  expect_modeled_table(model.varied_calendar())
}
