import ./route_file

fn number(text: Str) -> Fraction {
  Fraction.parse(text) else panic("the test's numbers are valid")
}

fn rounded_report(text: Str) -> Text { write(route_file.parse(text), :rounded) }

test "only an impossibility is shown as 0%, and only a certainty as 100%" {
  chances = ["0", "1/1000000", "0.005%", "1/3", "999999/1000000", "1"]
  expect chances.map(chance => Precision.rounded.chance(number(chance)))
    == ["0%", "<0.01%", "0.01%", "33.33%", ">99.99%", "100%"]
}

test "an average is shown as 0 only if it's exactly that" {
  averages = ["0", "0.0004", "0.0005", "2/3", "12"]
  expect averages.map(average => Precision.rounded.people(number(average)))
    == ["0", "<0.001", "0.001", "0.667", "12.000"]
}

test "of two stops with the same risk, the first is named" {
  report = rounded_report("capacity 1\nstop A | off 1 | waiting 0 2\nstop B | off 1 | waiting 0 9")
  expect report.contains("The risk is highest at stop 1, A: 50.00%.\n")
}

test "a stop's name can't send commands to the terminal" {
  expect not rounded_report("capacity 2\nstop A\u{1B}[2J | off 0 | waiting 4").contains("\u{1B}")
}

test "no relief bus is placed if nobody is ever left" {
  expect rounded_report("capacity 4\nstop A | off 0 | waiting 4")
    .ends_with("\nNobody is ever left behind, so no relief bus is needed.\n")
}

test "no relief bus is placed if it has no room" {
  buses = each("capacity 1", "capacity 4\nrelief 0")
  expect rounded_report("{buses}\nstop A | off 0 | waiting 5")
    .ends_with("\nNo relief bus was tried, since its capacity is 0.\n")
}
