import ./helpers { plain_route }
import ./model { SmallRoute }
import ./route_file

fn plan_of_file(text: Str) -> Plan {
  calendar = route_file.parse(text)
  plan(calendar, all_nights.without_relief(calendar))
}

fn plan_for(stops: Str) -> Plan { plan_of_file("capacity 4\nrelief 2\n{stops}") }

test "the relief bus joins at the first crowd, and doesn't run empty before it" {
  found = plan_for("""
    stop Depot | off 0    | waiting 1
    stop Club  | off 0    | waiting 5
    stop Docks | off 100% | waiting 3 5
    stop End   | off 100% | waiting 0
    """)
  expect found.stranded.map(people => people.exact()) == ["0", "0", "2", "5/2"]
  expect found.start == 1
}

test "if its places would only go to different people, it takes the shorter run" {
  found = plan_for("stop Club | off 0 | waiting 6\nstop Docks | off 0 | waiting 2")
  expect found.stranded.map(people => people.exact()) == ["2", "2"]
  expect found.start == 1
}

test "a gain that's too small for a float still decides the start" {
  found =
    plan_for("stop A | off 0 | waiting 5:1 0:1{"0".repeat(40)}\nstop B | off 100% | waiting 9")
  expect found.start == 0
}

test "one start serves all kinds, however rare the kind that needs it" {
  found = plan_for("""
    night Usual | odds 1000000
    night Rare
    stop Club  | off 0    | waiting 1 ; 5
    stop Docks | off 100% | waiting 5 ; 0
    stop End   | off 100% | waiting 0
    """)
  expect found.own_starts == [1, 0]
  expect found.start == 0
}

// Trying the starts on the quiet kind would take minutes, since its grid has a million loads.
test "no time goes on the relief bus for a kind that never leaves anyone" {
  shuttle = "stop Shuttle | off 100% | waiting 1000 ; 0\n".repeat(4)
  found = plan_of_file("""
    capacity 1000
    relief 999
    night Quiet
    night Busy
    {shuttle}stop End | off 100% | waiting 0 ; 1001
    """)
  expect found.start == 4
}

test "each start strands as many as the model does, and none beats the one chosen" (
  small: SmallRoute,
) {
  found = plan_of_file(small.file())
  modeled = small.without_kinds().stranded_by_start()
  expect found.stranded.map(people => people.exact()) == modeled.map(people => people.exact())
  expect not modeled.any(other => other.is_below(modeled[found.start]))
}

type Percent = Int where 0 <= it <= 100
type Crowd = Int where 0 <= it <= 20

// These routes are too long for the model, and their numbers don't fit in an Int.
test "on a longer route, each start agrees with following both buses from it" (
  stops: [(Percent, Crowd, Crowd); 6],
) {
  lines = stops.map(((off, usual, rare)) => "stop S | off {off}% | waiting {usual}:7 {rare}:2 9:1")
  route = plain_route("capacity 8\nrelief 3\n{lines.join("\n")}")
  stranded = stranded_by_start(route)
  alone = forecast.stranded(forecast.follow(route, none))
  for start, people in stranded {
    expect people.exact() == forecast.stranded(forecast.follow(route, start)).exact()

    // Sending the relief bus, or sending it sooner, never strands more people.
    expect people.compare(stranded.get(start + 1) else alone) <= 0
  }
}
