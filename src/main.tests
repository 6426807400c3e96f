// These tests run the real main on a simulated machine. They cover its command line, input and
// output. Those in command/ use the same helpers, and cover what it says about a route.
import server/scenarios { CommandResult, run_command, start_command }

// forecast.tests works this one out by hand.
pub const two_stops = "capacity 2\nstop A | off 0 | waiting 1 3\nstop B | off 1/2 | waiting 1\n"

// Its risks are all but 0 and all but certain. One name repeats, and one looks like a formula.
pub const near_the_extremes = """
  # The last bus
  capacity 5

  stop Depot | off 0 | waiting 1:999999 6:1
  stop =1+1 | off 100% | waiting 0:1 7:999999
  stop Depot | off 0.5 | waiting 0 4

  """

// A thorough run damages the routes that tests give. Between them, these two have every kind of
// line and entry.
pub const saturday: [u8] = embed "../examples/saturday.route"
pub const match_day: Str = embed "../examples/match_day.route"

// The route is in the file night.route, and on standard input if the arguments ask for that.
pub fn run(arguments: Str, route: [u8]) -> CommandResult {
  var ended = CommandResult {}
  scenarios.run(main, autostart: false, files: [("night.route", route)], () => {
    ended = run_command(arguments, input: if arguments.words().has("-") { route } else { [] })
  })

  ended
}

// The command succeeds, and prints just this.
pub fn expect_output(arguments: Str, route: [u8], expected: Str) {
  expect run(arguments, route) == CommandResult { stdout: expected }
}

// The command prints this message, and nothing else.
pub fn expect_failure(arguments: Str, route: [u8], exit_code: Int, message: Str) {
  expect run(arguments, route) == CommandResult { exit_code, stderr: "night-stop: {message}\n" }
}

test "a route that's wrong or unreadable gets a message and no report" with scenarios {
  expect_failure("-", "capacity many", 1, `line 1: "many" isn't a whole number of people`)
  expect_failure("x", two_stops, 2, `"x": no such file or folder`)
  expect_failure("night.route", [u8(0xFF)], 2, "the route isn't UTF-8 text")
}

test "a reader that goes away ends the tool with 141" with scenarios {
  scenarios.run(main, autostart: false, files: [("night.route", two_stops)], () => {
    process = start_command("night.route")
    process.close_output()
    expect process.wait_for_exit(1m) == 141
  })
}

test "--csv with --exact is refused, before the route is read" with scenarios {
  route = "capacity 4\nstop Depot | off 0 | waiting 1 6\n"
  refusal = run(each("--csv --exact night.route", "--exact --csv missing"), route)
  expect refusal.exit_code == 2 and refusal.stdout == ""
  expect refusal.stderr.contains("--csv can't be used with --exact")
}

test "any second --night is refused, before the route is read" with scenarios {
  route = "capacity 10\nnight Quiet | odds 4\nnight Busy\nstop Depot | off 0 | waiting 2 ; 15\n"
  arguments = each(
    "--csv --night Busy --night Quiet night.route",
    "--night Busy night.route --night=Busy",
    "--night Busy --exact --night Quiet missing",
  )
  expect_failure(arguments, route, 2, "--night was given twice (see --help)")
}

test "a flag may be given twice" with scenarios {
  flag = each("--csv", "--exact")
  expect_output("{flag} {flag} night.route", two_stops, run("{flag} night.route", two_stops).stdout)
}
