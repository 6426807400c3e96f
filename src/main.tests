// These tests run the real main on a simulated machine.
import server/scenarios { CommandResult, run_command, start_command, write_file }

// forecast.tests works this one out by hand.
const two_stops = "capacity 2\nstop A | off 0 | waiting 1 3\nstop B | off 1/2 | waiting 1\n"

const saturday: [u8] = embed "../examples/saturday.route"

fn with_tool(scene: fn()) {
  scenarios.run(main, autostart: false, files: [("route", two_stops)], scene)
}

test "the report, from a file or from standard input" with scenarios {
  expected = """
    The night bus alone, with room for 2

    #  Stop           Risk  Waiting  Boarded   Left  On the bus
    1  A            50.00%    2.000    1.500  0.500       1.500
    2  B            12.50%    1.000    0.875  0.125       1.625
       Whole route  50.00%    3.000    2.375  0.625

    Risk is the chance that someone is left. The rest are people on an average night.

    The risk is highest at stop 1, A: 50.00%.

    Each start for a relief bus with room for 1

    #  Joins at       Stranded  Above the best
    1  A                 0.063               0  <- here
    2  B                 0.500           0.438
       No relief bus     0.625           0.563

    Both buses, with the relief bus from stop 1, A

    #  Stop          Risk  Waiting  Boarded   Left  On the bus  On relief
    1  A               0%    2.000    2.000      0       1.500      0.500
    2  B            6.25%    1.000    0.938  0.063       1.625      0.313
       Whole route  6.25%    3.000    2.938  0.063

    The relief bus should join at stop 1, A.
    That cuts the average number stranded from 0.625 to 0.063.

    """
  with_tool(() => {
    expect run_command("route") == CommandResult { stdout: expected }
    expect run_command("-", input: two_stops) == CommandResult { stdout: expected }
  })
}

// This route has every part of the format, so it's also the sample that a thorough run damages.
test "the example in README.md gets the advice that's shown there" with scenarios {
  with_tool(() => {
    write_file("saturday", saturday)
    expect run_command("saturday").stdout.ends_with("""
      The relief bus should join at stop 3, Theatre Royal.
      That cuts the average number stranded from 3.490 to 0.489.

      """)
  })
}

test "--exact prints fractions" with scenarios {
  expected = """
    #  Stop         Risk  Waiting  Boarded  Left  On the bus
    1  A             1/2        2      3/2   1/2         3/2
    2  B             1/8        1      7/8   1/8        13/8
       Whole route   1/2        3     19/8   5/8
    """
  with_tool(() => {
    expect run_command("--exact route").stdout.contains(expected)
  })
}

test "a route that's wrong or unreadable gets a message and no report" with scenarios {
  with_tool(() => {
    expect run_command("-", input: "capacity many") == CommandResult {
      exit_code: 1,
      stderr: "night-stop: line 1: \"many\" isn't a whole number of people\n",
    }

    expect run_command("x")
      == CommandResult { exit_code: 2, stderr: "night-stop: \"x\": no such file or folder\n" }

    write_file("binary", [u8(0xFF)])
    expect run_command("binary")
      == CommandResult { exit_code: 2, stderr: "night-stop: the route isn't UTF-8 text\n" }
  })
}

test "a reader that goes away ends the tool with 141" with scenarios {
  with_tool(() => {
    process = start_command("route")
    process.close_output()
    expect process.wait_for_exit(1m) == 141
  })
}
