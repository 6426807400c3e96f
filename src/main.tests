// These tests run the real main on a simulated machine.
import server/scenarios { CommandResult, run_command, start_command }

// forecast.tests works this one out by hand.
const two_stops = "capacity 2\nstop A | off 0 | waiting 1 3\nstop B | off 1/2 | waiting 1\n"

// A thorough run damages the routes that tests give. Between them, these two have every kind of
// line and entry.
const saturday: [u8] = embed "../examples/saturday.route"
const match_day: Str = embed "../examples/match_day.route"

// The route is in the file night.route, and on standard input if the arguments ask for that.
fn run(arguments: Str, route: [u8]) -> CommandResult {
  var ended = CommandResult {}
  scenarios.run(main, autostart: false, files: [("night.route", route)], () => {
    ended = run_command(arguments, input: if arguments.words().has("-") { route } else { [] })
  })

  ended
}

// The command succeeds, and prints just this.
fn expect_output(arguments: Str, route: [u8], expected: Str) {
  expect run(arguments, route) == CommandResult { stdout: expected }
}

// The command prints this message, and nothing else.
fn expect_failure(arguments: Str, route: [u8], exit_code: Int, message: Str) {
  expect run(arguments, route) == CommandResult { exit_code, stderr: "night-stop: {message}\n" }
}

test "the report, from a file or from standard input" with scenarios {
  expected = """
    The night bus alone, with room for 2

    #  Stop           Risk  Waiting  Boarded   Left  On the bus
    1  A            50.00%    2.000    1.500  0.500       1.500
    2  B            12.50%    1.000    0.875  0.125       1.625
       Whole route  50.00%    3.000    2.375  0.625

    Risk is the chance that someone is left. The rest are people on an average night.

    The risk is highest at stop 1, A: 50.00%.

    Each start for a relief bus with room for 1

    #  Joins at       Stranded  Above the best
    1  A                 0.063               0  <- here
    2  B                 0.500           0.438
       No relief bus     0.625           0.563

    Both buses, with the relief bus from stop 1, A

    #  Stop          Risk  Waiting  Boarded   Left  On the bus  On relief
    1  A               0%    2.000    2.000      0       1.500      0.500
    2  B            6.25%    1.000    0.938  0.063       1.625      0.313
       Whole route  6.25%    3.000    2.938  0.063

    The relief bus should join at stop 1, A.
    That cuts the average number stranded from 0.625 to 0.063.

    """
  expect_output(each("night.route", "-"), two_stops, expected)
}

test "the example in README.md gets the advice that's shown there" with scenarios {
  expect run("night.route", saturday).stdout.ends_with("""
    The relief bus should join at stop 3, Theatre Royal.
    That cuts the average number stranded from 3.490 to 0.489.

    """)
}

test "--exact prints fractions" with scenarios {
  expected = """
    #  Stop         Risk  Waiting  Boarded  Left  On the bus
    1  A             1/2        2      3/2   1/2         3/2
    2  B             1/8        1      7/8   1/8        13/8
       Whole route   1/2        3     19/8   5/8
    """
  expect run("--exact night.route", two_stops).stdout.contains(expected)
}

test "a route that's wrong or unreadable gets a message and no report" with scenarios {
  expect_failure("-", "capacity many", 1, `line 1: "many" isn't a whole number of people`)
  expect_failure("x", two_stops, 2, `"x": no such file or folder`)
  expect_failure("night.route", [u8(0xFF)], 2, "the route isn't UTF-8 text")
}

test "a reader that goes away ends the tool with 141" with scenarios {
  scenarios.run(main, autostart: false, files: [("night.route", two_stops)], () => {
    process = start_command("night.route")
    process.close_output()
    expect process.wait_for_exit(1m) == 141
  })
}

test "a route with kinds of night ends with a table of them" with scenarios {
  expected = """
    The night bus alone, with room for 12

    #  Stop           Risk  Waiting  Boarded   Left  On the bus
    1  Depot            0%    1.000    1.000      0       1.000
    2  Stadium      10.71%    2.679    2.368  0.311       3.268
    3  Old Town      6.83%    3.786    3.582  0.204       5.787
    4  Infirmary    15.61%    2.857    2.468  0.389       6.809
       Whole route  19.43%   10.321    9.418  0.903

    Risk is the chance that someone is left. The rest are people on an average night.

    The risk is highest at stop 4, Infirmary: 15.61%.

    Each start for a relief bus with room for 4

    #  Joins at       Stranded  Above the best
    1  Depot             0.142               0
    2  Stadium           0.142               0  <- here
    3  Old Town          0.393           0.251
    4  Infirmary         0.530           0.388
       No relief bus     0.903           0.761

    Both buses, with the relief bus from stop 2, Stadium

    #  Stop          Risk  Waiting  Boarded   Left  On the bus  On relief
    1  Depot           0%    1.000    1.000      0       1.000          0
    2  Stadium         0%    2.679    2.679      0       3.268      0.311
    3  Old Town     2.74%    3.786    3.729  0.057       5.787      0.302
    4  Infirmary    4.75%    2.857    2.771  0.086       6.809      0.530
       Whole route  5.77%   10.321   10.179  0.142

    The relief bus should join at stop 2, Stadium.
    That cuts the average number stranded from 0.903 to 0.142.

    Each kind of night

    #  Night       Share    Risk  Stranded  Risk with relief  Stranded with relief  Own start
    1  Quiet      57.14%      0%         0                0%                     0       none
    2  Friday     28.57%  22.48%     0.637             3.21%                 0.047          4
    3  Match day  14.29%  91.07%     5.048            33.94%                 0.903          2

    """
  expect_output("-", match_day, expected)
}

test "with no relief bus, the table of kinds has no columns for one" with scenarios {
  route = """
    capacity 10
    relief 0
    night Quiet | odds 50%
    night Busy | odds 1/2
    stop Depot | off 0 | waiting 2;8
    stop Mill | off 0 | waiting 2;8
    """
  expected = """
    The night bus alone, with room for 10

    #  Stop         Risk  Waiting  Boarded  Left  On the bus
    1  Depot           0        5        5     0           5
    2  Mill          1/2        5        2     3           7
       Whole route   1/2       10        7     3

    Risk is the chance that someone is left. The rest are people on an average night.

    The risk is highest at stop 2, Mill: 1/2.

    No relief bus was tried, since its capacity is 0.

    Each kind of night

    #  Night  Share  Risk  Stranded
    1  Quiet    1/2     0         0
    2  Busy     1/2     1         6

    """
  expect_output("--exact -", route, expected)
}

test "nor has it when nobody is ever left, and a rare kind's share isn't 0" with scenarios {
  route = """
    capacity 10
    stop Club; east door | off 0 | waiting 9 ; 1
    night Friday | odds 1
    stop Station | off 0 | waiting 1 ; 9
    night Sunday | odds 99999
    """
  expected = """
    The night bus alone, with room for 10

    #  Stop             Risk  Waiting  Boarded  Left  On the bus
    1  Club; east door    0%    1.000    1.000     0       1.000
    2  Station            0%    9.000    9.000     0      10.000
       Whole route        0%   10.000   10.000     0

    Risk is the chance that someone is left. The rest are people on an average night.

    Nobody is ever left behind, so no relief bus is needed.

    Each kind of night

    #  Night     Share  Risk  Stranded
    1  Friday   <0.01%    0%         0
    2  Sunday  >99.99%    0%         0

    """
  expect_output("-", route, expected)
}

test "the whole route's risk counts a night once, however many stops go wrong" with scenarios {
  route = """
    capacity 3
    relief 1
    stop Depot | off 0 | waiting 1 5
    stop Mill | off 1/2 | waiting 0 3
    """
  expected = """
    The night bus alone, with room for 3

    #  Stop          Risk  Waiting  Boarded  Left  On the bus
    1  Depot          1/2        3        2     1           2
    2  Mill         11/32      3/2        1   1/2           2
       Whole route    5/8      9/2        3   3/2

    Risk is the chance that someone is left. The rest are people on an average night.

    The risk is highest at stop 1, Depot: 1/2.

    Each start for a relief bus with room for 1

    #  Joins at       Stranded  Above the best
    1  Depot             49/64               0  <- here
    2  Mill              37/32           25/64
       No relief bus       3/2           47/64

    Both buses, with the relief bus from stop 1, Depot

    #  Stop          Risk  Waiting  Boarded   Left  On the bus  On relief
    1  Depot          1/2        3      5/2    1/2           2        1/2
    2  Mill         11/64      3/2    79/64  17/64           2      31/64
       Whole route    1/2      9/2   239/64  49/64

    The relief bus should join at stop 1, Depot.
    That cuts the average number stranded from 3/2 to 49/64.

    """
  expect_output("--exact -", route, expected)
}

test "kinds whose chances don't add up to 1 get their total and no report" with scenarios {
  route = """
    capacity 10
    relief 0
    night Quiet | odds 50%
    night Busy | odds 40%
    stop Depot | off 0 | waiting 2;8
    stop Mill | off 0 | waiting 2;8
    """
  expect_failure("-", route, 1, "the chances of the kinds of night add up to 9/10, and not to 1")
}

test "--night reports on one kind, as if every night were like it" with scenarios {
  expected = """
    Night: Friday

    The night bus alone, with room for 12

    #  Stop           Risk  Waiting  Boarded   Left  On the bus
    1  Depot            0%    1.000    1.000      0       1.000
    2  Stadium          0%    2.000    2.000      0       2.900
    3  Old Town         0%    6.000    6.000      0       8.610
    4  Infirmary    22.48%    3.500    2.863  0.637       9.320
       Whole route  22.48%   12.500   11.863  0.637

    Risk is the chance that someone is left. The rest are people on an average night.

    The risk is highest at stop 4, Infirmary: 22.48%.

    Each start for a relief bus with room for 4

    #  Joins at       Stranded  Above the best
    1  Depot             0.047               0
    2  Stadium           0.047               0
    3  Old Town          0.047               0
    4  Infirmary         0.047               0  <- here
       No relief bus     0.637           0.590

    Both buses, with the relief bus from stop 4, Infirmary

    #  Stop          Risk  Waiting  Boarded   Left  On the bus  On relief
    1  Depot           0%    1.000    1.000      0       1.000          0
    2  Stadium         0%    2.000    2.000      0       2.900          0
    3  Old Town        0%    6.000    6.000      0       8.610          0
    4  Infirmary    3.21%    3.500    3.453  0.047       9.320      0.590
       Whole route  3.21%   12.500   12.453  0.047

    The relief bus should join at stop 4, Infirmary.
    That cuts the average number stranded from 0.637 to 0.047.

    """
  expect_output("--night Friday -", match_day, expected)
}

test "--night prints the report of a route with only that kind's entries" with scenarios {
  route = """
    capacity 12
    relief 4
    stop Depot     | off 0   | waiting 0 2
    stop Stadium   | off 10% | waiting 9:25% 14:75%
    stop Old Town  | off 50% | waiting 4 9
    stop Infirmary | off 1/4 | waiting 5
    """
  plain = run("--exact -", route).stdout
  expect_output("--exact --night 'Match day' -", match_day, "Night: Match day\n\n{plain}")
}

test "--night checks the whole route first" with scenarios {
  route = match_day.replace("5 7 ; 4 9", "5 7")
  message = `line 9: "waiting" has 2 entries, but the route has 3 night lines. `
    + "Give one entry, or one for each kind of night"
  expect_failure("--night {each("Quiet", "Monday")} -", route, 1, message)
}

test "--night takes only the name of one of the route's kinds" with scenarios {
  name = each("Monday", "friday", "Match", "Fri day", "", " ")
  message = "the route has no kind of night called \"{name}\""
  expect_failure("--night '{name}' -", each(match_day, two_stops), 2, message)
}

test "--night ignores direction marks, and then spaces at the ends" with scenarios {
  name = each("Friday ", "\u{200F} Fri\u{61C}day \u{200E}")
  expect_output("--night '{name}' -", match_day, run("--night Friday -", match_day).stdout)
  expect run("--night '\u{200E}' night.route", two_stops).exit_code == 2  // It has no night lines.
}

test "--csv prints a table of the stops, and nothing else" with scenarios {
  route = """
    capacity 4
    relief 1
    stop Depot | off 0 | waiting 1 2
    stop Mill | off 0 | waiting 2 5
    """
  expected = """
    Stop,Name,Risk,Waiting,Left,Risk with relief,Left with relief,Relief joins
    1,Depot,0.0000,1.5000,0.0000,0.0000,0.0000,
    2,Mill,0.5000,3.5000,1.2500,0.5000,0.7500,here
    ,Whole route,0.5000,5.0000,1.2500,0.5000,0.7500,

    """
  expect_output("--csv night.route", route, expected)
}

test "--csv quotes names, rounds a half up, and leaves fields empty if relief is 0" with scenarios {
  route = """
    capacity 3
    relief 0
    stop Mill, East | off 0 | waiting 1:31 4:1
    stop The "Bell" | off 1/3 | waiting 0 2
    stop Moor End | off 100% | waiting 5
    """
  expected = """
    Stop,Name,Risk,Waiting,Left,Risk with relief,Left with relief,Relief joins
    1,"Mill, East",0.0313,1.0938,0.0313,,,
    2,"The ""Bell\"\"\",0.0116,1.0000,0.0162,,,
    3,Moor End,1.0000,5.0000,2.0000,,,
    ,Whole route,1.0000,7.0938,2.0475,,,

    """
  expect_output("--csv -", route, expected)
}

test "--csv leaves those fields empty if nobody is ever left" with scenarios {
  route = """
    capacity 10
    stop Depot | off 0 | waiting 0 1 1
    stop Mill | off 50% | waiting 2 8
    """
  expected = """
    Stop,Name,Risk,Waiting,Left,Risk with relief,Left with relief,Relief joins
    1,Depot,0.0000,0.6667,0.0000,,,
    2,Mill,0.0000,5.0000,0.0000,,,
    ,Whole route,0.0000,5.6667,0.0000,,,

    """
  expect_output("--csv night.route", route, expected)
}

test "--csv covers all nights together, or one kind with --night" with scenarios {
  route = """
    capacity 4
    relief 2
    night Quiet | odds 3
    night Friday
    night Match day
    stop Depot | off 0 | waiting 1 ; 2 ; 3 7
    stop Stadium | off 1/2 | waiting 0 1 ; 1 2 ; 4
    stop Old Town | off 0 | waiting 1 ; 1 4 ; 0 1
    """
  all_nights = """
    Stop,Name,Risk,Waiting,Left,Risk with relief,Left with relief,Relief joins
    1,Depot,0.1000,2.0000,0.3000,0.1000,0.1000,here
    2,Stadium,0.1813,1.4000,0.3500,0.0781,0.1250,
    3,Old Town,0.2125,1.2000,0.3625,0.1195,0.1320,
    ,Whole route,0.3063,4.6000,1.0125,0.1813,0.3570,

    """
  friday = """
    Stop,Name,Risk,Waiting,Left,Risk with relief,Left with relief,Relief joins
    1,Depot,0.0000,2.0000,0.0000,0.0000,0.0000,
    2,Stadium,0.0000,1.5000,0.0000,0.0000,0.0000,
    3,Old Town,0.5625,2.5000,1.3125,0.2500,0.3125,here
    ,Whole route,0.5625,6.0000,1.3125,0.2500,0.3125,

    """
  expect_output("--csv -", route, all_nights)
  expect_output("--csv --night Friday -", route, friday)
}

test "--csv with --exact is refused, before the route is read" with scenarios {
  route = "capacity 4\nstop Depot | off 0 | waiting 1 6\n"
  refusal = run(each("--csv --exact night.route", "--exact --csv missing"), route)
  expect refusal.exit_code == 2 and refusal.stdout == ""
  expect refusal.stderr.contains("--csv can't be used with --exact")
}

test "other failures are the same with --csv, and print no table" with scenarios {
  wrong = "capacity 4\nstop Depot | off 0 | waiting 1 6\nstop Mill | off 120% | waiting 2\n"
  (arguments, route, exit_code, mention) = each(
    ("-", wrong, 1, "line 3"),
    ("missing", wrong, 2, "missing"),
    ("--night Monday night.route", two_stops, 2, "Monday"),
  )
  stderr = run(arguments, route).stderr
  expect stderr.contains(mention)
  expect run("--csv {arguments}", route) == CommandResult { exit_code, stderr }
}

// Whichever output is asked for, the route gets this message and nothing else.
fn expect_refusal(route: Str, kind: Str, message: Str) {
  for format in ["", "--exact", "--csv"] {
    for nights in ["", "--night '{kind}'"] {
      expect_failure("{format} {nights} night.route", route, 1, message)
    }
  }
}

test "a forgotten ; is refused, even if the last night line comes after it" with scenarios {
  route = """
    capacity 10
    night 2 May
    stop Depot | off 0 | waiting 2 ; 8
    stop Mill | off 0 | waiting 2\t8
    night 9 May
    """
  message = `line 4: "waiting" has a number for each kind of night, but no ";". `
    + `Write "2 ; 8" for each kind its own, or "2:1 8:1" for all kinds alike`
  expect_refusal(route, "2 May", message)
}

test "a forgotten | before odds is refused" with scenarios {
  route = "capacity 10\nnight Quiet odds 4\nnight Busy\nstop Depot | off 0 | waiting 2 ; 15\n"
  message = `line 2: a "|" goes before the odds, as in "night Quiet | odds 4". `
    + `If it's all a name, write "night Quiet odds 4 | odds 1"`
  expect_refusal(route, "Busy", message)
}

test "a forgotten | before a percentage is refused" with scenarios {
  route = "capacity 10\nnight Busy\nnight Quiet 80%\nstop Depot | off 0 | waiting 15 ; 2\n"
  message = `line 3: a "|" goes before the odds, as in "night Quiet | odds 80%". `
    + `If it's all a name, write "night Quiet 80% | odds 1"`
  expect_refusal(route, "Busy", message)
}

test "off 1 is refused, for all kinds or in one kind's entry" with scenarios {
  route = """
    capacity 10
    night Quiet
    night Busy
    stop Depot | off 0 | waiting 8
    stop Mill | off {each("1", "10% ; 1")} | waiting 8
    """
  message = `line 5: a bare 1 after "off" could mean two things. `
    + `Write "1%" for one rider in a hundred, or "100%" to empty the bus`
  expect_refusal(route, "Quiet", message)
}

test "any second --night is refused, before the route is read" with scenarios {
  route = "capacity 10\nnight Quiet | odds 4\nnight Busy\nstop Depot | off 0 | waiting 2 ; 15\n"
  arguments = each(
    "--csv --night Busy --night Quiet night.route",
    "--night Busy night.route --night=Busy",
    "--night Busy --exact --night Quiet missing",
  )
  expect_failure(arguments, route, 2, "--night was given twice (see --help)")
}

test "a flag may be given twice" with scenarios {
  flag = each("--csv", "--exact")
  expect_output("{flag} {flag} night.route", two_stops, run("{flag} night.route", two_stops).stdout)
}

test "a kind's name with a direction mark repeats the name without it" with scenarios {
  route = "capacity 4\nnight Friday\nnight Friday\u{200E}\nstop Depot | off 0 | waiting 1 ; 6\n"
  message = `line 3: there's already a kind of night called "Friday". `
    + "Give this one another name, or take it out"
  expect_refusal(route, "Friday", message)
}

test "--night finds a kind whose name has a direction mark" with scenarios {
  route = """
    capacity 4
    relief 1
    night Quiet
    night Friday\u{200E}
    stop Depot | off 0 | waiting 1 ; 2 6
    """
  expected = """
    Stop,Name,Risk,Waiting,Left,Risk with relief,Left with relief,Relief joins
    1,Depot,0.5000,4.0000,1.0000,0.5000,0.5000,here
    ,Whole route,0.5000,4.0000,1.0000,0.5000,0.5000,

    """
  expect_output("--csv --night Friday -", route, expected)
}
