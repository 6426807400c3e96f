// What --night makes the whole command print.
import server/scenarios
import ../main { expect_failure, expect_output, match_day, run, two_stops }

test "--night reports on one kind, as if every night were like it" with scenarios {
  expected = """
    Night: Friday

    The night bus alone, with room for 12

    #  Stop           Risk  Waiting  Boarded   Left  On the bus
    1  Depot            0%    1.000    1.000      0       1.000
    2  Stadium          0%    2.000    2.000      0       2.900
    3  Old Town         0%    6.000    6.000      0       8.610
    4  Infirmary    22.48%    3.500    2.863  0.637       9.320
       Whole route  22.48%   12.500   11.863  0.637

    Risk is the chance that someone is left. The rest are people on an average night.

    The risk is highest at stop 4, Infirmary: 22.48%.

    Each start for a relief bus with room for 4

    #  Joins at       Stranded  Above the best
    1  Depot             0.047               0
    2  Stadium           0.047               0
    3  Old Town          0.047               0
    4  Infirmary         0.047               0  <- here
       No relief bus     0.637           0.590

    Both buses, with the relief bus from stop 4, Infirmary

    #  Stop          Risk  Waiting  Boarded   Left  On the bus  On relief
    1  Depot           0%    1.000    1.000      0       1.000          0
    2  Stadium         0%    2.000    2.000      0       2.900          0
    3  Old Town        0%    6.000    6.000      0       8.610          0
    4  Infirmary    3.21%    3.500    3.453  0.047       9.320      0.590
       Whole route  3.21%   12.500   12.453  0.047

    The relief bus should join at stop 4, Infirmary.
    That cuts the average number stranded from 0.637 to 0.047.

    """
  expect_output("--night Friday -", match_day, expected)
}

test "--night prints the report of a route with only that kind's entries" with scenarios {
  route = """
    capacity 12
    relief 4
    stop Depot     | off 0   | waiting 0 2
    stop Stadium   | off 10% | waiting 9:25% 14:75%
    stop Old Town  | off 50% | waiting 4 9
    stop Infirmary | off 1/4 | waiting 5
    """
  plain = run("--exact -", route).stdout
  expect_output("--exact --night 'Match day' -", match_day, "Night: Match day\n\n{plain}")
}

test "--night takes a name that ends with a number, on a kind that's quiet" with scenarios {
  route = """
    capacity 6
    night Quiet 4
    night Busy
    stop Depot | off 0 | waiting 0 1 3
    stop Mill | off 1/3 | waiting 3 ; 9

    """
  expected = """
    Night: Quiet 4

    The night bus alone, with room for 6

    #  Stop         Risk  Waiting  Boarded  Left  On the bus
    1  Depot           0      4/3      4/3     0         4/3
    2  Mill            0        3        3     0        35/9
       Whole route     0     13/3     13/3     0

    Risk is the chance that someone is left. The rest are people on an average night.

    Nobody is ever left behind, so no relief bus is needed.

    """
  expect_output("--exact --night 'Quiet 4' night.route", route, expected)
}

test "--night checks the whole route first" with scenarios {
  route = match_day.replace("5 7 ; 4 9", "5 7")
  message = `line 9: "waiting" has 2 entries, but the route has 3 night lines. `
    + "Give one entry, or one for each kind of night"
  expect_failure("--night {each("Quiet", "Monday")} -", route, 1, message)
}

test "--night takes only the name of one of the route's kinds" with scenarios {
  name = each("Monday", "friday", "Match", "Fri day", "", " ")
  message = "the route has no kind of night called \"{name}\""
  expect_failure("--night '{name}' -", each(match_day, two_stops), 2, message)
}

test "--night ignores direction marks, and then spaces at the ends" with scenarios {
  name = each("Friday ", "\u{200F} Fri\u{61C}day \u{200E}")
  expect_output("--night '{name}' -", match_day, run("--night Friday -", match_day).stdout)
  expect run("--night '\u{200E}' night.route", two_stops).exit_code == 2  // It has no night lines.
}

test "--night finds a kind whose name has a direction mark" with scenarios {
  route = """
    capacity 4
    relief 1
    night Quiet
    night Friday\u{200E}
    stop Depot | off 0 | waiting 1 ; 2 6
    """
  expected = """
    Stop,Name,Risk,Waiting,Left,Risk with relief,Left with relief,Relief joins
    1,Depot,0.5000,4.0000,1.0000,0.5000,0.5000,here
    ,Whole route,0.5000,4.0000,1.0000,0.5000,0.5000,

    """
  expect_output("--csv --night Friday -", route, expected)
}
