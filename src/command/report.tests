// The report, as the whole command prints it.
import server/scenarios
import ../main { expect_output, match_day, near_the_extremes, run, saturday, two_stops }

const club: Str = embed "../../examples/club.route"

test "the report is the same from a file or from standard input" with scenarios {
  expected = """
    The night bus alone, with room for 2

    #  Stop           Risk  Waiting  Boarded   Left  On the bus
    1  A            50.00%    2.000    1.500  0.500       1.500
    2  B            12.50%    1.000    0.875  0.125       1.625
       Whole route  50.00%    3.000    2.375  0.625

    Risk is the chance that someone is left. The rest are people on an average night.

    The risk is highest at stop 1, A: 50.00%.

    Each start for a relief bus with room for 1

    #  Joins at       Stranded  Above the best
    1  A                 0.063               0  <- here
    2  B                 0.500           0.438
       No relief bus     0.625           0.563

    Both buses, with the relief bus from stop 1, A

    #  Stop          Risk  Waiting  Boarded   Left  On the bus  On relief
    1  A               0%    2.000    2.000      0       1.500      0.500
    2  B            6.25%    1.000    0.938  0.063       1.625      0.313
       Whole route  6.25%    3.000    2.938  0.063

    The relief bus should join at stop 1, A.
    That cuts the average number stranded from 0.625 to 0.063.

    """
  expect_output(each("night.route", "-"), two_stops, expected)
}

test "club.route gets the report that README.md begins with" with scenarios {
  expected = """
    The night bus alone, with room for 10

    #  Stop           Risk  Waiting  Boarded   Left  On the bus
    1  Depot            0%    6.000    6.000      0       6.000
    2  Club         24.36%    3.750    2.875  0.875       7.375
       Whole route  24.36%    9.750    8.875  0.875

    Risk is the chance that someone is left. The rest are people on an average night.

    The risk is highest at stop 2, Club: 24.36%.

    Each start for a relief bus with room for 4

    #  Joins at       Stranded  Above the best
    1  Depot             0.143               0
    2  Club              0.143               0  <- here
       No relief bus     0.875           0.732

    Both buses, with the relief bus from stop 2, Club

    #  Stop          Risk  Waiting  Boarded   Left  On the bus  On relief
    1  Depot           0%    6.000    6.000      0       6.000          0
    2  Club         8.48%    3.750    3.607  0.143       7.375      0.732
       Whole route  8.48%    9.750    9.607  0.143

    The relief bus should join at stop 2, Club.
    That cuts the average number stranded from 0.875 to 0.143.

    """
  expect_output("night.route", club, expected)
}

test "saturday.route gets the advice that README.md shows" with scenarios {
  expect run("night.route", saturday).stdout.ends_with("""
    The relief bus should join at stop 3, Theatre Royal.
    That cuts the average number stranded from 3.490 to 0.489.

    """)
}

test "the report doesn't round a figure to 0 or to a certainty" with scenarios {
  expected = """
    The night bus alone, with room for 5

    #  Stop            Risk  Waiting  Boarded    Left  On the bus
    1  Depot         <0.01%    1.000    1.000  <0.001       1.000
    2  =1+1         >99.99%    7.000    5.000   2.000       5.000
    3  Depot         40.62%    2.000    1.234   0.766       3.734
       Whole route  >99.99%   10.000    7.234   2.766

    Risk is the chance that someone is left. The rest are people on an average night.

    The risk is highest at stop 2, =1+1: >99.99%.

    Each start for a relief bus with room for 2

    #  Joins at       Stranded  Above the best
    1  Depot             0.398               0  <- here
    2  =1+1              0.398          <0.001
    3  Depot             2.109           1.711
       No relief bus     2.766           2.367

    Both buses, with the relief bus from stop 1, Depot

    #  Stop           Risk  Waiting  Boarded   Left  On the bus  On relief
    1  Depot            0%    1.000    1.000      0       1.000     <0.001
    2  =1+1             0%    7.000    7.000      0       5.000      2.000
    3  Depot        25.00%    2.000    1.602  0.398       3.734      1.367
       Whole route  25.00%   10.000    9.602  0.398

    The relief bus should join at stop 1, Depot.
    That cuts the average number stranded from 2.766 to 0.398.

    """
  expect_output("night.route", near_the_extremes, expected)
}

test "--exact prints fractions" with scenarios {
  expected = """
    #  Stop         Risk  Waiting  Boarded  Left  On the bus
    1  A             1/2        2      3/2   1/2         3/2
    2  B             1/8        1      7/8   1/8        13/8
       Whole route   1/2        3     19/8   5/8
    """
  expect run("--exact night.route", two_stops).stdout.contains(expected)
}

test "--exact reports on a file from Windows, whose first two stops tie" with scenarios {
  route = """
    capacity 2
    relief 1
    stop Club | off 0 | waiting 0:50 3:50 9:0
    stop Docks | off 100% | waiting 0:0.5 4:1/2
    stop Moor End | off 100% | waiting 0

    """
  expected = """
    The night bus alone, with room for 2

    #  Stop         Risk  Waiting  Boarded  Left  On the bus
    1  Club          1/2      3/2        1   1/2           1
    2  Docks         1/2        2        1     1           1
    3  Moor End        0        0        0     0           0
       Whole route   3/4      7/2        2   3/2

    Risk is the chance that someone is left. The rest are people on an average night.

    The risk is highest at stop 1, Club: 1/2.

    Each start for a relief bus with room for 1

    #  Joins at       Stranded  Above the best
    1  Club                1/2               0  <- here
    2  Docks                 1             1/2
    3  Moor End            3/2               1
       No relief bus       3/2               1

    Both buses, with the relief bus from stop 1, Club

    #  Stop         Risk  Waiting  Boarded  Left  On the bus  On relief
    1  Club            0      3/2      3/2     0           1        1/2
    2  Docks         1/2        2      3/2   1/2           1        1/2
    3  Moor End        0        0        0     0           0          0
       Whole route   1/2      7/2        3   1/2

    The relief bus should join at stop 1, Club.
    That cuts the average number stranded from 3/2 to 1/2.

    """
  expect_output("--exact -", route.replace("\n", "\r\n"), expected)
}

test "the whole route's risk counts a night once, however many stops go wrong" with scenarios {
  route = """
    capacity 3
    relief 1
    stop Depot | off 0 | waiting 1 5
    stop Mill | off 1/2 | waiting 0 3
    """
  expected = """
    The night bus alone, with room for 3

    #  Stop          Risk  Waiting  Boarded  Left  On the bus
    1  Depot          1/2        3        2     1           2
    2  Mill         11/32      3/2        1   1/2           2
       Whole route    5/8      9/2        3   3/2

    Risk is the chance that someone is left. The rest are people on an average night.

    The risk is highest at stop 1, Depot: 1/2.

    Each start for a relief bus with room for 1

    #  Joins at       Stranded  Above the best
    1  Depot             49/64               0  <- here
    2  Mill              37/32           25/64
       No relief bus       3/2           47/64

    Both buses, with the relief bus from stop 1, Depot

    #  Stop          Risk  Waiting  Boarded   Left  On the bus  On relief
    1  Depot          1/2        3      5/2    1/2           2        1/2
    2  Mill         11/64      3/2    79/64  17/64           2      31/64
       Whole route    1/2      9/2   239/64  49/64

    The relief bus should join at stop 1, Depot.
    That cuts the average number stranded from 3/2 to 49/64.

    """
  expect_output("--exact -", route, expected)
}

test "a route with kinds of night ends with a table of them" with scenarios {
  expected = """
    The night bus alone, with room for 12

    #  Stop           Risk  Waiting  Boarded   Left  On the bus
    1  Depot            0%    1.000    1.000      0       1.000
    2  Stadium      10.71%    2.679    2.368  0.311       3.268
    3  Old Town      6.83%    3.786    3.582  0.204       5.787
    4  Infirmary    15.61%    2.857    2.468  0.389       6.809
       Whole route  19.43%   10.321    9.418  0.903

    Risk is the chance that someone is left. The rest are people on an average night.

    The risk is highest at stop 4, Infirmary: 15.61%.

    Each start for a relief bus with room for 4

    #  Joins at       Stranded  Above the best
    1  Depot             0.142               0
    2  Stadium           0.142               0  <- here
    3  Old Town          0.393           0.251
    4  Infirmary         0.530           0.388
       No relief bus     0.903           0.761

    Both buses, with the relief bus from stop 2, Stadium

    #  Stop          Risk  Waiting  Boarded   Left  On the bus  On relief
    1  Depot           0%    1.000    1.000      0       1.000          0
    2  Stadium         0%    2.679    2.679      0       3.268      0.311
    3  Old Town     2.74%    3.786    3.729  0.057       5.787      0.302
    4  Infirmary    4.75%    2.857    2.771  0.086       6.809      0.530
       Whole route  5.77%   10.321   10.179  0.142

    The relief bus should join at stop 2, Stadium.
    That cuts the average number stranded from 0.903 to 0.142.

    Each kind of night

    #  Night       Share    Risk  Stranded  Risk with relief  Stranded with relief  Own start
    1  Quiet      57.14%      0%         0                0%                     0       none
    2  Friday     28.57%  22.48%     0.637             3.21%                 0.047          4
    3  Match day  14.29%  91.07%     5.048            33.94%                 0.903          2

    """
  expect_output("-", match_day, expected)
}

test "with no relief bus, the table of kinds has no columns for one" with scenarios {
  route = """
    capacity 10
    relief 0
    night Quiet | odds 50%
    night Busy | odds 1/2
    stop Depot | off 0 | waiting 2;8
    stop Mill | off 0 | waiting 2;8
    """
  expected = """
    The night bus alone, with room for 10

    #  Stop         Risk  Waiting  Boarded  Left  On the bus
    1  Depot           0        5        5     0           5
    2  Mill          1/2        5        2     3           7
       Whole route   1/2       10        7     3

    Risk is the chance that someone is left. The rest are people on an average night.

    The risk is highest at stop 2, Mill: 1/2.

    No relief bus was tried, since its capacity is 0.

    Each kind of night

    #  Night  Share  Risk  Stranded
    1  Quiet    1/2     0         0
    2  Busy     1/2     1         6

    """
  expect_output("--exact -", route, expected)
}

test "if nobody is left, no kind has relief columns, and a rare share isn't 0" with scenarios {
  route = """
    capacity 10
    stop Club; east door | off 0 | waiting 9 ; 1
    night Friday | odds 1
    stop Station | off 0 | waiting 1 ; 9
    night Sunday | odds 99999
    """
  expected = """
    The night bus alone, with room for 10

    #  Stop             Risk  Waiting  Boarded  Left  On the bus
    1  Club; east door    0%    1.000    1.000     0       1.000
    2  Station            0%    9.000    9.000     0      10.000
       Whole route        0%   10.000   10.000     0

    Risk is the chance that someone is left. The rest are people on an average night.

    Nobody is ever left behind, so no relief bus is needed.

    Each kind of night

    #  Night     Share  Risk  Stranded
    1  Friday   <0.01%    0%         0
    2  Sunday  >99.99%    0%         0

    """
  expect_output("-", route, expected)
}
