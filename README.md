# Left at the Night Stop

This command is for a supervisor who plans a night bus, where missing the last one can mean a long
walk in the dark. You describe the route in a text file. The command tells you the exact chance that
the bus leaves someone behind at each stop, how many people it leaves on average, and where a
smaller relief bus should join the route to strand the fewest.

The figures and the choice of stop are proved to be the ones from playing out every possible night
on the route that you give. Putting them on the page is only tested.
[The last section](#whats-proved-and-whats-tested) has the details.

## A first example
This is examples/club.route. The night bus has room for 10, and the relief bus for 4. At the depot,
4 or 8 people are waiting. At the club, each rider has a 25% chance of getting off, and there are
usually 2 people waiting, but sometimes 9.

    capacity 10
    relief 4
    stop Depot | off 0   | waiting 4:50% 8:50%
    stop Club  | off 25% | waiting 2:75% 9:25%

Build the command and run it, from the top of this project:

    stet build
    tmp/main examples/club.route

It prints this:

    The night bus alone, with room for 10

    #  Stop           Risk  Waiting  Boarded   Left  On the bus
    1  Depot            0%    6.000    6.000      0       6.000
    2  Club         24.36%    3.750    2.875  0.875       7.375
       Whole route  24.36%    9.750    8.875  0.875

    Risk is the chance that someone is left. The rest are people on an average night.

    The risk is highest at stop 2, Club: 24.36%.

    Each start for a relief bus with room for 4

    #  Joins at       Stranded  Above the best
    1  Depot             0.143               0
    2  Club              0.143               0  <- here
       No relief bus     0.875           0.732

    Both buses, with the relief bus from stop 2, Club

    #  Stop          Risk  Waiting  Boarded   Left  On the bus  On relief
    1  Depot           0%    6.000    6.000      0       6.000          0
    2  Club         8.48%    3.750    3.607  0.143       7.375      0.732
       Whole route  8.48%    9.750    9.607  0.143

    The relief bus should join at stop 2, Club.
    That cuts the average number stranded from 0.875 to 0.143.

So the night bus alone leaves someone at the club on about one night in four. A relief bus that
starts there cuts that to about one night in twelve.

## Running it
`stet build` writes the command to tmp/main. It calls itself `night-stop` in its help and its
messages, so that's the name to give it if you copy it elsewhere.

    tmp/main --help
    tmp/main examples/saturday.route
    tmp/main --exact examples/saturday.route    # fractions in lowest terms, with no rounding
    tmp/main examples/match_day.route           # a route with kinds of night
    tmp/main --night Friday examples/match_day.route       # just one of those kinds
    tmp/main --csv examples/match_day.route > stops.csv    # a table for a spreadsheet

To read a route from standard input, name it as `-`.

## The route
A route gives the buses' capacities, and then a line for each stop, in order. This is
examples/saturday.route.

    # The last bus on a Saturday
    capacity 40
    relief 12

    stop Depot          | off 0    | waiting 0:50% 2:30% 5:20%
    stop University     | off 5%   | waiting 4:25% 9:50% 16:25%
    stop Theatre Royal  | off 10%  | waiting 6:50% 14:30% 26:20%
    stop Market Square  | off 15%  | waiting 10:25% 18:50% 28:25%
    stop Infirmary      | off 1/5  | waiting 2:3 12:1
    stop Railway Bridge | off 1/2  | waiting 0 0 3 4 15
    stop Moor End       | off 100% | waiting 0

- `capacity` is the most that the night bus carries. `relief` is the same for the relief bus, and
  has to be smaller. Left out, it's half the capacity, rounded down. At 0, no relief bus is tried.
- `off` is the chance that each rider gets off at that stop, written as `20%`, `0.2` or `1/5`.
- `waiting` lists each number of people who may be there, with its odds. Give chances that add up
  to exactly 1, or else whole numbers: `2:3 12:1` is 2 people on three nights in four. A number
  alone has odds of 1, so `0 0 3 4 15` is nobody on two nights in five. Whole numbers are odds even
  if a `%` was forgotten, so `0:50 2:30` is 50 to 30.

### Kinds of night
A busy night is busy at every stop. A route like the one above treats the queues as unrelated, so
**pooled counts from past nights can understate the number stranded,** and by a long way. To keep a
night's queues together, name the kinds of night, on lines anywhere. This is
examples/match_day.route.

    capacity 12
    relief 4
    night Quiet | odds 4
    night Friday | odds 2
    night Match day

    stop Depot     | off 0               | waiting 0 2
    stop Stadium   | off 10%             | waiting 0 1 ; 1 3 ; 9:25% 14:75%
    stop Old Town  | off 20% ; 10% ; 50% | waiting 1 3 ; 5 7 ; 4 9
    stop Infirmary | off 1/4             | waiting 2 ; 2:3 8:1 ; 5

- A kind's `odds` are like those after `waiting`: whole numbers, 1 if left out, or chances that add
  up to exactly 1. They can't be 0, and a name can't repeat.
- `off` and `waiting` each take one entry for all kinds, or one for each kind in the order of the
  `night` lines, separated by `;`.
- A night is of one kind from the first stop to the last.

If you have counts from past nights, enter each night as its own kind:

    capacity 10
    night 2 May
    night 9 May
    stop Depot | off 0 | waiting 2 ; 8
    stop Mill  | off 0 | waiting 2 ; 8

The night bus strands 3 people there on average. Pooled as `waiting 2:1 8:1`, the same counts say
1.5.

### Slips that are refused
These would give a believable but wrong answer. The message names the line, and shows what to write.

- **A forgotten `;`.** With two or more kinds, `waiting` can't be just bare numbers, exactly as many
  as there are kinds. For `2 8`, write `2 ; 8` to give each kind its own, or `2:1 8:1` for all kinds
  alike. Any other count of bare numbers is valid, as is an entry with any `:` in it. So a pasted
  row of the wrong length is still pooled.
- **A forgotten `|`.** On a `night` line with no `|`, the name can't hold a `%`, or have `odds` as a
  word by itself. For `night Quiet odds 4`, write `night Quiet | odds 4`. With a `|`, any name will
  do, as in `night Sale 50% | odds 3`. `night Week 4` and `night 2/5` are names, so `night Quiet 4`
  is still a name too, with odds of 1.
- **A forgotten `%`.** After `off`, no entry can be a bare whole number other than 0. For `off 1`,
  write `off 1%`, or else `100%`, `1.0` or `1/1` to empty the bus.
- **A name that repeats but for an invisible mark.** When kinds' names are compared, with each other
  or with `--night`, the direction marks that the report doesn't print are ignored, and then any
  spaces at the ends. Every other difference counts, so `Friday` isn't `friday`, and `ê` as one
  character still differs from `e` with an accent.

## The report
This is the report on examples/saturday.route.

    The night bus alone, with room for 40

    #  Stop              Risk  Waiting  Boarded   Left  On the bus
    1  Depot               0%    1.600    1.600      0       1.600
    2  University          0%    9.500    9.500      0      11.020
    3  Theatre Royal    3.61%   12.400   12.303  0.097      22.221
    4  Market Square   36.38%   18.500   15.622  2.878      34.511
    5  Infirmary       12.84%    4.500    3.987  0.513      31.595
    6  Railway Bridge   0.16%    4.400    4.397  0.003      20.195
    7  Moor End            0%        0        0      0           0
       Whole route     40.96%   50.900   47.410  3.490

    Risk is the chance that someone is left. The rest are people on an average night.

    The risk is highest at stop 4, Market Square: 36.38%.

    Each start for a relief bus with room for 12

    #  Joins at        Stranded  Above the best
    1  Depot              0.489               0
    2  University         0.489               0
    3  Theatre Royal      0.489               0  <- here
    4  Market Square      0.533           0.044
    5  Infirmary          2.974           2.485
    6  Railway Bridge     3.488           2.999
    7  Moor End           3.490           3.001
       No relief bus      3.490           3.001

    Both buses, with the relief bus from stop 3, Theatre Royal

    #  Stop              Risk  Waiting  Boarded    Left  On the bus  On relief
    1  Depot               0%    1.600    1.600       0       1.600          0
    2  University          0%    9.500    9.500       0      11.020          0
    3  Theatre Royal       0%   12.400   12.400       0      22.221      0.097
    4  Market Square    7.85%   18.500   18.078   0.422      34.511      2.538
    5  Infirmary        2.35%    4.500    4.432   0.068      31.595      2.476
    6  Railway Bridge  <0.01%    4.400    4.400  <0.001      20.195      1.241
    7  Moor End            0%        0        0       0           0          0
       Whole route      8.90%   50.900   50.411   0.489

    The relief bus should join at stop 3, Theatre Royal.
    That cuts the average number stranded from 3.490 to 0.489.

The whole route's risk is the chance that at least one person is left somewhere that night. Of
starts that tie exactly, the relief bus takes the last, which is the shortest run. If the night bus
alone never leaves anyone on any kind of night, the report says so, and places no relief bus.

With kinds of night, those tables cover all nights together, and the relief bus has one start for
them all. The report then ends with a table like this one, which is for examples/match_day.route.

    Each kind of night

    #  Night       Share    Risk  Stranded  Risk with relief  Stranded with relief  Own start
    1  Quiet      57.14%      0%         0                0%                     0       none
    2  Friday     28.57%  22.48%     0.637             3.21%                 0.047          4
    3  Match day  14.29%  91.07%     5.048            33.94%                 0.903          2

Share is the chance of that kind. The risks and averages are for the whole route on such a night,
first with the night bus alone, and then with the relief bus from the report's start. Own start is
the stop that would be chosen if all nights were of that kind, or `none` if the night bus never
leaves anyone on them. If no relief bus is placed, the last three columns are left out.

`--night NAME` checks the whole route, and then prints the report as if every night were of that
kind. A second `--night`, even with the same name, is a wrong command line.

## A table for a spreadsheet
`--csv` prints one comma-separated table in place of the report. It's in UTF-8, and each line ends
with a line feed. This one is for examples/match_day.route.

    Stop,Name,Risk,Waiting,Left,Risk with relief,Left with relief,Relief joins
    1,Depot,0.0000,1.0000,0.0000,0.0000,0.0000,
    2,Stadium,0.1071,2.6786,0.3107,0.0000,0.0000,here
    3,Old Town,0.0683,3.7857,0.2036,0.0274,0.0566,
    4,Infirmary,0.1561,2.8571,0.3889,0.0475,0.0859,
    ,Whole route,0.1943,10.3214,0.9032,0.0577,0.1425,

- Risk, Waiting and Left are for the night bus alone. The next two are for both buses, from the
  report's start, which is marked `here`. If no relief bus is placed, the last three are empty.
- Figures are rounded to four places, with a half going up, and risks run from 0 to 1. A risk that's
  real is never `0.0000`, so `0.0001` also stands for anything smaller, as `<0.01%` does in the
  report.
- A name is as the report shows it. If it holds a comma or a double quote, it goes in double quotes,
  with each quote inside it doubled. A spreadsheet may run a name that starts with `=`, `+`, `-` or
  `@` as a formula, so if someone else wrote the route, import the Name column as text.
- The table covers all nights together, or just one kind with `--night`.
- `--csv` with `--exact` is a wrong command line, since a spreadsheet takes fractions for dates.

## Exit codes
The exit code is 1 for a mistake in the route. It's 2 for a wrong command line, a `--night` that
isn't one of the route's kinds, or a file that can't be read. It's 3 if the report can't be written,
141 if the report's reader closes the pipe, and 102 if memory runs out.

`--csv` with `--exact`, or a second `--night`, is refused before the route is read. `--csv` or
`--exact` may be given twice.

## Speed
Exact fractions get longer at every stop. On four cores, 30 stops with buses of 60 and 16 take a
second, and 80 stops with buses of 100 and 40 take 35 seconds and 190 MB.

Time and memory go by the capacity, or by the sum of each stop's longest queue if that's less,
however many riders get off. If that's in the hundreds, a long route may take too long, or run out
of memory.

**Long decimals after `off` are slow, so it's best to round chances that you paste from a
spreadsheet.** A route of 40 stops with buses of 80 and 40 took 6 seconds with two places, as in
`0.14`, and 53 seconds with fifteen.

Each entry after `waiting` costs time, even a repeat, so a year of counts is much quicker as
`3:120 4:245` than as 365 numbers.

Twelve kinds take about as long as twelve separate routes. If each kind's chances have an unrelated
denominator, as 1/101 and 1/103 do, the fractions for all nights are twelve times as long. Then
`--exact`, or a route of hundreds of stops, takes two or three times as long as that.

## What's proved, and what's tested
A rule that's proved holds for every route, while one that's tested has only been tried on many.
`stet prove` checks the proofs, and `stet test --scripts` runs the tests.

The proofs compare the program with playing out every possible night, one person at a time. At each
stop, each rider gets off or stays on, and only then does the queue board. Within a kind of night,
every queue and every rider's choice is independent. That's all written in src/meaning.stet, and
src/calendar.stet says how the kinds are weighted.

The rules below are proved for every run that finishes. They stop short of the printed page:
**putting the proved figures and stops into the report's tables and sentences is only tested,** and
so is joining the `--csv` table's fields into lines.

These rules are proved about any route that's accepted:
- It has a stop for each `stop` line, in order, and the capacities that are written. If `relief` is
  left out, it's half the capacity, rounded down. Only comments and blank lines are skipped.
- It has a kind for each `night` line, in order, with the name and odds that are written. The name
  is everything before the `|`.
- Each kind gets its own entry after `off` and `waiting`, or the only one. Any other number of
  entries is refused. With two or more kinds, so is a `waiting` that's just a bare number for each.
- Each count, chance and odds in a `stop` line is read as the number that's written. Only a queue
  with odds of 0 is dropped.
- A chance of getting off is refused if it's above 1, or is a bare whole number other than 0.
- Chances of waiting, or of kinds of night, are refused if they don't add up to 1.

These are proved about the forecast, before any rounding:
- Every risk and average, at each stop and for the whole route, is exactly the one from playing out
  every night. That holds with no relief bus, and with one that joins at any stop.
- Every risk and average over all nights is exactly the kinds' own, weighted by their shares. On a
  route without `night` lines, the weighting changes nothing.
- No bus leaves a stop with more people than its capacity, and the relief bus carries nobody before
  it joins.
- Nobody is left while there's room. The relief bus only takes people when the night bus is full.
- Expected boardings plus expected people left equal expected people waiting, exactly, at every stop
  and for the whole route. A stop's number waiting is the average of the queues given for it.
- After every stop, the chances of all the possible loads add up to exactly 1.
- A stop's risk is never above 1. It's 0 if and only if the average number left there is 0.
- The whole route's risk is never below any stop's, nor above their sum.

These are proved about the advice:
- If the night bus alone can leave someone, the stop with the highest risk is picked, or the first
  of any that tie. A relief bus is then placed, unless its capacity is 0.
- The average stranded is exact for each stop where the relief bus could join. The chosen start
  strands the fewest over all nights, and is the last of any that tie. It never strands more than
  having no relief bus.
- A kind's own start is chosen in the same way, on that kind alone.

These are proved about how figures are written:
- The report writes a figure as an equal fraction, or as the nearest decimal with a half going up.
  But rounding never makes it zero or a certainty: it's written as `<0.001`, `<0.01%` or `>99.99%`
  instead.
- The `--csv` table has eight fields for each stop and for the whole route. Each figure is the true
  one, in its own field, as a plain decimal rounded to four places. A real risk below 0.0001 is
  written as `0.0001`. Unlike the report, it can round a tiny average to `0.0000`, and a risk that
  isn't quite certain to `1.0000`.
- That table's relief fields are empty if and only if the report would place no relief bus.
  Otherwise they're for the one start marked `here`, and no start strands fewer.

These are checked as the program runs, and it would stop if a check failed:
- Reducing a fraction uses the library's greatest common divisor, which isn't proved, so the program
  checks that it divides both terms. The proofs about reading numbers, weighting the kinds and
  writing exact fractions rest on that check.
- The average for the chosen start is worked out twice, from each end of the route, and the two have
  to agree exactly.

The rest is only tested:
- A valid route is accepted, and other mistakes are refused, such as an unusual line break, a
  forgotten `|` or a repeated kind.
- A refusal names the right line and shows what to write.
- The right characters are ignored when kinds' names are compared.
- `--exact`, `--csv` and `--night` give the output that they ask for, a second `--night` is refused,
  and the exit codes are as above.
- The stops' numbers and names are printed correctly, and quoted where `--csv` needs it.
- `--csv` takes the same start as the report when several tie.
- A fraction is in its lowest terms.
- A forecast finishes, with no crash.

The tests compare every row of the exact report and of the `--csv` table with a separate model that
goes person by person. It reaches 8 stops, 12 places, 5 queues a stop and 3 kinds, with chances
written as ratios, percentages or decimals. On a route of 30 stops, the built program agrees with a
forecast in floats, and its `--csv` table with its exact report. On one of 24 stops, its figures for
twelve kinds agree exactly with those of twelve separate routes.
