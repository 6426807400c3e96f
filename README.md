# Left at the Night Stop

Finds the exact chance that a filling night bus leaves someone behind at each stop, and where a
smaller relief bus should join the route.

    stet build
    tmp/main examples/saturday.route
    tmp/main --exact examples/saturday.route    # fractions in lowest terms, with no rounding

## The route
This is examples/saturday.route. To read a route from standard input, name it as `-`.

    # The last bus on a Saturday
    capacity 40
    relief 12

    stop Depot          | off 0    | waiting 0:50% 2:30% 5:20%
    stop University     | off 5%   | waiting 4:25% 9:50% 16:25%
    stop Theatre Royal  | off 10%  | waiting 6:50% 14:30% 26:20%
    stop Market Square  | off 15%  | waiting 10:25% 18:50% 28:25%
    stop Infirmary      | off 1/5  | waiting 2:3 12:1
    stop Railway Bridge | off 1/2  | waiting 0 0 3 4 15
    stop Moor End       | off 100% | waiting 0

- `capacity` is the most that the night bus carries. `relief` is the same for the relief bus, and
  has to be smaller. Left out, it's half the capacity, rounded down. At 0, no relief bus is tried.
- `off` is the chance that each rider gets off at that stop, written as `20%`, `0.2` or `1/5`.
- `waiting` lists each number of people who may be there, with its odds. Give chances that add up
  to exactly 1, or else whole numbers: `2:3 12:1` is 2 people on three nights in four. A number
  alone has odds of 1, so `0 0 3 4 15` can be the counts from five past nights.

## The report

    The night bus alone, with room for 40

    #  Stop              Risk  Waiting  Boarded   Left  On the bus
    1  Depot               0%    1.600    1.600      0       1.600
    2  University          0%    9.500    9.500      0      11.020
    3  Theatre Royal    3.61%   12.400   12.303  0.097      22.221
    4  Market Square   36.38%   18.500   15.622  2.878      34.511
    5  Infirmary       12.84%    4.500    3.987  0.513      31.595
    6  Railway Bridge   0.16%    4.400    4.397  0.003      20.195
    7  Moor End            0%        0        0      0           0
       Whole route              50.900   47.410  3.490

    Risk is the chance that someone is left. The rest are people on an average night.

    The risk is highest at stop 4, Market Square: 36.38%.

    Each start for a relief bus with room for 12

    #  Joins at        Stranded  Above the best
    1  Depot              0.489               0
    2  University         0.489               0
    3  Theatre Royal      0.489               0  <- here
    4  Market Square      0.533           0.044
    5  Infirmary          2.974           2.485
    6  Railway Bridge     3.488           2.999
    7  Moor End           3.490           3.001
       No relief bus      3.490           3.001

    Both buses, with the relief bus from stop 3, Theatre Royal

    #  Stop              Risk  Waiting  Boarded    Left  On the bus  On relief
    1  Depot               0%    1.600    1.600       0       1.600          0
    2  University          0%    9.500    9.500       0      11.020          0
    3  Theatre Royal       0%   12.400   12.400       0      22.221      0.097
    4  Market Square    7.85%   18.500   18.078   0.422      34.511      2.538
    5  Infirmary        2.35%    4.500    4.432   0.068      31.595      2.476
    6  Railway Bridge  <0.01%    4.400    4.400  <0.001      20.195      1.241
    7  Moor End            0%        0        0       0           0          0
       Whole route              50.900   50.411   0.489

    The relief bus should join at stop 3, Theatre Royal.
    That cuts the average number stranded from 3.490 to 0.489.

Of starts that tie exactly, the relief bus takes the last, which is the shortest run.

The exit code is 1 for a mistake in the route, 2 for a wrong command line or a file that can't be
read, and 3 if the report can't be written.

Exact fractions get longer at every stop. On four cores, 30 stops with buses of 60 and 16 take a
second, and 80 stops with buses of 100 and 40 take 35 seconds and 190 MB.

## What's proved, and what's tested
Proved, for every forecast that finishes:
- Boarding never takes a bus over the capacity that it's given, and leaves nobody while there's
  room. The relief bus only takes people when the night bus is full.
- At every stop, expected boardings plus expected people left equal expected people waiting,
  exactly, and that is the average of the stop's own odds.
- After every stop, the chances of all the possible loads add up to exactly 1.
- A stop's risk is never above 1, and is 0 just when the average number left there is 0.
- Of the averages worked out for the relief bus's starts, the one chosen is the lowest, and the last
  of any that tie. Working out those averages is only tested.

Checked whenever a relief bus is placed: the average for the chosen start is worked out twice, from
each end of the route, and the two have to agree exactly.

Only tested:
- That riders get off before others board, and that each risk and average has the right value. On
  small routes they equal those from playing out every possible night, person by person. On a route
  of 30 stops they agree with a separate forecast in floats.
- Reading the route, the totals for the whole route, rounding, and the report itself.
