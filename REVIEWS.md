# Reviews

## 2027-01-08, at ac7ed3d
**No bug found.**

### What was tried
- 1,000 random routes against a new model in exact fractions, with up to 5 stops, 6 places and 3
  kinds. They had ties, odds of 0 and of 100,000, CR LF, `night` and `capacity` lines anywhere, and
  names that look like keywords. Every line matched, in the report (rounded or `--exact`), with
  `--csv` and with `--night`.
- Odd text: a byte order mark, UTF-16, control characters, direction marks, Hebrew and Japanese
  names, quotes and commas, about 40 odd ways to write a number, and 2^56 people at each of 300
  stops.
- Files: both examples cut short at every byte, a route given twice, a link, a pipe, a folder, the
  program's own output as its input, and a full or closed output. Nothing crashed. A cut that leaves
  a valid route is read as that route, since nothing marks a route's end.
- Size: 1,000 stops with buses of 8 and 3 took 3 s, and 80 stops with buses of 100 and 40 took 18 s.
  A year of nights, as 365 kinds on 20 stops with buses of 40 and 12, took 16 to 18 s.
- No real spreadsheet was tried.

### For the owner to decide
Each of these keeps to the written rules, but could hurt a user. The worst is first.

1. **Should a `night` line with a forgotten `|` be refused?** In examples/match_day.route, change
   `night Quiet | odds 4` to `night Quiet odds 4`. It's accepted, as a kind called "Quiet odds 4"
   with odds of 1. The whole route's risk goes from 0.1943 to 0.3401, and the number stranded from
   0.9032 to 1.5806. The report's last table shows the odd name and its share, but `--csv` shows no
   sign of it. Likewise, `night Quiet 80%` and `night Busy 20%` get half the nights each. NOTES.md
   lets a name hold anything but `|`, while its rule 6 says that a mistake is refused.
2. **Should `--csv` mark a name that looks like a formula?** This is already open in NOTES.md. Stops
   named `=1+1`, `+A`, `-5` and `@x` are written bare, and `=HYPERLINK("http://x","Mill")` is only
   quoted. A spreadsheet may run them, so a route from someone else could put a live link in it.
3. **Should README.md warn that long decimals are slow?** 40 stops with buses of 90 and 45 took 7 s
   with two places after `off`, as in `0.14`. With fifteen, as a spreadsheet may give them, it took
   66 s, with no message. README.md's times don't mention this, or that `1/7` is a shorter way to
   write such a chance.
4. **May `--csv` show a risk beside nobody left, or a certainty that isn't one?** With `capacity 2`
   and `stop A | off 0 | waiting 1:999999 3:1`, Risk is `0.0001`, a hundred times the true one, and
   Left is `0.0000`, though the true Left is never below the Risk. With `waiting 1:1 3:999999`, Risk
   is `1.0000`. NOTES.md allows both, and already asks about `0.0001`.
5. **Should two kinds whose names look the same count as a repeat?** `night Fête` is accepted twice
   if one has `ê` as a single character and the other as `e` and an accent. And a kind whose name
   ends in an invisible direction mark isn't found by `--night` with the name as it's printed.
   NOTES.md says that names are compared exactly as they're written.

Two more gaps were tried, which the owner has already settled. With a forgotten `%`,
`waiting 0:50 2:30 15:2` is read as odds. And there's no size limit: ten stops with buses of 300 and
150 took 10 s.

## 2027-01-08, at 74b7e00
**No bug found.** This review looked where the one above didn't. That one's five cases are still
open.

### What was tried
- Larger routes: 60 random ones with 9 to 26 stops, 10 to 32 places and up to 4 kinds, and with odds
  near 2^64 and beyond. `--exact` matched a new model that works modulo a large prime, for the night
  bus alone, the chosen start and up to three others. All 14,690 fractions, of up to 13,000
  characters, were in lowest terms. The stops' and starts' rounded figures, and `--csv`, agreed with
  them, and each kind's own start that was tried was the one that `--night` chose.
- Slips: 30,000 routes with one to three random edits, against a separate reader. The two accepted
  the same 5,475, and named the same line wherever a line was wrong by itself. A refused route never
  printed a report, and nothing crashed.
- Names with no-break spaces, joiners or direction isolates, and one of 100,000 letters. Kinds
  called `-`, `-1`, `--csv` and `a=b` with `--night`, and a file whose name isn't UTF-8.
- Surroundings: a terminal, pipes that don't block, an input or a reader that stalls for two
  minutes, a closed input, a limit on the output's size, one core, and a route replaced during the
  run. Each gave the whole report or the right exit code. An interrupt ends it at once, with no
  report.
- Time: 365 kinds on 20 stops, each with its own measured `off` such as `3/17`, took 16 s. Kinds
  together were never slower than as separate routes, even with `--exact`. 5,000 kinds on 6 stops
  took 2 s. `--exact` on 1,000 stops took 32 s, and printed 286 MB.
- Not tried: a real spreadsheet, since there was none to hand, and a route that slowly uses up all
  the memory.

### For the owner to decide
Each of these keeps to the written rules, but could hurt a user. The worst is first.

1. **Should the report say which stops have one entry for all kinds?** A forgotten `;` pools a
   stop's counts, which is just what README.md warns against. In its example with `night 2 May` and
   `night 9 May`, write Mill's `waiting 2 ; 8` as `waiting 2 8`. It's accepted, and the number
   stranded falls from 3.000 to 1.500, and the risk from 50% to 25%. The whole route's Waiting is
   the same, and there's no warning. The same goes for a row of past nights' counts that's pasted
   with spaces or tabs between them. It can't just be refused, since one entry for all is allowed.
2. **Should `off 1` have to be written as `100%`?** With `capacity 10`,
   `stop Depot | off 0 | waiting 8` and `stop Mill | off 1% | waiting 8`, the risk is `>99.99%`.
   Leave out the `%`, or mean "one rider gets off", and the bus empties at Mill: "Nobody is ever
   left behind, so no relief bus is needed." `off 2` is refused, so this is the one whole number
   that gets through. The owner has settled a forgotten `%` after `waiting`, but not after `off`.
3. **Should a second `--night` be refused?** On examples/match_day.route,
   `--csv --night "Match day" --night Quiet` prints the table for Quiet alone, with exit code 0.
   Every risk is `0.0000`, though Match day's is 0.9107, and the table doesn't name its kind. The
   first name isn't even checked, so `--night Monday --night Quiet` succeeds too. Neither README.md
   nor NOTES.md says that the last one wins.
4. **Is it all right that a year of raw counts is five times as slow?** README.md names this gap.
   40 stops with buses of 80 and 40, and 365 numbers after each `waiting`, took 71 s. The same
   counts written as `3:120 4:245` took 14 s, and gave the same report.
