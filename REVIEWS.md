# Reviews

## 2027-01-08, at ac7ed3d
**No bug found.**

### What was tried
- 1,000 random routes against a new model in exact fractions, with up to 5 stops, 6 places and 3
  kinds. They had ties, odds of 0 and of 100,000, CR LF, `night` and `capacity` lines anywhere, and
  names that look like keywords. Every line matched, in the report (rounded or `--exact`), with
  `--csv` and with `--night`.
- Odd text: a byte order mark, UTF-16, control characters, direction marks, Hebrew and Japanese
  names, quotes and commas, about 40 odd ways to write a number, and 2^56 people at each of 300
  stops.
- Files: both examples cut short at every byte, a route given twice, a link, a pipe, a folder, the
  program's own output as its input, and a full or closed output. Nothing crashed. A cut that leaves
  a valid route is read as that route, since nothing marks a route's end.
- Size: 1,000 stops with buses of 8 and 3 took 3 s, and 80 stops with buses of 100 and 40 took 18 s.
  A year of nights, as 365 kinds on 20 stops with buses of 40 and 12, took 16 to 18 s.
- No real spreadsheet was tried.

### For the owner to decide
Each of these keeps to the written rules, but could hurt a user. The worst is first.

1. **Should a `night` line with a forgotten `|` be refused?** In examples/match_day.route, change
   `night Quiet | odds 4` to `night Quiet odds 4`. It's accepted, as a kind called "Quiet odds 4"
   with odds of 1. The whole route's risk goes from 0.1943 to 0.3401, and the number stranded from
   0.9032 to 1.5806. The report's last table shows the odd name and its share, but `--csv` shows no
   sign of it. Likewise, `night Quiet 80%` and `night Busy 20%` get half the nights each. NOTES.md
   lets a name hold anything but `|`, while its rule 6 says that a mistake is refused.
2. **Should `--csv` mark a name that looks like a formula?** This is already open in NOTES.md. Stops
   named `=1+1`, `+A`, `-5` and `@x` are written bare, and `=HYPERLINK("http://x","Mill")` is only
   quoted. A spreadsheet may run them, so a route from someone else could put a live link in it.
3. **Should README.md warn that long decimals are slow?** 40 stops with buses of 90 and 45 took 7 s
   with two places after `off`, as in `0.14`. With fifteen, as a spreadsheet may give them, it took
   66 s, with no message. README.md's times don't mention this, or that `1/7` is a shorter way to
   write such a chance.
4. **May `--csv` show a risk beside nobody left, or a certainty that isn't one?** With `capacity 2`
   and `stop A | off 0 | waiting 1:999999 3:1`, Risk is `0.0001`, a hundred times the true one, and
   Left is `0.0000`, though the true Left is never below the Risk. With `waiting 1:1 3:999999`, Risk
   is `1.0000`. NOTES.md allows both, and already asks about `0.0001`.
5. **Should two kinds whose names look the same count as a repeat?** `night Fête` is accepted twice
   if one has `ê` as a single character and the other as `e` and an accent. And a kind whose name
   ends in an invisible direction mark isn't found by `--night` with the name as it's printed.
   NOTES.md says that names are compared exactly as they're written.

Two more gaps were tried, which the owner has already settled. With a forgotten `%`,
`waiting 0:50 2:30 15:2` is read as odds. And there's no size limit: ten stops with buses of 300 and
150 took 10 s.
