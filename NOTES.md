# Notes

## Open questions
None.

## Rules that must always hold
1. No bus ever carries more people than its capacity.
2. Riders get off before others board, and nobody is left while a bus at the stop has room.
3. Everyone is counted once: expected boardings plus expected people left equal expected people
   waiting, exactly.
4. Every chance and average is exact, and a risk that's real is never shown as zero.
5. The relief bus has one start for all kinds of night, which is where it leaves the fewest people
   stranded on average over all nights.
6. A route with a mistake in it is refused, and never guessed at.
7. Every risk and average over all nights is exactly the kinds' own figures, weighted by their
   shares. So a route without `night` lines has the figures of its one kind.
8. The whole route's risk is the exact chance that at least one person is left somewhere that night.
   It's never below any stop's risk, nor above their sum.
9. Every line of the `--csv` table has eight fields, and every figure in it is a plain decimal,
   which a spreadsheet reads as a number.
10. The `--csv` table comes from the same forecast and the same start as the report.
11. A route with a slip that README.md lists is refused, wherever its `night` lines come and
    whichever output is asked for. Whatever was meant can be written another way.

## Other rules
- Each bus is empty when it reaches its first stop, and runs from there to the end of the route.
- A night is of one kind from the first stop to the last. Within a kind, the queues at different
  stops are independent, and so is each rider's choice to get off. Riders on the relief bus get off
  with the same chance as those on the night bus.
- An early start costs nothing, so the smallest gain sends the relief bus out sooner.
- After a `:` or `odds`, bare whole numbers are odds, even if a `%` was forgotten:
  `waiting 0:50 2:30` is 50 to 30.
- The relief bus picks up only those whom the night bus refused. Nobody arrives or gives up between
  the two, and nobody who is left walks on to another stop.
- Figures are rounded only when they're printed, each by itself, with a half going up. So rounded
  columns may not add up in the last digit. A risk that's just short of certain is `>99.99%` in the
  report, and `1.0000` with `--csv`. There a tiny average is `0.0000`, even if its risk isn't.
- With `--csv`, a tiny real risk is `0.0001`, and a name such as `=1+1` is written as the report
  shows it, with no mark.
- `--csv` with `--exact` is refused before the route is read, and so is a second `--night`. `--csv`
  or `--exact` may be given twice.
- If stops tie for the highest risk, the first is named.
- If the night bus alone never leaves anyone on any kind of night, the report says so, and places no
  relief bus.
- A line ends with LF or CR LF. Any other line break inside it, such as a lone CR or U+2028, is a
  mistake, even in a comment.
- Only a whole line can be a comment. A stop's name may repeat, and may hold anything but `|` or a
  line break. Its invisible direction marks aren't printed, and any other control character, even a
  tab, is shown as U+FFFD.
- A kind's name follows the same rules, but can't repeat. In comparing kinds' names, with each other
  or with `--night`, only U+200E, U+200F and U+061C are ignored, and then any Unicode spaces at the
  ends. So `Friday` isn't `friday`. A name is still printed with the spaces beside such a mark.
- In looking for a forgotten `|`, those marks are ignored too, any Unicode space ends a word, and
  `Odds` isn't `odds`.
- `night` lines may come anywhere, so a wrong number of entries or a forgotten `;` is only reported
  once every line has been read. A wrong total of the kinds' chances has no line number.
- A number of people can be up to 2^56, and a route has no other limit. Time and memory go by the
  capacity, or by the sum of each stop's longest queue if that's less, however many riders get off.
  If that's in the hundreds, a long route may take too long, or run out of memory.
