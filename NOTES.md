# Notes

## Open questions
None.

## Rules that must always hold
1. No bus ever carries more people than its capacity.
2. Riders get off before others board, and nobody is left while a bus at the stop has room.
3. Everyone is counted once: expected boardings plus expected people left equal expected people
   waiting, exactly.
4. Every chance and average is exact, and a risk that's real is never shown as zero.
5. The relief bus has one start for all kinds of night, which is where it leaves the fewest people
   stranded on average over all nights.
6. A route with a mistake in it, or a slip that README.md lists, is refused and never guessed at.
   That's so wherever its `night` lines come, and whichever output is asked for. Whatever a slip was
   meant to say can be written another way.
7. Every risk and average over all nights is exactly the kinds' own figures, weighted by their
   shares. So a route without `night` lines has the figures of its one kind.
8. The whole route's risk is the exact chance that at least one person is left somewhere that night.
   It's never below any stop's risk, nor above their sum.
9. The `--csv` table comes from the same forecast and the same start as the report. Every line of it
   has eight fields, and every figure is a plain decimal, which a spreadsheet reads as a number.

## Other rules
- Each bus is empty when it reaches its first stop, and runs from there to the end of the route.
- Riders on the relief bus get off with the same chance as those on the night bus.
- An early start costs nothing, so the smallest gain sends the relief bus out sooner.
- Nobody arrives or gives up between the two buses, and nobody who is left walks on to another stop.
- Figures are rounded only when they're printed, each by itself. So rounded columns may not add up
  in the last digit.
- A line ends with LF or CR LF. Any other line break inside it, such as a lone CR or U+2028, is a
  mistake, even in a comment.
- Only a whole line can be a comment.
- A name may hold anything but `|` or a line break, and a stop's name may repeat.
- The direction marks are U+200E, U+200F and U+061C. A name is printed without them, but with any
  spaces beside them. Any other control character, even a tab, is shown as U+FFFD.
- The spaces that are ignored at the ends of a kind's name are all of Unicode's.
- In looking for a forgotten `|`, direction marks are ignored, any Unicode space ends a word, and
  `Odds` isn't `odds`.
- A wrong number of entries or a forgotten `;` is only reported once every line has been read. A
  wrong total of the kinds' chances has no line number.
- A number of people can be up to 2^56, and a route has no other limit.
