# Notes

## Open questions
- **Should it cost anything to send the relief bus early?** SPEC.md counts only the people
  stranded. By that measure an earlier start is never worse, since a rider who takes a place early
  keeps at most one other person out of it. So the first stop is always among the best. Of the
  starts that tie exactly, the program picks the last, which is the shortest run, and it prints what
  every later start would cost.
- **How large is the relief bus?** SPEC.md says only that it's smaller. The supervisor may give its
  capacity. Otherwise it's half that of the night bus, rounded down.
- **Should a forgotten `%` be caught?** `waiting 0:50 2:30` is read as odds of 50 to 30, and `off 1`
  as everyone getting off. Asking for chances everywhere would catch those slips, but would rule out
  counts from past nights.
- **Should a route that's too large be refused?** SPEC.md gives no limit, so none is set. Two stops
  that can fill a bus of 1,000 take half a minute, and larger ones run on with no message, or run
  out of memory. A limit on the capacity would refuse them at once.

## Rules that must always hold
1. No bus ever carries more people than its capacity.
2. Riders get off before others board, and nobody is left while a bus at the stop has room.
3. Everyone is counted once: expected boardings plus expected people left equal expected people
   waiting, exactly.
4. Every chance and average is exact, and a risk that's real is never shown as zero.
5. The relief bus is placed where it leaves the fewest people stranded on average.
6. A route with a mistake in it is refused, and never guessed at.

## Other rules
- Each bus is empty when it reaches its first stop, and runs from there to the end of the route.
- The queues at different stops are independent, and so is each rider's choice to get off. Riders on
  the relief bus get off with the same chance as those on the night bus.
- The relief bus picks up only those whom the night bus refused. Nobody arrives or gives up between
  the two, and nobody who is left walks on to another stop.
- Figures are rounded only when they're printed, each by itself, with a half going up. So rounded
  columns may not add up in the last digit. A risk that's just short of certain is `>99.99%`.
- If stops tie for the highest risk, the first is named.
- If the night bus alone never leaves anyone, the report says so, and places no relief bus.
- A line ends with LF or CR LF. Any other line break inside it, such as a lone CR or U+2028, is a
  mistake, even in a comment.
- Only a whole line can be a comment. A stop's name may repeat, and may hold anything but `|` or a
  line break. Its invisible direction marks aren't printed, and any other control character, even a
  tab, is shown as U+FFFD.
- A number of people can be up to 2^56, and a route has no other limit. Time and memory go by the
  capacity, or by the sum of each stop's longest queue if that's less, however many riders get off.
  If that's in the hundreds, a long route may take too long, or run out of memory.
