# Notes

## Open questions
- **Should it cost anything to send the relief bus early?** SPEC.md counts only the people
  stranded. By that measure an earlier start is never worse, since a rider who takes a place early
  keeps at most one other person out of it. So the first stop is always among the best. Of the
  starts that tie exactly, the program picks the last, which is the shortest run, and it prints what
  every later start would cost.
- **How large is the relief bus?** SPEC.md says only that it's smaller. The supervisor may give its
  capacity. Otherwise it's half that of the night bus, rounded down.

## Rules that must always hold
1. No bus ever carries more people than its capacity.
2. Riders get off before others board, and nobody is left while a bus at the stop has room.
3. Everyone is counted once: expected boardings plus expected people left equal expected people
   waiting, exactly.
4. Every chance and average is exact, and a risk that's real is never shown as zero.
5. The relief bus is placed where it leaves the fewest people stranded on average.
6. A route with a mistake in it is refused, and never guessed at.
