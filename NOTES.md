# Notes

## Open questions
- Should a G84 hole at S0 pass? The ticket lets off every G84 hole, since tapping starts the
  spindle, so it does. But at S0 the tap still wouldn't turn.

## Rules that must always hold
1. Switching between inches and millimeters never moves the cutter.
2. Every segment follows the motion, plane, units, distance mode and feed in force on its line, and
   starts where the one before it ended. G28 and holes have their own kinds of move, whatever the
   motion code.
3. An arc whose radii differ by more than my tolerance is rejected, and I'm shown both. One that's
   within my tolerance isn't rejected for its radii.
4. A code that the checker doesn't support is reported, and never skipped.
5. A program with a problem never looks safe: I'm shown no path past a line that wasn't understood,
   and the check fails.
6. The extent holds the whole path, including where an arc bulges past its ends. With
   `--moves-only`, a row on which the cutter stands still adds nothing to it.
7. An arc too short for a machine to tell from a full circle never passes.
8. A program that opens with `%` and never ends, or a file with no block, never passes.
9. A program that cuts with no feed, or a feed of zero, never passes, and I still see its whole
   path.
10. Every hole is cut straight down to the depth in force, and a cycle never moves sideways, or
    rapids downward, below R.
11. No path is shown past a move that needs a missing home or a cancelled tool length.
12. Each row that I'm shown starts where the row above it ends, with `--moves-only` or without.
13. `--moves-only` never changes which problems are listed, or the exit code, and no row is left out
    without it.
14. While the tip's height is lost, only a hole or a G1 that finds it may cut.
15. A program that cuts with the spindle stopped never passes, and I still see its whole path. A G84
    hole starts the spindle for itself.
16. A program that cuts with a feed given in other units never passes, and I still see its whole
    path.
17. A total doesn't drift, however many rows it adds up.

## Other rules
- Numbers are rounded to eight decimal places, and a code goes by its value, so `G1.000000001` is G1
  and `G-0` is G0. A number beyond a billion is a problem, and so is a position, center or feed
  beyond a billion millimeters.
- Lengths and positions are printed to the nearest last place, and a tie goes away from zero.
- Letters may be in either case, and blanks may stand between a letter and its number, but not
  inside the number.
- A line's settings apply to its own move and its own F, wherever on the line they stand.
- Two words on a line that contradict each other, such as `G0 G1` or `X1 X2`, are a problem, even if
  they don't affect the path, as with `N10 N20`, `T1 T2`, `M3 M5` or `M8 M9`. A plain repeat isn't,
  and nor is `M7 M8`.
- These contradict each other too: G28 and G53, G43 and G49, G98 and G99, and a cycle code with
  another, G80 or G0 to G3. `G0 G80` and `M6 G43 H1` don't.
- A feed that was given in other units is shown at its real speed. A cut with no feed is shown as
  `unset`.
- Each straight or circular cut with no feed in force, or a feed of zero, is one problem on its
  line, "no feed", even if its length is zero. It's shown and counted like any other cut. A rejected
  arc is reported only for its rejection, and a hole only once. A rapid needs no feed, and nor does
  a line that asks for no move.
- A cut that needs a new F, or has the spindle stopped, goes like one with no feed.
- M5 stops the spindle even if no M3 or M4 came first, and it's still stopped after a G84 hole.
- A move to where the cutter already is gets a row, with a length of zero. `--moves-only` leaves it
  out of the rows, totals and extents. That goes by the real position and not the printed one, and
  each row of a G28 or a hole is judged by itself. Its line takes effect and is checked as usual.
- `--moves-only` also leaves out the row of a rejected arc that ends exactly where it starts. Its
  problem is still listed, and the verdict still counts it among the rejected arcs.
- G80 ends any cycle, and leaves in force the motion code from before it, or none if there was none.
- A G0 to G3 on a G28's line sets the motion code for later lines. G53 counts only on its own line.
- G49 and M6 cancel the tool length for their own line's move too. While it's cancelled, the Z of a
  G28 in G90 is a problem like any other, and a rapid's Z in G91 isn't.
- G49 and M6 lose the height before their own line's move, so `M6 G43 H2 G0 Z15` finds it again. An
  arc from a lost height stops the path, and isn't checked for its radii.
- A cycle lasts from its code's own line, so a G43 can't share that line. A G4 can't share a hole's
  line, but may stand between holes. So may G18, G19 and G91, if they're undone by the next hole.
- A hole may start exactly at R.
- A line that's well written but can't be followed, say for want of a home or a tool length, gets
  just one problem, and none once the path has stopped.
- An arc's I, J, K and R aren't modal. An I, J or K that's left out is zero, and the one that's off
  the plane may only be zero. An arc may not have both a center and an R.
- An arc with I, J or K is a full circle only if it ends in exactly the direction from its center
  that it starts in. One given by R can't be a full circle, and no arc may have a radius of zero.
- A step is 0.001 mm on a line in millimeters and 0.0001 inch on a line in inches, whatever the
  tolerance. An arc or helix with I, J or K "may be a full circle", and is rejected, if it would
  sweep less than half a turn and ends less than a step from its start along both axes of its plane.
  If its radii disagree or one is zero, it's rejected for that instead. This doesn't apply to an R.
- Radii may differ by exactly the tolerance. Such an arc is measured as a spiral. Its extent holds
  that spiral, and may be too large by up to that difference.
- An R that falls short of half the distance between the ends, by no more than the tolerance, gives
  a half circle. If it's any shorter, the arc is rejected.
- A rejected arc's radii are shown in its line's units, to as many places as show the disagreement.
- A block after the end of the program is a problem, since it would never run. `%` begins the
  program if no block or `%` has come before it, and otherwise ends it.
- A program that `%` begins is "cut off" if the file runs out with no M2, M30 or closing `%`. A file
  has "no blocks" if no line has a word outside comments, and then isn't also said to be cut off.
  Either is listed last, on the file's last line, or on line 1 if it has none. Neither stops the
  path, and neither is added if the path has already stopped.
- After a block, `;` followed by nothing but words is a problem, since some machines would run them.
  So are an unclosed or nested comment, and a carriage return inside a line. A `;` in
  parentheses is just part of that comment.
- On a line that's partly malformed, the malformed parts are reported first, and then each other
  word that's wrong by itself, including those after such a `;`. An unbroken run of stray characters
  is one problem. A comment isn't searched for codes, and an unclosed one takes the rest of its
  line.
- Only a line that can be read in full is checked for words that contradict each other, an H, P or Q
  without its code, or a G4, G28, G43, G53, G73 or G83 in an unsupported form. Those are still
  reported after the path has stopped.
