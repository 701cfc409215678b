# Notes

## Open questions
- **What does `X100` mean, with no decimal point?** ISO 6983-1 leaves that to each machine, and some
  read it as 0.100 mm. Here it's 100 whole units.
- **Where does the cutter start?** The program can't say. Here it's at X0 Y0 Z0, so the first move's
  length, and the overall extent, rest on that.

## Rules that must always hold
1. Switching between inches and millimeters never moves the cutter.
2. Every segment follows the motion, plane, units, distance mode and feed in force on its line, and
   starts where the one before it ended.
3. An arc whose radii differ by more than my tolerance is rejected, and I'm shown both. One that's
   within my tolerance isn't rejected for its radii.
4. A code that the checker doesn't support is reported, and never skipped.
5. A program with a problem never looks safe: I'm shown no path past a line that wasn't understood,
   and the check fails.
6. The extent holds the whole path, including where an arc bulges past its ends.

## Other rules
- Numbers are rounded to eight decimal places. One beyond a billion is a problem, and so is a
  position, center or feed beyond a billion millimeters.
- Letters may be in either case, and blanks may stand between a letter and its number, but not
  inside the number.
- A line's settings apply to its own move and its own F, wherever on the line they stand.
- Two words on a line that contradict each other, such as `G0 G1` or `X1 X2`, are a problem, even if
  they don't affect the path, as with `N10 N20`, `T1 T2`, `M3 M5` or `M8 M9`. A plain repeat isn't,
  and nor is `M7 M8`.
- A feed keeps its real speed when the units change. A cut with no feed is shown as `unset`, and
  isn't a problem, since its path is known.
- A move to where the cutter already is gets a row, with a length of zero.
- G80 leaves the motion code in force.
- I, J, K and R aren't modal. An I, J or K that's left out is zero, and the one that's off the plane
  may only be zero. An arc may not have both a center and an R.
- An arc with I, J or K is a full circle only if it ends in exactly the direction from its center
  that it starts in. One given by R can't be a full circle, and no arc may have a radius of zero.
- Radii may differ by exactly the tolerance. Such an arc is measured as a spiral. Its extent holds
  that spiral, and may be too large by up to that difference.
- An R that falls short of half the distance between the ends, by no more than the tolerance, gives
  a half circle. If it's any shorter, the arc is rejected.
- A rejected arc's radii are shown in its line's units, to as many places as show the disagreement.
- A block after the end of the program is a problem, since it would never run. A missing end isn't.
  `%` begins the program if no block or `%` has come before it, and otherwise ends it.
- After a block, `;` followed by nothing but words is a problem, since some machines would run them.
  So are an unclosed or nested comment, and a carriage return inside a line.
- On a line that's partly malformed, the malformed parts are reported first, and then each other word
  that's wrong by itself, including those after such a `;`. An unbroken run of stray characters is
  one problem. A comment isn't searched for codes, and an unclosed one takes the rest of its line.
- Only a line that can be read in full is checked for words that contradict each other, a P with no
  G4, or a G4 in an unsupported form.
