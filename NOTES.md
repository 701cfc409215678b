# Notes

## Open questions
- **What does `X100` mean, with no decimal point?** ISO 6983-1 leaves that to each machine, and some
  read it as 0.100 mm. Here it's 100 whole units.
- **Where does the cutter start?** The program can't say. Here it's at X0 Y0 Z0, so the first move's
  length, and the overall extent, rest on that.
- **Is an arc that ends a hair from its start a full circle?** Here it's one only if it ends in
  exactly the same direction from its center. So after `G0 X10 Y10`, the line
  `G20 G3 X0.3937 Y0.3937 I0.5` has a length of 0.0000 and passes, though a machine that works to
  0.001 mm may cut a whole 25.4 mm circle, outside the extent. It could be reported as ambiguous
  when its ends are within the tolerance, but that would also fail real arcs as short as that.
- **Should a program with no end fail?** Here it passes, so an empty file is OK, and so is one that
  was cut off in the middle of `X125`, even if it began with `%`. Requiring M2, M30 or a closing `%`
  would catch those, and would fail fragments.
- **Does your machine run what follows a `;`?** Here that's a problem only if it follows a block and
  is nothing but words. So `; G28`, `(note); G28`, `G0 X1;/G28` and `G0 X1; G1 Z-#1` pass as
  comments. Failing the first two would also fail lines that were commented out on purpose.
- **Should a cut with no feed, or with F0, fail?** Here it passes, since its path is known, though
  most machines would stop there.
- **Should arcs be checked after an unsupported code?** Here they aren't, so a G28 or G43 near the
  top leaves the rest with no path and no arc checks, and the check fails. Tracing could start again
  once X, Y and Z have all been given, but the code may have changed what those mean.

## Rules that must always hold
1. Switching between inches and millimeters never moves the cutter.
2. Every segment follows the motion, plane, units, distance mode and feed in force on its line, and
   starts where the one before it ended.
3. An arc whose radii differ by more than my tolerance is rejected, and I'm shown both. One that's
   within my tolerance isn't rejected for its radii.
4. A code that the checker doesn't support is reported, and never skipped.
5. A program with a problem never looks safe: I'm shown no path past a line that wasn't understood,
   and the check fails.
6. The extent holds the whole path, including where an arc bulges past its ends.

## Other rules
- Numbers are rounded to eight decimal places, and a code goes by its value, so `G1.000000001` is G1
  and `G-0` is G0. A number beyond a billion is a problem, and so is a position, center or feed
  beyond a billion millimeters.
- Lengths and positions are printed to the nearest last place, and a tie goes away from zero.
- Letters may be in either case, and blanks may stand between a letter and its number, but not
  inside the number.
- A line's settings apply to its own move and its own F, wherever on the line they stand.
- Two words on a line that contradict each other, such as `G0 G1` or `X1 X2`, are a problem, even if
  they don't affect the path, as with `N10 N20`, `T1 T2`, `M3 M5` or `M8 M9`. A plain repeat isn't,
  and nor is `M7 M8`.
- A feed keeps its real speed when the units change. A cut with no feed is shown as `unset`.
- A move to where the cutter already is gets a row, with a length of zero.
- G80 leaves the motion code in force.
- I, J, K and R aren't modal. An I, J or K that's left out is zero, and the one that's off the plane
  may only be zero. An arc may not have both a center and an R.
- An arc with I, J or K is a full circle only if it ends in exactly the direction from its center
  that it starts in. One given by R can't be a full circle, and no arc may have a radius of zero.
- Radii may differ by exactly the tolerance. Such an arc is measured as a spiral. Its extent holds
  that spiral, and may be too large by up to that difference.
- An R that falls short of half the distance between the ends, by no more than the tolerance, gives
  a half circle. If it's any shorter, the arc is rejected.
- A rejected arc's radii are shown in its line's units, to as many places as show the disagreement.
- A block after the end of the program is a problem, since it would never run. `%` begins the
  program if no block or `%` has come before it, and otherwise ends it.
- After a block, `;` followed by nothing but words is a problem, since some machines would run them.
  So are an unclosed or nested comment, and a carriage return inside a line. A `;` in
  parentheses is just part of that comment.
- On a line that's partly malformed, the malformed parts are reported first, and then each other word
  that's wrong by itself, including those after such a `;`. An unbroken run of stray characters is
  one problem. A comment isn't searched for codes, and an unclosed one takes the rest of its line.
- Only a line that can be read in full is checked for words that contradict each other, a P with no
  G4, or a G4 in an unsupported form.
