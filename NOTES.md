# Notes

## Rules that must always hold
- **Units.** Switching between inches and millimeters never moves the cutter.
- **Segments.** Every segment follows the motion, plane, units, distance mode and feed in force on
  its line. G28 and holes have their own kinds of move, whatever the motion code. Each row starts
  where the row above it ends, with `--moves-only` or without.
- **Arcs.** An arc whose radii differ by more than my tolerance is rejected, and I'm shown both. One
  that's within my tolerance isn't rejected for its radii. An arc too short for a machine to tell
  from a full circle never passes.
- **Holes.** Every hole is cut straight down to the depth in force, and a cycle never moves
  sideways, or rapids downward, below R.
- **Home and the tool's tip.** No path is shown past a move that needs a missing home or a cancelled
  tool length. While the tip's height is lost, only a hole or a G1 that finds it may cut.
- **Unsafe cuts.** A program never passes if it cuts with no feed, a feed of zero, a feed given in
  other units or the spindle stopped, and I still see its whole path. A G84 hole starts the spindle
  for itself.
- **Unsupported codes.** A code that the checker doesn't support is reported, and never skipped.
- **Whole files.** A program that opens with `%` and never ends, or a file with no block, never
  passes.
- **Failing.** A program with a problem never looks safe: I'm shown no path past a line that wasn't
  understood, and the check fails. `--moves-only` never changes which problems are listed, or the
  exit code.
- **Extent.** The extent holds the whole path, including where an arc bulges past its ends. With
  `--moves-only`, a row on which the cutter stands still adds nothing to it.
- **Totals.** A total doesn't drift, however many rows it adds up.

## Other rules

### Reading a line
- Numbers are rounded to eight decimal places, and a code goes by its value, so `G1.000000001` is G1
  and `G-0` is G0. A number beyond a billion is a problem, and so is a position, center or feed
  beyond a billion millimeters.
- Letters may be in either case, and blanks may stand between a letter and its number, but not
  inside the number.
- A line's settings apply to its own move and its own F, wherever on the line they stand.
- Two words on a line that contradict each other, such as `G0 G1` or `X1 X2`, are a problem, even if
  they don't affect the path, as with `N10 N20`, `M3 M5` or `M8 M9`. So are G28 with G53, G43 with
  G49, G98 with G99, and a cycle code with another, G80 or G0 to G3. A plain repeat isn't, and nor
  are `M7 M8` and `G0 G80`.
- An unclosed or nested comment is a problem, and so is a carriage return inside a line. A `;` in
  parentheses is just part of that comment.
- On a line that's partly malformed, the malformed parts are reported first, and then each other
  word that's wrong by itself, including those after a `;` that's a problem. An unbroken run of
  stray characters is one problem. A comment isn't searched for codes, and an unclosed one takes the
  rest of its line.
- Only a line that can be read in full is checked for words that contradict each other, an H, P or Q
  without its code, or a G4, G28, G43, G53, G73 or G83 in an unsupported form. Those are still
  reported after the path has stopped.
- A line that's well written but can't be followed, say for want of a home or a tool length, gets
  just one problem, and none once the path has stopped.

### Moves
- A rapid needs no feed or spindle, and nor does a line that asks for no move. A cut needs both even
  if its length is zero.
- A G0 to G3 on a G28's line sets the motion code for later lines.
- G49 and M6 cancel the tool length and lose the height before their own line's move, so
  `M6 G43 H2 G0 Z15` finds the height again. While the length is cancelled, the Z of a G28 in G90 is
  a problem like any other, and a rapid's Z in G91 isn't.
- A cycle lasts from its code's own line, so a G43 can't share that line. A G4 can't share a hole's
  line, but may stand between holes. So may G18, G19 and G91, if they're undone by the next hole.
- G80 leaves in force the motion code from before the cycle, or none if there was none.

### Arcs
- An arc's I, J, K and R aren't modal. An I, J or K that's left out is zero, and the one that's off
  the plane may only be zero. An arc may not have both a center and an R.
- An arc with I, J or K is a full circle only if it ends in exactly the direction from its center
  that it starts in. One given by R can't be a full circle, and no arc may have a radius of zero.
- The tolerance doesn't change a step. If an arc that "may be a full circle" also has radii that
  disagree, or one that's zero, it's rejected for that instead.
- Radii may differ by exactly the tolerance. An arc whose radii differ is measured as a spiral. Its
  extent holds that spiral, and may be too large by up to that difference.
- An R that falls short of half the distance between the ends, by no more than the tolerance, gives
  a half circle.

### The program's start and end
- A block after the end of the program is a problem, since it would never run. `%` begins the
  program if no block or `%` has come before it, and otherwise ends it.
- A file has "no blocks" if no line has a word outside comments, and then isn't also said to be "cut
  off". Either problem is on the file's last line, or on line 1 if it has none.

### The report
- Lengths and positions are printed to the nearest last place, and a tie goes away from zero.
- A move to where the cutter already is gets a row, with a length of zero, unless `--moves-only` is
  given. The verdict counts a rejected arc even if that option leaves out its row.
- A feed that was given in other units is shown at its real speed. A cut with no feed is shown as
  `unset`.
- A rejected arc's radii are shown in its line's units, to as many places as show the disagreement.
