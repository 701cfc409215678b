# toolpath

`toolpath` lets a machinist check a milling program before it touches metal. It reads a program in
ISO 6983-1, commonly called G-code, and prints the path that the cutter would follow: each straight
or circular segment with its source line and length, and then the totals and the extent.

It also lists what could make the program unsafe, such as an arc whose radii disagree, or a cut with
no feed or with the spindle stopped. It reports every code that it doesn't support, and never skips
one. Read [its limits](#limits) before you trust a pass.

## Checking a program

From this folder, build the command and give it a file:

    stet build -o tmp/toolpath
    tmp/toolpath examples/plate.nc

It prints this report:

```text
Lengths: mm. Feeds: mm/min. Arc tolerance: 0.01 mm.

  line  move    modes           to X       to Y       to Z     length       feed
        start                 0.0000     0.0000     0.0000
     4  rapid   XY mm abs    10.0000    10.0000     5.0000    15.0000
     5  line    XY mm abs    10.0000    10.0000    -1.0000     6.0000     300.00
     6  line    XY mm abs    50.0000    10.0000    -1.0000    40.0000     300.00
     7  arc ccw XY mm abs    50.0000    30.0000    -1.0000    31.4159     300.00
          center X50.0000 Y20.0000, radius 10.0000, sweep 180.000 degrees
     8  line    XY in inc    24.6000    30.0000    -1.0000    25.4000     304.80
     9  rapid   XY mm abs    24.6000    30.0000     5.0000     6.0000

                 segments     length
rapid                   2    21.0000
cutting                 4   102.8159
total                   6   123.8159

overall extent        min        max       size
X                  0.0000    60.0000    60.0000
Y                  0.0000    30.0000    30.0000
Z                 -1.0000     5.0000     6.0000

cutting extent        min        max       size
X                 10.0000    60.0000    50.0000
Y                 10.0000    30.0000    20.0000
Z                 -1.0000     5.0000     6.0000

OK: no problems found.
```

Each row starts where the one above it ends. `modes` gives the plane, units and distance mode in
force on that line. The numbers are all in the report's units, whichever the program was using.
A total is the exact sum of its rows' lengths, each worked out to about 15 digits, and is rounded
only to be printed.

### Options

| Argument | Meaning |
|-|-|
| `FILE` | The program, or `-` for standard input |
| `-t`, `--tolerance LENGTH` | How far an arc's radii may differ, as in `0.002mm` or `0.0005in`. A bare number is in millimeters. The default is 0.01 mm |
| `-u`, `--report-units mm\|inch` | The report's units, `mm` by default. This doesn't affect how the program is read |
| `--home X,Y,Z` | Machine zero in the program's coordinates, as in `-300,-200,6in`. Each is written like a tolerance, but may be negative. The cutter starts there, and G28 and G53 need it |
| `--moves-only` | Leaves out each row that ends exactly where it starts, except a full circle. Such a row isn't printed, and counts in neither the totals nor the extents. The problems and the exit code stay the same |

## When something is wrong

Problems are listed on standard error, after the report. The exit code is 0 if there are none, 1 if
there are some, and 2 if the program couldn't be checked. If the report's reader quits early, as
`head` does, the check stops there with 141, and lists no problems.

    $ printf 'G2 X10 I4\nG41\nG1 X20\n' | tmp/toolpath - > /dev/null
    line 1: arc rejected: start radius 4.0000 mm and end radius 6.0000 mm differ by more than the tolerance, 0.0100 mm
    line 2: unsupported code G41

A [rejected arc](#arcs) or an [unsafe cut](#feeds-and-the-spindle) has a known end, so the path goes
on from there. After any other problem on a line the cutter could be anywhere, so the path stops at
that line. Later lines are still checked for unsupported and malformed words, but their arcs aren't
checked. A malformed word doesn't hide the unsupported codes beside it.

## A CAM program

This is examples/bracket.nc, which goes home, sets a tool length and drills:

```text
%
O1001 (A bracket with two holes)
G90 G94 G17 G49 G40 G80 G21
G28 G91 Z0.
G90
T1 M06
G00 X20. Y20.
G43 Z15. H01
G98 G83 Z-18. R5. Q4. F200.
X60.
G80
G28 G91 Z0.
M30
%
```

`tmp/toolpath examples/bracket.nc --home -300,-200,6in` gives it these rows:

```text
  line  move    modes           to X       to Y       to Z     length       feed
        start              -300.0000  -200.0000   152.4000
     4  rapid   XY mm inc  -300.0000  -200.0000   152.4000     0.0000
     4  rapid   XY mm inc  -300.0000  -200.0000   152.4000     0.0000
     7  rapid   XY mm abs    20.0000    20.0000   152.4000   388.3298
     8  rapid   XY mm abs    20.0000    20.0000    15.0000   137.4000
     9  rapid   XY mm abs    20.0000    20.0000    15.0000     0.0000
     9  rapid   XY mm abs    20.0000    20.0000     5.0000    10.0000
     9  line    XY mm abs    20.0000    20.0000   -18.0000    23.0000     200.00
     9  rapid   XY mm abs    20.0000    20.0000    15.0000    33.0000
    10  rapid   XY mm abs    60.0000    20.0000    15.0000    40.0000
    10  rapid   XY mm abs    60.0000    20.0000     5.0000    10.0000
    10  line    XY mm abs    60.0000    20.0000   -18.0000    23.0000     200.00
    10  rapid   XY mm abs    60.0000    20.0000    15.0000    33.0000
    12  rapid   XY mm inc    60.0000    20.0000    15.0000     0.0000
    12  rapid   XY mm inc    60.0000    20.0000   152.4000   137.4000
```

`--moves-only` leaves out the four whose length is zero. It goes by the cutter's real position, so a
move too short to show in print keeps its row. A line that loses its row still takes effect, and is
checked as usual, so an unsafe cut or a rejected arc that goes nowhere is still listed as a problem.

## What's checked

### Arcs

An arc is rejected if its start and end lie at distances from its center that differ by more than
the tolerance, or if its R is too short to reach both ends by more than that.

An arc with I, J or K is also rejected if it would sweep less than half a turn, and ends less than a
step from its start along both axes of its plane, since a machine may cut a full circle there. A
step is 0.001 mm, or 0.0001 inch on a line in inches.

A rejected arc is marked in the path and left out of the totals, and the path goes on from its end.

### Feeds and the spindle

A cut or hole is unsafe if one of these applies. It's shown and counted as usual, and is reported
for the first that does. A rejected arc is reported only for its rejection.

1. It has no feed in force, or a feed of zero.
2. It needs a new F, since its feed was given in other units than its own line's. Switching units
   and back between cuts needs none.
3. The spindle is stopped.

M5 always stops the spindle, and so does M6 once there has been an M3 or M4. It stays stopped until
the next M3 or M4, which may share the M6's line. It's also stopped while the S in force is zero. A
G84 hole is let off, since tapping starts the spindle, but only for that hole. A program that never
mentions the spindle is unaffected.

### Home

G28 gives two rapids: one to the point that it names, and one that takes only the named axes home.
It neither needs nor changes the motion code. G53 measures only its own line's X, Y and Z from home,
and needs G90 and G0. Both need `--home` and an X, Y or Z, and can't take I, J, K or R.

### Tool length and the tip's height

G43 applies a tool length, and needs a whole H above zero on its line. The path is the tool tip's,
so it shifts nothing. Once G43 has been used, G49 or M6 cancels the length until the next G43, which
may share the M6's line. While it's cancelled, a hole is a problem, as is any other Z in G90 but
G53's.

Once an earlier line has had G43, each G49 or M6 also loses the tip's height, even beside a G43.
Only a G0 or G1 move with a Z in G90, and the length in force, finds it again. G28, G53 and holes
don't. Until then, any other G1, G2 or G3 move is a problem, and stops the path.

### Drilling

G73 and G81 to G85 begin a cycle, which lasts until G80 or G0 to G3. While it lasts, each line with
a cycle code, X, Y, Z or R drills a hole. Z is the depth, and R the level where cutting begins. The
first hole needs both, and they keep their real lengths until the cycle ends. A hole gives these
rows, even at zero length unless `--moves-only` is given:

1. A rapid to its X and Y, at the cutter's height.
2. A rapid to R.
3. A line to Z.
4. For G84 and G85 only, a line back to R.
5. A rapid to R under G99, or under G98 to the cutter's height from before the cycle's first hole.

A hole needs G17, G90 and a Z below R, and the cutter mustn't start it below R. A line with G73 or
G83 needs a Q above zero, and no other may have one. A line with a cycle code may have a P, its
dwell. I, J, K, G28, G43 and G53 are problems while a cycle lasts.

### Whole files

A file with no blocks fails, and so does a program that opens with `%` and runs out with no M2, M30
or closing `%`, since it may have been cut off. Either is listed last, unless the path has already
stopped, and the whole path is still shown.

If a file's very last byte is a DOS end mark, 0x1a, it's checked as if that weren't there.

## The supported subset

A program starts at home, or at X0 Y0 Z0 without `--home`. It's in G17, G21, G90 and G98, with no
motion code or feed in force.

| Words | Meaning |
|-|-|
| G0, G1 | Rapid and straight moves, to X, Y and Z |
| G2, G3 | Clockwise and counterclockwise arcs, full circles and helixes. The center is I, J and K from the arc's start, or is found from R, which is negative for more than half a turn |
| G17, G18, G19 | The XY, ZX and YZ planes |
| G70 or G20, G71 or G21 | Inches, millimeters |
| G90, G91 | Absolute and incremental positions |
| G28, G53 | A return home, and a rapid that's measured from home |
| G43 H, G49 | Applying a tool length, and cancelling it |
| G73, G81 to G85, G80 | Drilling cycles, with their R, Q and P, and their end |
| G98, G99 | Where the cutter goes after a hole |
| F | Feed per minute |
| M2, M30, a closing `%` | The end of the program |
| M3, M4, M5, S | The spindle's start, stop and speed |
| G4 P, M0, M1, M6 to M9, M29, N, O, T | Dwell, pauses, tool change, coolant, rigid tapping and labels, which give no rows |
| G40, G54, G91.1, G94 | These select what's assumed throughout |
| `( )`, `;` | Comments |

G20, G21, G28, G73, G91.1, G98, G99, M29, R, O and `;` are common practice beyond the standard.

### What's left out

All else is reported, including:
- cutter compensation and negative tool lengths (G41, G42, G44, D)
- other work offsets, presets and homes (G55 to G59, G10, G92, G30)
- other canned cycles (G74, G76, G86 to G89), repeated holes (K, L), and holes in G91, G18 or G19
- threading (G33), parabolas (G6), scaling, rotation and polar input
- other feed, speed and cornering modes (G93, G95 to G97, G61, G64)
- absolute arc centers (G90.1), and helixes of several turns
- rotary and extra axes (A, B, C, U, V, W)
- subprograms, variables, expressions, block skip (`/`) and the alignment mark (`:`)

## Limits

Any of these could matter on your machine. Nothing has been compared with a real controller.

### The path may differ from the machine's

- The path is that of the programmed point. The checker knows nothing of the tool's size, the stock,
  the machine's travel or the moves of a tool change.
- A rapid is taken as straight, though some machines dog-leg.
- X is taken as a plain coordinate, and not as a lathe's diameter.
- The cutter is taken to start at home, or at X0 Y0 Z0. The first move's length and the overall
  extent rest on that.
- One home serves for every tool's tip, though tools of different lengths reach different heights
  there. Rows that start or end at home, or that G53 gives, are off by that difference.
- Pecks aren't drawn, and are left out of the lengths.

### A machine may read the file differently

- `X100` is 100 whole units, though some machines read a number with no decimal point as 0.100 mm.
- An inch program with no G20 is read as millimeters, which also loosens its tolerance 25.4 times.
- What follows a `;` is a problem only if it follows a block and is nothing but words. So `; G28`,
  `(note); G28`, `G0 X1;/G28` and `G0 X1; G1 Z-#1` pass as comments, though a machine may run them.
- A `%` in a comment is ignored, though some machines stop loading there.

### A file may be cut off unnoticed

- A fragment with no opening `%` needs no end, so such a file can be cut off unnoticed.
- A file that's cut off inside `M29` ends in `M2`, and so passes.

### Some doubtful arcs pass

- A short arc passes if its ends are a step apart only because its radii differ, as in
  `G2 X0.001 Y0.0004 I50`, though a machine may cut a full circle.
- An arc with R may end less than a step from its start, though a machine can't place its center.

### Some mistakes with tools, feeds and speeds pass

- H isn't checked against the tool, so `T2 M6` followed by `G43 H1` passes.
- A tool change before any G43 loses no height, so a G43 that's missing from the first tool isn't
  noticed.
- A tiny feed such as `F0.001` passes, though it's printed as zero.
- A G84 hole at S0 passes, as every G84 is taken to start the spindle, though the tap wouldn't turn.

### A program that your machine accepts may fail

- No arc is checked after an unsupported code, so a G41 or G55 near the top fails the check and
  leaves the rest with no path.
- `T1 T2 M6` fails, as any two rival words do, even if your machine accepts it.

## What's proved, and what's tested

`stet prove --thorough` checks the proofs, and `stet test --thorough --scripts` runs the tests.

### Proved for every input

The proofs start from each word's letter and number. They end at the exit code, and at the segments,
problems and extents that are worked out, so printing the report is only tested. A line is *traced*
if the checker follows it, which it does until the path stops or the program ends. What's said here
of moves, arcs, feeds and holes is about traced lines.

- **Switching units never moves the cutter.** After a line, the cutter is where it was on each axis
  that the line doesn't name, except that a hole may leave it at another height. A move by G0 to G3,
  other than G53's, ends exactly where its line's units and distance mode say.
- **A traced line does all that its words ask, and nothing else.**
  - Every segment starts where the cutter was, and has the settings in force.
  - G28, G53 and holes give just the segments that are described above.
  - Any other line gives one segment if it has an X, Y, Z, I, J, K or R, and otherwise none. It's
    straight for G0 and G1. For G2 and G3 it's an arc, which may be rejected.
  - A line of supported words that makes sense never stops the path before the program's end, if
    its lengths, the cutter's position, home and the tolerance are within 100 km.
  - A line with two rival words, such as `G0 G1` or `T1 T2`, is never traced.
- **The path has no gaps.** Each line's segments lead from where the cutter was to where the line
  leaves it. So do those that `--moves-only` keeps. It leaves out just the segments that end exactly
  where they start, apart from accepted full circles. Without it, none is left out.
- **An arc is rejected just for these reasons.**
  - An arc with I, J or K is rejected if its radii differ by more than the tolerance, and the
    problem then holds both, to the picometer. It's also rejected if a radius is zero.
  - If nothing is wrong with its radii, it's rejected as a possible full circle when it would sweep
    less than half a turn, and ends less than a step from its start along both axes of its plane.
    Any other is accepted.
  - An arc with R is rejected if R is zero, if it ends where it starts in its plane, or if R is too
    short by more than the tolerance. Any other is accepted. Its center is a radius from both ends,
    to within 0.00000001 mm, on the side that the turn and R's sign ask for.
- **An unsafe cut is always reported.** A cut or hole that isn't a rejected arc gets one problem on
  its line, for the first of these that applies: it has no feed above zero, its feed was given in
  other units than its line's, or the spindle is stopped and it isn't a G84 hole. No other traced
  line has those problems, and the path goes on. The spindle stops and starts just as described
  above.
- **Every hole is cut straight down** from R to the depth in force. A cycle never goes below that
  depth, and never moves sideways, or rapids downward, below R.
- **No move is traced that needs a missing home, tool length or height.**
  - Without a home, the path stops at or before the first G28 or G53.
  - While the tool length is cancelled, the path stops at a hole, or at a Z in G90 other than G53's.
  - The height is lost and found just as described above. While it's lost, no cut is traced but a
    hole, or a G1 with a Z in G90 and the length in force.
- **No unsupported code is skipped.** Every word with a readable number is found, unless it's in
  parentheses or after a `;`. If it's outside the subset, a problem names it, even on a malformed
  line or after the path has stopped.
- **A file needs a block, and an end if `%` opened it.** That end is an M2, M30 or closing `%`. A
  file that lacks the block or the end never exits with 0, and gets one last problem unless the path
  has stopped. No other file gets that problem.
- **A program with a problem fails.** A check exits with 0 only if it read all of its input, found
  no line malformed, and met no unsupported word, rejected arc or unsafe cut. No segment is given at
  or after a line that wasn't understood. This and the item above hold with `--moves-only` too.
- **The extent holds the path.** The overall extent holds every segment that isn't rejected, and the
  cutting extent every such cut, even an unsafe one. That includes an arc's bulge, out to a billion
  millimeters, to within the difference between its radii plus 0.00000002 mm. They needn't hold a
  row that `--moves-only` leaves out.
- **No index or whole-number sum goes out of range** in the checker's own code.

### Only tested

These are tested, and not proved:
- reading a number's digits, telling what's malformed, and telling which lines are a `%`
- that a line gives no words but those that were written, and none out of a comment
- that an end mark is ignored as the file's last byte, and only there
- that words after a block's `;` are reported
- that a stray P or a bad G4 is named beside other problems
- which problem is named for a line that stops the path, unless it has an unsupported word
- lengths, sweeps, counts and total lengths, including that a total doesn't drift
- that the extent holds a spiral without the allowance above, and is no larger than it should be
- that `--moves-only` changes neither the problems nor the exit code
- that the options are read rightly and take effect, including the tolerance and home
- all that's printed, including that each segment gets its row, the rows' line numbers, a rejected
  arc's two radii, and that the verdict, OK or FAILED, agrees with the exit code

Generated programs are compared, word for word of the output, with a model that walks their paths a
degree at a time. They have feeds in either unit or none, spindle words, spirals, rejected arcs,
missing ends, three tolerances and reports in both units. Others go home, change tools and drill, as
far as their first mistake. Both kinds run with `--moves-only` or without. Programs that often stand
still are run both ways, and their rows, problems and exit codes are compared.

Single arcs, helixes and spirals are walked for their length and extent too, at any angle and with
radii from a micron to ten meters. Totals of thousands of generated rows are compared with exact
sums. Scripts run a million lines, and a million holes.

## Finding your way in the code

In src/, `words` splits a line, `block` works out what its words ask, `modes` keeps the settings in
force, and `machine` turns the block into segments. `checker` runs those for each line and gathers
the problems, and `main` passes the segments to `totals` and `report`. The whole command's tests are
in src/command/, by subject, and the model is in src/model/. NOTES.md has the rules that must always
hold, and the finer ones that aren't given here.
