# Reviews

## 2027-01-06, at 8c6edee

I found one small bug, and no wrong row, extent, verdict or exit code.

### What I tried
- About 5,900 generated programs (149,000 rows) against a model of my own, each with and without
  `--moves-only`. They mix units, planes, both kinds of arc, spirals, home, tool lengths and holes.
- 4,000 programs of extreme arcs, from 0.00000001 to a billion. None panicked.
- The edges of the tolerance, the step and `--moves-only`, and badly written options.
- Comments that look like code, a byte-order mark, CR, CR LF, UTF-16, a binary, a program twice
  over, and the tool's own report.
- A link, a slow pipe, a full disk, a file cut short, and one replaced while it's read.
- A million lines, arcs or problems, and a line of 100 MB. Each took under 4 s.

### Bugs
1. **Minor: a very long program's total length is wrong in its last places.**

       (echo G1 F100; yes $'X100 Y100\nX0 Y0' | head -n 1000000) | tmp/main - | grep ^total

   That's a million cuts of 100√2 mm, or 141421356.23731 mm. NOTES.md says that lengths are printed
   to the nearest last place, so the right answer is `141421356.2373`. The program prints
   `141421356.2392`, for `cutting` too. With 100,000 moves between `X300 Y1` and `X0 Y0`, it prints
   `30000166.6663` for `30000166.6662`. At 0.002 mm in 141 km, it can't harm a part.

### For the owner to decide
These follow the tickets or NOTES.md, but could hurt. Each gets "OK: no problems found." A ` / `
stands for a line break.

1. **Some short arcs that a machine may take for a full circle still pass.**
   `G2 X0.001 Y0.0004 I50 F100` is 0.0011 mm long, and passes since it ends a whole step away in X.
   Rounded to steps, it's `G2 X0.001 Y0 I50 F100`, which the checker itself draws as a circle 100 mm
   across. Should rule 7 also reject an arc whose ends are less than a step apart along the arc?
2. **An arc with an R may end less than a step from its start.** After `G0 X10 Y10`, the line
   `G20 G2 X0.3937 Y0.3937 R-1 F1` is a circle 50.8 mm across, whose place rests on a gap of
   0.00003 mm. To a machine its ends are the same, and the checker rejects an R arc whose ends are.
3. **Some cuts pass while the tool length is cancelled.** After `G43 H1 G0 Z15 / T2 M6`, each of
   `G91 G1 Z-30 F100`, `G1 X50 F100` and `G18 G2 I10 F100` is drawn from the old tool's height. A
   longer tool cuts deeper than the extent shows. Should any cut then be a problem?
4. **A G43 that's missing from the first tool isn't noticed.** `G49 / T1 M6 / G1 Z-5 F100` passes.
   So does a tool change within a cycle, if there's been no G43:
   `G0 Z10 / G81 X1 Z-5 R2 F100 / T2 M6 / X20`.
5. **A file that's cut off inside `M29` passes,** even if `%` opened it, since it then ends in `M2`:
   `% / G0 Z5 / M2`. Requiring the closing `%` would catch it.
6. **A feed that's printed as `0.00` can pass,** as in `G1 X10 F0.001`.

The owner has already accepted these limits, which README.md gives, and they still pass: `; G28` and
`G0 X1;/G28` as comments, a cut-off fragment with no `%`, and `T2 M6 / G0 G43 H1 Z5`.

On the open question in NOTES.md: `--moves-only` keeps a full circle's row, and I'd leave it so.

## 2027-01-06, at 5b67135

I looked where the review above didn't, and found no new bug. Its bug in total lengths is still
there.

### What I tried
- 30,000 single arcs, helixes and spirals against 60-digit arithmetic: the verdict, length, sweep,
  center, extent, and a rejected arc's two radii. Radii ran from a micron to 80 km, and tolerances
  from zero to 100 m. I didn't judge 188 that were over the tolerance by less than a picometer.
- 132,000 slanted moves whose lengths fall exactly on a rounding tie.
- 4,000 programs, most with mistakes, each written two ways: in another case and word order, and
  with other blanks, zeros, comments and line endings. Rows, totals and faulted lines were the same.
- examples/bracket.nc cut off at every byte, which passes only once its M30 is whole. With one byte
  changed or dropped, in 5,200 ways, the verdict always agreed with the exit code.
- Lines with several mistakes, odd file names, a folder, two files at once, and repeated options.
- Input a byte at a time or from a terminal, non-blocking pipes, a slow reader, and closed streams.
- Lines with millions of `;`, comments or bad codes, a million huge arcs, and three million 5-axis
  lines. None took over 7 s or 400 MB.

### For the owner to decide
These follow the tickets, README.md or NOTES.md, but could hurt. Each gets "OK: no problems found."
A ` / ` stands for a line break. What's said of machines is from general knowledge, and wasn't tried
on one.

1. **A feed is carried across a change of units.** In `G21 G1 X10 F300 / G20 G1 X1`, the second cut
   is shown at 300 mm/min, as NOTES.md says. A machine that keeps the number would cut at 300
   in/min, 25.4 times as fast. README.md doesn't warn of it. Should such a cut need a new F?
2. **A G43 with no Z clears a tool change.** After `G43 H1 G0 Z15 / T2 M6 / G43 H2`, the line
   `G91 G1 Z-30 F100` is drawn from the old tool's Z15, down to Z-15, though the new tip hasn't been
   sent to any height. So is `G1 X50 F100`. This would outlast a cure for case 3 above, since the
   length is in force again.
3. **A cut with the spindle stopped passes,** as in `S1000 M3 / M5 / G1 Z-5 F100` or
   `S0 M3 / G1 Z-5 F100`. A cut with no feed fails, so a user may expect this to. README.md's limits
   don't mention it.
4. **A `%` in a comment is ignored.** `% / G1 Z-5 F100 / (50% stepover) / G0 Z5 / M30 / %` is traced
   to its end. Some machines stop loading at any `%`, and would lose the retract.
5. **An inch program with no G20 is checked as millimeters,** with a tolerance that's in effect 25.4
   times as loose. `G2 X1 I0.497 F10` passes, and with G20 it's rejected. Only the `mm` in each row
   shows it. Should a move before any G20 or G21 get a warning?

One case errs the other way: a good program fails if an old DOS end mark, byte 0x1a, follows its
closing `%`.
