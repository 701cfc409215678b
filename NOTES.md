# Notes

## Open questions
- **What does `X100` mean, with no decimal point?** ISO 6983-1 leaves that to each machine, and some
  read it as 0.100 mm. Here it's 100 whole units.
- **Where does the cutter start?** The program can't say. Here it's at X0 Y0 Z0, so the first move's
  length, and the overall extent, rest on that.

## Rules that must always hold
1. Switching between inches and millimeters never moves the cutter.
2. Every segment follows the motion, plane, units, distance mode and feed in force on its line, and
   starts where the one before it ended.
3. An arc whose radii differ by more than my tolerance is rejected, and I'm shown both. One that's
   within my tolerance isn't rejected for its radii.
4. A code that the checker doesn't support is reported, and never skipped.
5. A program with a problem never looks safe: I'm shown no path past a line that wasn't understood,
   and the check fails.
6. The extent holds the whole path, including where an arc bulges past its ends.
