#!/bin/sh
# Taps a million holes with the built tool, $PROGRAM, and checks that their levels don't drift.
set -eu

# Every other hole is in inches, and a hole's depth and R are given only once.
awk 'BEGIN {
  print "G0 G43 H1 Z10\nG84 Z-5 R2 F100"
  for (pair = 1; pair < 500000; pair++) print "G20 X1 F4\nG21 X0 F100"
  print "G20 X1 F4\nG80 G91 G28 Z0"
}' | "$PROGRAM" - --home 0,0,100 | tail -n 16 | tr -s " " > actual

# Each hole has 16 of rapids up and down and 14 of cuts, and all but the first 25.4 to get there.
cat > expected <<'END'
 segments length
rapid 3000003 41400154.6000
cutting 2000000 14000000.0000
total 5000003 55400154.6000

overall extent min max size
X 0.0000 25.4000 25.4000
Y 0.0000 0.0000 0.0000
Z -5.0000 100.0000 105.0000

cutting extent min max size
X 0.0000 25.4000 25.4000
Y 0.0000 0.0000 0.0000
Z -5.0000 2.0000 7.0000

OK: no problems found.
END
diff expected actual
