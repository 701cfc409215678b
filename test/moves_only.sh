#!/bin/sh
# Runs a million lines through the built tool, $PROGRAM, of which half go nowhere.
set -eu

# Each round steps a ten-thousandth of an inch, names the same place in millimeters, stays put, and
# cuts a full circle.
awk 'BEGIN {
  print "F100"
  for (round = 1; round <= 250000; round++)
    printf "G20 G91 G0 X0.0001\nG21 G90 G1 X%.5f\nG91 G28 Z0\nG2 J1\n", round * 0.00254
}' | "$PROGRAM" - --home 0,0,0 --moves-only | tail -n 16 | tr -s " " > actual

cat > expected <<'END'
 segments length
rapid 250000 635.0000
cutting 250000 1570796.3268
total 500000 1571431.3268

overall extent min max size
X -0.9975 636.0000 636.9975
Y 0.0000 2.0000 2.0000
Z 0.0000 0.0000 0.0000

cutting extent min max size
X -0.9975 636.0000 636.9975
Y 0.0000 2.0000 2.0000
Z 0.0000 0.0000 0.0000

OK: no problems found.
END
diff expected actual
