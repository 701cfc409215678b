#!/bin/sh
# Runs a million-line program through the built tool, $PROGRAM, and checks that nothing drifts.
set -eu

# Each round steps a ten-thousandth of an inch along X, and cuts a circle half in each unit.
awk 'BEGIN {
  print "G91"
  for (round = 0; round < 250000; round++)
    print "G20 G1 X0.0001 F4\nG2 Y0.2 J0.1\nG21 F100\nY-5.08 R2.54"
}' > large.nc

"$PROGRAM" --tolerance 0 large.nc > out
grep -A 3 "^overall extent" out | tr -s " " > actual
cat > expected <<'END'
overall extent min max size
X -2.5375 637.5400 640.0775
Y 0.0000 5.0800 5.0800
Z 0.0000 0.0000 0.0000
END
diff expected actual

# That's 250,000 times 0.00254 + 5.08 pi.
grep -q '^total  *750000 3990457.670' out
