#!/bin/sh
# Adds up a million slanted cuts with the built tool, $PROGRAM, and then a million such rapids.
set -eu

totals_after() {
  awk -v settings="$1" 'BEGIN {
    print settings
    for (pair = 0; pair < 500000; pair++) print "X100 Y100\nX0 Y0"
  }' | "$PROGRAM" - | grep -A 3 "segments" | tr -s " "
}

totals_after "G1 F100" > actual
totals_after "G0" >> actual

# A hundred million times the square root of two is 141421356.23731.
cat > expected <<'END'
 segments length
rapid 0 0.0000
cutting 1000000 141421356.2373
total 1000000 141421356.2373
 segments length
rapid 1000000 141421356.2373
cutting 0 0.0000
total 1000000 141421356.2373
END
diff expected actual
