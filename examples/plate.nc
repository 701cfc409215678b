%
(A plate with a round end)
N10 G17 G21 G90
N20 G0 X10 Y10 Z5
N30 G1 Z-1 F300
N40 X50
N50 G3 Y30 J10
N60 G20 G91 G1 X-1 F12 (one inch to the left)
N70 G21 G90 G0 Z5
N80 M30
%
