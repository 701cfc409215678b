%
O1001 (A bracket with two holes)
G90 G94 G17 G49 G40 G80 G21
G28 G91 Z0.
G90
T1 M06
G00 X20. Y20.
G43 Z15. H01
G98 G83 Z-18. R5. Q4. F200.
X60.
G80
G28 G91 Z0.
M30
%
