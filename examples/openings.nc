(Two openings with a 6 mm rib between them, for a 6 mm cutter)
G21 G17 G90
M3 S12000
G0 Z10
(left opening)
G0 X25 Y35
G1 Z-12.3 F600
X45 F1200
Y65
X25
Y35
G0 Z10
(right opening)
G0 X57 Y35
G1 Z-12.3 F600
X77 F1200
Y65
X57
Y35
G0 Z10
M5
M30
