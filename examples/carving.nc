(A groove that passes 4 mm from the openings of openings.nc, for a 6 mm cutter)
G21 G17 G90
M3 S12000
G0 Z10
G0 X130 Y75
G1 Z-3 F600
X20 F1200
G0 Z10
M5
M30
