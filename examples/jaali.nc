(A star, a quatrefoil and a border groove, for a 6 mm cutter)
G21 G17 G90
M3 S12000
G0 Z10
(star)
G0 X78 Y55
G1 Z-3 F600
G1 X69.212 Y63.786 F1200
X69.213 Y76.213
X56.786 Y76.212
X48 Y85
X39.214 Y76.212
X26.787 Y76.213
X26.788 Y63.786
X18 Y55
X26.788 Y46.214
X26.787 Y33.787
X39.214 Y33.788
X48 Y25
X56.786 Y33.788
X69.213 Y33.787
X69.212 Y46.214
X78 Y55
G0 Z10
(quatrefoil)
G0 X131 Y42
G1 Z-3 F600
G3 X131 Y68 I0 J13 F1200
X105 Y68 I-13 J0
X105 Y42 I0 J-13
X131 Y42 I13 J0
G0 Z10
(groove, from edge to edge)
G0 X-20 Y16
G1 Z-3 F600
X180 F1200
G0 Z10
M5
M30
