# A 160 x 100 mm offcut, 12 mm thick, with one corner broken off.
top 0
bottom -12
edge-width 8
outline 0,0 160,0 160,80 135,100 0,100

# A soft vein that runs in from the front edge.
zone feed 120  104,0 110,0 120,48 116,48
