#!/bin/sh
# Puts two million lines that don't move the tool between two sides of a corner. The first side
# still has to be slowed, and every line has to come out in its place.
set -eu

waiting() { awk 'BEGIN { for (i = 0; i < 2000000; i++) print "N" i " M8" }'; }

printf 'top 0\noutline 0,0 200,0 200,200 0,200\n' > slab
{ printf 'G0 X50 Y50 Z-2\nG1 X100 F1000\n'; waiting; printf 'Y52\n'; } \
  | timeout 120 "$PROGRAM" --slab slab --cutter 6 --edge-feed 500 --plunge-feed 150 \
    --corner-feed 400 > eased.nc
{ printf 'G0 X50 Y50 Z-2\nG1 X95.0 F1000\nG1 X100.0 F400\n'; waiting; printf 'Y52 F500\n'; } \
  | cmp - eased.nc
