#!/bin/sh
# Runs a relief over a lattice of 4,900 shapes, of each kind that a slab can have. Each move is near
# only a few of them, so this takes a second or so, and over a minute if every move visits them all.
set -eu

awk 'BEGIN {
  print "G0 X0 Y0 Z-2 F1500"
  for (row = 0; row < 500; row++) for (step = 0; step < 1000; step++) {
    printf "G1 X%.1f Y%.1f\n", 1.2 * (row % 2 ? 999 - step : step), row * 2.4
  }
}' > relief.nc

for kind in hole outline zone 'zone feed 250'; do
  awk -v kind="$kind" 'BEGIN {
    print "top 0\nedge-width 0\noutline 0,0 1200,0 1200,1200 0,1200"
    for (x = 20; x < 1140; x += 16) for (y = 20; y < 1140; y += 16) {
      print kind, x "," y, x + 4 "," y, x + 4 "," y + 4, x "," y + 4
    }
  }' > slab

  timeout 30 "$PROGRAM" --slab slab --cutter 6 --edge-feed 250 --plunge-feed 150 --corner-feed 400 \
    relief.nc > eased.nc 2> summary || { echo "$kind: exit $?"; exit 1; }

  # These shapes are smaller than the cutter, so every kind has to slow the same places.
  [ -f first.nc ] || cp eased.nc first.nc
  cmp first.nc eased.nc
done
