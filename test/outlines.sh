#!/bin/sh
# Loads outlines of 100,000 corners. In the star and the comb, the sides are long and slanting, so
# that the boxes around them overlap, and comparing those in pairs would take minutes.
set -eu

ease() {
  echo 'G0 Z5' | timeout 30 "$PROGRAM" --slab slab --cutter 6 --edge-feed 250 --plunge-feed 150 \
    --corner-feed 400 > eased.nc 2> summary
}

for shape in circle star comb; do
  awk -v shape="$shape" 'BEGIN {
    print "top 0\noutline"
    for (i = 0; i < 100000; i++) {
      angle = i * 6.283185307 / 100000
      radius = shape == "star" && i % 2 ? 20 : 600
      if (shape == "comb") printf "%d,%.2f\n", i % 2 * 1000, i % 2 * 1000 - i / 100
      else printf "%.6f,%.6f\n", radius * cos(angle), radius * sin(angle)
    }
    if (shape == "comb") print "1001,0 1001,1002"
  }' > slab

  ease || { echo "$shape: exit $?"; exit 1; }

  echo '0,-2000 -2000,-700' >> slab
  status=0
  ease || status=$?
  [ "$status" = 2 ] && [ ! -s eased.nc ] || { echo "a crossed $shape: exit $status"; exit 1; }
  grep -q 'line 2: its sides cross' summary
done
