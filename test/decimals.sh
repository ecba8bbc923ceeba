#!/bin/sh
# Runs a million moves with padded numbers, a tenth of them arcs, for a controller that takes three
# decimal places.
set -eu

printf 'top 0\noutline 0,0 1200,0 1200,1200 0,1200\n' > slab
awk 'BEGIN {
  print "G0 X0.0000 Y0.0000 Z-2.0000 F1500.0000"
  for (row = 0; row < 5000; row++) for (step = 1; step <= 200; step++) {
    x = 6 * (row % 2 ? 200 - step : step)
    y = row * 0.24 + step % 2 * 4.321
    if (step % 10) printf "G1 X%.4f Y%.4f Z-2.0000\n", x, y
    else printf "G2 X%.4f Y%.4f Z-2.0000 R9.87654\n", x, y
  }
}' > padded.nc

timeout 120 "$PROGRAM" --slab slab --cutter 6 --edge-feed 250.5555 --plunge-feed 150 \
  --corner-feed 400 --decimals 3 padded.nc -o eased.nc 2> summary
grep -q 'of 1,000,000 moves' summary
if grep -m 1 '\.[0-9][0-9][0-9][0-9]' eased.nc; then exit 1; fi

# Every endpoint is there, in order.
awk '
  function value(word) { return substr(word, 2) + 0 }
  function next_endpoint() {
    has_next = (getline original < "padded.nc") > 0
    split(original, wanted, " ")
  }

  BEGIN { next_endpoint() }
  value($2) == value(wanted[2]) && value($3) == value(wanted[3]) { next_endpoint() }
  END { if (has_next) { print "an endpoint was lost: " original; exit 1 } }
' eased.nc
