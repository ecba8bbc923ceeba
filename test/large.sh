#!/bin/sh
# Runs a relief of a million moves over a round slab with 2,000 sides, and checks what comes out.
set -eu

awk 'BEGIN {
  print "top 0"; print "outline"
  for (i = 0; i < 2000; i++) {
    angle = i * 6.283185307 / 2000
    printf "%.3f,%.3f\n", 600 + 600 * cos(angle), 600 + 600 * sin(angle)
  }
}' > slab

awk 'BEGIN {
  print "G0 X0.0 Y0.0 Z5.0"; print "F1500"
  for (row = 0; row < 500; row++) for (step = 0; step < 2000; step++) {
    x = 0.6 * (row % 2 ? 1999 - step : step)
    printf "G1 X%.3f Y%.3f Z%.3f\n", x, row * 2.4, -3 + 2 * sin(x / 5) * cos(row / 7)
  }
}' > relief.nc

timeout 120 "$PROGRAM" --slab slab --cutter 6 --edge-feed 250 --plunge-feed 150 --corner-feed 400 \
  relief.nc -o eased.nc 2> summary
grep -q 'of 1,000,000 moves' summary

# Every endpoint is there in order, nothing is faster, and all that's in the edge zone is slow.
awk '
  function fail(why) { print why ", at line " NR ": " $0; failed = 1; exit 1 }
  function value(word) { return substr(word, 2) + 0 }
  function next_endpoint() {
    has_next = (getline original < "relief.nc") > 0
    split(original, wanted, " ")
  }

  NR <= 2 { next_endpoint(); if (NR == 2) { feed = 1500; next_endpoint() }; next }
  {
    x = value($2); y = value($3); z = value($4)
    if (NF == 5) feed = value($5)
    if (feed > 1500) fail("a move got faster")
    past_edge = sqrt((x - 600) ^ 2 + (y - 600) ^ 2) - 600
    if (past_edge > -13 && past_edge < 13 && feed > 250) fail("a move is fast in the edge zone")
    if (x == value(wanted[2]) && y == value(wanted[3]) && z == value(wanted[4])) next_endpoint()
  }
  END { if (!failed && has_next) fail("an endpoint was lost") }
' eased.nc
