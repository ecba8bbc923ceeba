#!/bin/sh
# Cuts 5,041 round openings in a million moves, and then carves over them. Each run takes seconds,
# and the widest rib times out if every move visits all the slots within its reach.
set -eu

printf 'top 0\nbottom -12\noutline 0,0 2200,0 2200,2200 0,2200\n' > slab

# The rings have a radius of 9 mm, and their centres are 30 mm apart.
awk 'BEGIN {
  print "G0 X0 Y0 Z5 F1200"
  for (x = 40; x <= 2140; x += 30) for (y = 40; y <= 2140; y += 30) {
    print "G0 X" x + 9 " Y" y "\nG1 Z-12.3"
    for (i = 1; i <= 200; i++) {
      angle = i * 6.283185307 / 200
      printf "G1 X%.3f Y%.3f\n", x + 9 * cos(angle), y + 9 * sin(angle)
    }
    print "G0 Z5"
  }
}' > rings.nc

# Long slanting passes, each with many of the openings in its box.
awk 'BEGIN {
  print "G0 X40 Y40 Z-2 F1200"
  for (i = 1; i <= 1000; i++) print (i % 2 ? "G1 X2140 Y" 2140 - 2 * i : "G1 X" 40 + 2 * i " Y40")
}' > carve.nc

ease() {
  timeout 60 "$PROGRAM" --slab slab --cutter 6 --edge-feed 250 --plunge-feed 150 --corner-feed 400 \
    --through-feed 500 --rib-feed 200 "$@" > eased.nc 2> summary
}

# Checks the feed at the middle and the end of each cut, by the distance from the finished rings.
# Within `near` of one, the cutter plus the rib width, it has to be the rib feed or less. Beyond
# `far`, which adds the lead, the margin and a sliver, it can't be the rib feed.
check() {
  awk -v near="$1" -v far="$2" -v done="$3" '
    function fail(why) { print why ", at line " NR ": " $0; failed = 1; exit 1 }
    function check_at(x, y) {
      least = 1e9
      column = int((x - 40) / 30); row = int((y - 40) / 30)
      for (c = column; c <= column + 1; c++) for (r = row; r <= row + 1; r++) {
        if (c > 70 || r > 70 || c * 71 + r >= done) continue
        gap = sqrt((x - 40 - 30 * c) ^ 2 + (y - 40 - 30 * r) ^ 2) - 9
        if (gap < 0) gap = -gap
        if (gap < least) least = gap
      }
      if (least <= near) { ribs++; if (word["F"] > 200) fail("a cut is fast at a rib") }
      if (least > far && word["F"] == 200) fail("a cut is slow with no rib")
    }

    {
      from_x = word["X"]; from_y = word["Y"]
      for (i = 2; i <= NF; i++) word[substr($i, 1, 1)] = substr($i, 2) + 0
      if ($0 == "G0 Z5") done++
      if ($1 != "G1" || word["Z"] > 0) next
      if (word["Z"] <= -12 && word["F"] > 500) fail("a through cut is fast")
      check_at((from_x + word["X"]) / 2, (from_y + word["Y"]) / 2)
      check_at(word["X"], word["Y"])
    }
    END { if (!failed && ribs < 10000) fail("too few cuts were at a rib") }
  ' eased.nc
}

ease --rib-width 8 rings.nc
grep -q '^Slowed 1,013,241 of 1,013,241 moves' summary
check 14 19.3 0

ease --rib-width 1 --after rings.nc carve.nc
check 7 12.3 5041

ease --rib-width 1000 rings.nc
