#!/bin/sh
# Runs the examples in README.md as they're written, and checks that they give what it shows.
set -eu

project=$(dirname "$0")/..
mkdir tmp
ln -s "$PROGRAM" tmp/main
ln -s "$project/examples" examples

# Prints each indented block of README.md, from a line that starts with these words.
shown() { sed -n "\\|^    $1|,/^\$/s/^    //p" "$project/README.md"; }

shown 'tmp/main ' > commands.sh
sh -eu commands.sh 2> summaries

# Only the first example's summary is shown.
sed '/^Added time/q' summaries > summary
shown 'Slowed ' | diff - summary
grep -qx 'G1 X72.7479 Y60.2509 F1200' tmp/eased.nc
grep -qx 'G1 X69.212 Y63.786 F400' tmp/eased.nc
grep -qx 'G1 X91.8194 F1200' tmp/carved.nc
grep -qx 'G1 X20.0 F200' tmp/carved.nc

shown 'top ' > slab
tmp/main --slab slab --cutter 6 --corner-feed 400 --plunge-feed 150 --edge-feed 250 \
  examples/jaali.nc > /dev/null
