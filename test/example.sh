#!/bin/sh
# Runs the example in README.md, and checks that it prints what the README shows.
set -eu

project=$(dirname "$0")/..
"$PROGRAM" --slab "$project/examples/slab.txt" --cutter 6 \
  --corner-feed 400 --plunge-feed 150 --edge-feed 250 \
  "$project/examples/jaali.nc" -o eased.nc 2> summary

sed -n '/^    Slowed /,/^    Added time/s/^    //p' "$project/README.md" | diff - summary
grep -qx 'G1 X72.7479 Y60.2509 F1200' eased.nc
grep -qx 'G1 X69.212 Y63.786 F400' eased.nc
