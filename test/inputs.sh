#!/bin/sh
# Checks that --out never replaces an input, since the original feeds can't be worked out again.
set -eu

printf 'top 0\noutline 0,0 200,0 200,200 0,200\n' > slab
printf 'G0 X100 Y100 Z-2\nG1 X200 F1000\n' > in.nc
cp in.nc original.nc

ease() {
  status=0
  "$PROGRAM" --slab slab --cutter 6 --edge-feed 250 --plunge-feed 150 --corner-feed 400 "$@" \
    2> messages || status=$?
}

expect_refused() {
  ease "$@"
  cmp in.nc original.nc
  [ "$status" = 2 ]
  grep -qx 'ease-feed: --out would overwrite an input' messages
}

expect_refused -o in.nc < in.nc
