#!/bin/sh
# Tests the built program, $PROGRAM, as a filter between two pipes. It runs in an empty folder.
set -eu

printf 'top 0\noutline 0,0 200,0 200,200 0,200\n' > slab
mkfifo to_filter from_filter
timeout 60 "$PROGRAM" --slab slab --cutter 6 --edge-feed 250 --plunge-feed 150 --corner-feed 400 \
  < to_filter > from_filter &
filter=$!
exec 3> to_filter 4< from_filter

expect_line() {
  read -r line <&4
  [ "$line" = "$1" ] || { echo "expected '$1', but got '$line'"; exit 1; }
}

# The first move reaches the cutter while the input is still open.
printf 'G0 X100 Y100 Z-2\nG1 X150 F1000\nX200\n' >&3
expect_line 'G0 X100 Y100 Z-2'
expect_line 'G1 X150 F1000'

exec 3>&-
expect_line 'G1 X181.985 F1000'
expect_line 'G1 X200.0 F250'
wait "$filter"
