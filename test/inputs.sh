#!/bin/sh
# Checks that --out never replaces an input, since the original feeds can't be worked out again.
set -eu

printf 'top 0\noutline 0,0 200,0 200,200 0,200\n' > slab
printf 'G0 X100 Y100 Z-2\nG1 X200 F1000\n' > in.nc
cp in.nc original.nc

ease() {
  status=0
  "$PROGRAM" --slab slab --cutter 6 --edge-feed 250 --plunge-feed 150 --corner-feed 400 "$@" \
    2> messages || status=$?
}

expect_refused() {
  ease "$@"
  cmp in.nc original.nc
  [ "$status" = 2 ]
  grep -qx 'ease-feed: --out would overwrite an input' messages
}

ln -s in.nc soft.nc
ln in.nc hard.nc
for input in in.nc soft.nc hard.nc; do
  for out in in.nc "$PWD/in.nc" soft.nc hard.nc slab; do
    expect_refused -o "$out" "$input"
    expect_refused -o "$out" < "$input"
    expect_refused -o "$out" - < "$input"
    expect_refused -o "$out" /dev/stdin < "$input"
    expect_refused -o "$out" 0<> "$input"
  done
done

# Any other file is written, whether it's there yet or not.
for _ in new existing; do
  ease -o out.nc < in.nc
  [ "$status" = 0 ]
  grep -qx 'G1 X200.0 F250' out.nc
done

# A device can be both, as a terminal often is.
ease -o /dev/null < /dev/null
[ "$status" = 0 ]
