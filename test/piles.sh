#!/bin/sh
# Runs each kind of pile on each kind of outline, in an optimized build. They take about 3 s in all,
# and any one of them would take more than the limit if it were quadratic.
set -eu

work=$(mktemp -d)
trap 'rm -rf "$work"' EXIT

stet build bench/piles.stet -o "$work/piles"
timeout 60 "$work/piles" > "$work/times"
cat "$work/times"
test "$(grep -c ' ms$' "$work/times")" = 32
