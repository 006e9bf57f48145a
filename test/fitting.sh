#!/bin/sh
# Fits and refuses large charts that are too tall when they're packed, in an optimized build. They
# take about 15 s in all, and comparing each row of a group with the ridge above it would take
# many minutes.
set -eu

work=$(mktemp -d)
trap 'rm -rf "$work"' EXIT

stet build bench/fitting.stet -o "$work/fitting"
timeout 120 "$work/fitting" > "$work/times"
cat "$work/times"
test "$(grep -c ' ms to pack, fit and refuse$' "$work/times")" = 12
