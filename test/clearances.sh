#!/bin/sh
# Runs sorted bars and piles with a narrow horizontal clearance, in an optimized build, and checks
# their answers. They take about 5 s in all, and many minutes if they're quadratic.
set -eu

work=$(mktemp -d)
trap 'rm -rf "$work"' EXIT

stet build bench/clearances.stet -o "$work/clearances"
timeout 90 "$work/clearances" > "$work/times"
cat "$work/times"
test "$(grep -c ' ms with no horizontal clearance$' "$work/times")" = 17
