#!/bin/sh
# Runs long lines of marks through an optimized build. They take about 2 s in all, and the limit
# would catch one that turned quadratic.
set -eu

work=$(mktemp -d)
trap 'rm -rf "$work"' EXIT

stet build bench/distances.stet -o "$work/distances"
timeout 60 "$work/distances" > "$work/times"
cat "$work/times"
test "$(grep -c ' ms, ' "$work/times")" = 18

# However it's laid out, every mark of the long line is from 40 to 50.
line='^a line of 100,000 marks, distance 40, .* ms, tops from 40 to 40, height 50$'
test "$(grep -c "$line" "$work/times")" = 3
