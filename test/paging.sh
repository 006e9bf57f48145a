#!/bin/sh
# Breaks large scores and charts into pages, in an optimized build. They take about 10 s in all, and
# laying out each page that's tried would take hours.
set -eu

work=$(mktemp -d)
trap 'rm -rf "$work"' EXIT

stet build bench/paging.stet -o "$work/paging"
timeout 120 "$work/paging" > "$work/times"
cat "$work/times"
test "$(grep -c ' pages$' "$work/times")" = 9
