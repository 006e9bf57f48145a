#!/bin/sh
# Runs the benchmark's large inputs through an optimized build. The proofs say nothing about time,
# so this is what notices if one of them turns quadratic. They take about 5 s in all, where a
# quadratic design would take hours, so the limit can leave room for a slow or busy machine.
set -eu

work=$(mktemp -d)
trap 'rm -rf "$work"' EXIT

stet build bench/main.stet -o "$work/bench"
timeout 60 "$work/bench" > "$work/times"
cat "$work/times"
test "$(grep -c ' ms, height ' "$work/times")" = 8
