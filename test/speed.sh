#!/bin/sh
# Runs the suites of bench/ side by side, in an optimized build. The proofs say nothing about time,
# so this is what notices if something turns quadratic. That would take many minutes or hours, and
# most suites take 2 to 15 s, so the limits can leave room for a slow or busy machine.
set -eu

work=$(mktemp -d)
trap 'rm -rf "$work"' EXIT

stet build bench/main.stet -o "$work/bench"

# A suite prints a line for each call that it times. The lines are counted so that no scene can drop
# out unnoticed, so a new scene has to be counted here too.
run() {
  suite=$1 seconds=$2 lines=$3
  if ! timeout "$seconds" "$work/bench" "$suite" > "$work/$suite.times"; then
    echo "$suite failed, or ran out of time." >> "$work/failures"
  elif [ "$(wc -l < "$work/$suite.times")" -ne "$lines" ]; then
    echo "$suite didn't print $lines lines." >> "$work/failures"
  fi
}

#   suite      seconds  lines
run packing         60      8 &
run fitting        120     36 &  # 4 charts in 3 sizes of group, each packed, fitted and refused
run paging         120      9 &
run clearances      90     34 &  # 17 scenes, each with and without a horizontal clearance
run distances       60     18 &  # 3 scenes through 3 calls, with and without a distance
run piles           60     32 &  # 4 piles of 2 heights on 4 grounds

# This one takes about 30 s and 2 GB. Each of its charts has a limit of its own, so it has none
# here, which is what 0 means. It only prints a total.
run orders           0      1 &
wait

cat "$work"/*.times
if [ -e "$work/failures" ]; then
  cat "$work/failures" >&2
  exit 1
fi
