#!/bin/sh
# Checks that charts of many kinds and orders take about linear time, in an optimized build. They
# take about 30 s and 2 GB in all, and each has a limit of its own.
set -eu

work=$(mktemp -d)
trap 'rm -rf "$work"' EXIT

stet build bench/orders.stet -o "$work/orders"
"$work/orders"
