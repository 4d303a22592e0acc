#!/bin/sh
# Stet tests run on one thread, so this trains the benchmark's networks in an optimized build, and
# checks that one core and several give the same weights, and those that they always have.
set -e

work=$(mktemp -d)
trap 'rm -rf "$work"' EXIT
stet build bench/main.stet -o "$work/bench"

for cores in 1 4; do
  STET_CORES=$cores "$work/bench" > "$work/report"
  grep -o '100 of 100 applied, checksum .*' "$work/report" > "$work/$cores"
done

test "$(grep -o '[0-9a-f]*$' "$work/1" | tr '\n' ' ')" = '364b8a7a 0866df8f 5a7e91d5 '
cmp "$work/1" "$work/4"
