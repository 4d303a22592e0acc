#!/bin/sh
# Runs drivers/long_sums.stet, whose batches need an optimized build, on one core and on several.
set -e

work=$(mktemp -d)
trap 'rm -rf "$work"' EXIT
stet build drivers/long_sums.stet -o "$work/long_sums"

for cores in 1 4; do
  STET_CORES=$cores "$work/long_sums" > "$work/$cores" || { cat "$work/$cores"; exit 1; }
done

grep -q '^0 skipped' "$work/1"
cmp "$work/1" "$work/4"
