#!/bin/sh
# Trains long kernels and strides in an optimized build, and checks that one core and several give
# the weights that they always have. A kernel that covers its input gives its dense twin's.
set -e

work=$(mktemp -d)
trap 'rm -rf "$work"' EXIT
stet build drivers/convolutions.stet -o "$work/program"

expect_checksum() {
  for cores in 1 4; do
    found=$(STET_CORES=$cores "$work/program" "$1" "$2" 2 3 | cut -d ' ' -f 2)
    test "$found" = "$3" || { echo "$1 $2 on $cores cores: $found, and not $3"; exit 1; }
  done
}

for kind in long twin; do
  expect_checksum audio $kind 01e0f10c
  expect_checksum upright_audio $kind 01e0f10c
  expect_checksum spectrogram $kind 4a2268cd
  expect_checksum long_audio $kind dd976953
done

expect_checksum stride long 2b7c4701
