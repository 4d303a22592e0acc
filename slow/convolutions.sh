#!/bin/sh
# Compares the time and the memory of long kernels and strides with their twins'. It needs GNU time,
# and its numbers depend on the machine, so it isn't among the tests. Run it from the project's top.
set -e

work=$(mktemp -d)
trap 'rm -rf "$work"' EXIT
stet build bench/convolutions.stet -o "$work/program"
cd "$work"

# Trains a network and its twin on batches of a size, and sets the time and the peak of each.
compare() {
  env time -o long_peak -f %M ./program "$1" long "$2" 20 > long
  env time -o twin_peak -f %M ./program "$1" twin "$2" 20 > twin
  read -r long_time _ < long
  read -r twin_time _ < twin
  long_peak=$(($(cat long_peak) * 1024))
  twin_peak=$(($(cat twin_peak) * 1024))
  echo "$1, $2 a batch: $long_time us and $long_peak bytes, against $twin_time and $twin_peak"
}

for network in audio upright_audio spectrogram long_audio; do
  for size in 1 8 32; do
    compare $network $size
    test "$long_time" -le $((2 * twin_time))
    test "$long_peak" -le $((twin_peak + 2000000))
  done
done

compare stride 1
test "$long_time" -le "$twin_time"
