#!/bin/sh
# Compares the time and the memory of long kernels and strides with their twins'. It needs GNU time,
# and its numbers depend on the machine, so it isn't among the tests. Run it from the project's top.
set -e

work=$(mktemp -d)
trap 'rm -rf "$work"' EXIT
stet build drivers/convolutions.stet -o "$work/program"
cd "$work"

# Prints the least time and the least peak of five runs. With a large batch, either kind of network
# peaks 2 MB higher in some runs than in others.
measure() {
  rm -f times peaks
  for _ in 1 2 3 4 5; do
    env time -a -o peaks -f %M ./program "$1" "$2" "$3" 6 >> times
  done

  echo "$(cut -d ' ' -f 1 times | sort -n | head -n 1) $(($(sort -n peaks | head -n 1) * 1024))"
}

# Trains a network and its twin on batches of a size, and sets the time and the peak of each.
compare() {
  measure "$1" long "$2" > long
  measure "$1" twin "$2" > twin
  read -r long_time long_peak < long
  read -r twin_time twin_peak < twin
  echo "$1, $2 a batch: $long_time us and $long_peak bytes, against $twin_time and $twin_peak"
}

for network in audio upright_audio spectrogram long_audio; do
  for size in 1 8 32; do
    compare $network $size
    test "$long_time" -le $((2 * twin_time))
    test "$long_peak" -le $((twin_peak + 2000000))
  done
done

compare stride 1
test "$long_time" -le "$twin_time"
