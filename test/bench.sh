#!/bin/sh
# Plays a short cut of the benchmark on real threads. Whatever the workers and the budget, every
# pixel has to be as it is when the passes run in order. These checksums are from one worker, on the
# plain scheduler and with each buffer cleared whole.
set -e

folder=$(mktemp -d)
trap 'rm -rf "$folder"' EXIT
stet build bench/main.stet -o "$folder/bench" > /dev/null

# Takes the checksum, and then the benchmark's options.
compare() {
  expected="Checksum: $1"
  shift
  for budgets in 1 3; do
    for workers in 1 4 16; do
      found=$("$folder/bench" "$@" --frames 300 --every-pixel --budgets $budgets --workers $workers)
      test "$found" = "$expected"
    done
  done
}

compare 3709150322639042881
compare 12848324939805423937 --dark --own-layers
compare 2089609836819362358 --dark --rows 64
