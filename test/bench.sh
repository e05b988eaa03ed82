#!/bin/sh
# Runs the benchmark's jobs on real threads. Each has to find just what one worker does.
set -e

dir=$(mktemp -d)
trap 'rm -r "$dir"' EXIT
stet build bench/main.stet -o "$dir/bench"

for load in "tree" "batches --size 10" "flat --size 10"; do
  alone=$("$dir/bench" $load --workers 1)
  shared=$(timeout 60 "$dir/bench" $load --workers 4)
  [ "$shared" = "$alone" ]
done
