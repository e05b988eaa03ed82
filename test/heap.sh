#!/bin/sh
# The scheduler mustn't allocate after startup, so a pool that runs 60,000 batches has to leave the
# same heap log as one that runs none. The log has every large block, and a sample for each 128 KB
# of small ones.
set -e

dir=$(mktemp -d)
trap 'rm -r "$dir"' EXIT
stet build --debug heap bench/rounds.stet -o "$dir/rounds"

# Runs that many rounds on that many workers, and sets `size` to the size of the log.
measure() {
  tasks=$(timeout 100 "$dir/rounds" --rounds "$1" --workers "$2")
  [ "$tasks" -eq $(($1 * 821767)) ]
  size=$(cat "$dir"/rounds.*.heap | wc -c)
  [ "$size" -gt 0 ]
}

for workers in 1 4; do
  measure 0 "$workers"
  at_startup=$size
  rm "$dir"/rounds.*.heap
  measure 30 "$workers"
  if [ "$size" -ne "$at_startup" ]; then
    echo "a pool of $workers allocated after startup" >&2
    stet profile "$dir"/rounds.*.heap >&2
    exit 1
  fi

  rm "$dir"/rounds.*.heap
done
