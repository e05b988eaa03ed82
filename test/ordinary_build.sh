#!/bin/sh
# README.md's limits on the stack are for an ordinary build. The runner makes a development build of
# a .stet script, whose frames differ, so this builds and runs those that test the limits.
set -e

dir=$(mktemp -d)
trap 'rm -r "$dir"' EXIT

for program in test/large_tasks.stet test/flood.stet fixtures/programs/large_results.stet; do
  stet build $program -o "$dir/program"
  timeout 120 "$dir/program"
done
