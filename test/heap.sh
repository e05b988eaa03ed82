#!/bin/sh
# Checks that the scheduler allocates nothing after startup, and asks for no block that a system
# might refuse. It goes by the heap's log, which has every large block, and a sample for each 128 KB
# of small ones.
set -e

dir=$(mktemp -d)
trap 'rm -r "$dir"' EXIT
stet build --debug heap bench/sweep.stet -o "$dir/sweep"
for program in rounds long shares; do
  stet build --debug heap fixtures/programs/$program.stet -o "$dir/$program"
done

# Prints a line for each of a log's records, with its kind and its size.
#
# The log's second word is the size of its header. A record's first word has its kind in one byte,
# and its size in the rest. Four words follow, or for a stack, two and one for each frame. This
# fails if the records don't end where the log does, as they wouldn't if the format changed.
decode() {
  header=$(od -A n -t u8 -j 8 -N 8 "$1")
  od -A n -t u1 -v -w8 -j $((16 + header)) "$1" | awk '
    BEGIN { kinds[1] = "block"; kinds[2] = "free"; kinds[5] = "stack"; kinds[6] = "resident" }
    words_left > 0 { words_left--; next }
    {
      kind = $1 in kinds ? kinds[$1] : "other"
      size = 0
      for (byte = 8; byte > 1; byte--) size = 256 * size + $byte
      words_left = kind == "stack" ? 2 + size % 65536 : 4
      printf "%s %.0f\n", kind, size
    }
    END { exit words_left != 0 }'
}

# Runs one of the programs, and leaves its output in `out` and its decoded log in `records`.
run() {
  command=$*
  rm -f "$dir"/*.heap
  timeout 100 "$dir"/$command > "$dir/out"
  decode "$dir"/*.heap > "$dir/records"
}

# Says what was wrong with the last run, and where it allocated.
fail() {
  echo "$command: $1" >&2
  stet profile "$dir"/*.heap >&2
  exit 1
}

check_output() { grep -qx "$1" "$dir/out" || fail "didn't print $1"; }

# Notes on resident memory come and go with the process's peak, which it inherits from whatever
# started it.
uncounted=resident

count_records() { grep -cvE "^($uncounted) " "$dir/records"; }

# Runs a program with options that give its pool no work, and then with others. It has to leave as
# many records both times.
#
# usage: compare 'PROGRAM OPTIONS' IDLE_OPTIONS IDLE_OUTPUT BUSY_OPTIONS BUSY_OUTPUT
compare() {
  run "$1" "$2"
  check_output "$3"
  at_startup=$(count_records) || fail "logged nothing"
  run "$1" "$4"
  check_output "$5"
  [ "$(count_records)" -eq "$at_startup" ] || fail "allocated after startup"
}

# 60,000 batches allocate nothing.
for workers in 1 4; do
  compare "rounds --workers $workers" "--rounds 0" 0 "--rounds 30" $((30 * 821767))
done

# Nor do long chains or long lists, in large backlogs.
check_long() { compare "long $2" --dry-run "ran 0,.*" "" "ran $1,.*"; }

check_long 10000255 "--workers 1 --backlog 10000255 --list 255 --chains 2 --links 1000000"
for workers in 1 4; do
  check_long 5000000 "--workers $workers --capacity 2 --backlog 5000000 --chains 1 --links 1000000"
done

for long_task in 66600 0 399999; do
  check_long 400000 "--workers 4 --backlog 400000 --list 400000 --long-task $long_task"
done

# Nor do sweeps, which therefore copy neither the job nor the list of results.
check_sweeps() { compare "sweep $3" "--rounds 0" "ran 0,.*" "--rounds $1" "total $2"; }

for workers in 1 4; do
  for backlog in 65536 1000; do
    check_sweeps 1 30029899 "--workers $workers --backlog $backlog --items 5000000"
    check_sweeps 1 30029899 "--workers $workers --backlog $backlog --items 5000000 --list"
  done

  check_sweeps 30000 2120 "--workers $workers --items 10 --list --mix"
  check_sweeps 30000 2120 "--workers $workers --items 10 --auto"
  check_sweeps 30000 2120 "--workers $workers --items 10 --auto --list"

  # Careful: each edit takes 40 bytes of its own, so this could fail if a change to startup left the
  # heap within 8 KB of its next sample.
  check_sweeps 200 2120 "--workers $workers --items 10 --list --mix --edit-job"
done

# Nor does a sweep with large shares, each of which would be a record. Stacks are left out, since
# threads that reserve large blocks at the same moment may each log the same one.
uncounted='resident|stack'
compare "shares histogram --workers 4 --piece-size 100" \
  "--items 0" "ran 0" "--items 70000" "ran 700"

# Nor does a sweep on 256 workers. How many samples those leave as they start differs from run to
# run, so this looks within one log. It counts from the driver's first block, which is the job's
# ballast of 1 MB, until the pool frees its backlog, which is the last large block to go.
count_blocks_while_driving() {
  awk '
    has_begun && ($1 == "block" || $1 == "other") { blocks++ }
    $1 == "block" && $2 == 2 ^ 20 { has_begun = 1 }
    $1 == "free" && $2 >= 2 ^ 16 { until_stopped = blocks }
    END { print has_begun ? until_stopped + 0 : "no ballast" }' "$dir/records"
}

# The first argument is how many blocks are the driver's own.
check_largest_pool() {
  run "sweep --workers 256 --items 5000000 --auto --just-add $2"
  check_output "total 12500002500000"
  [ "$(count_blocks_while_driving)" = "$1" ] || fail "allocated after startup"
}

check_largest_pool 0 ""
check_largest_pool 1 --list

# A system may refuse a block that's larger than its memory, even if it's only reserved. So for the
# largest share on the largest pool, each has to be under 1 GB, whatever this machine would allow.
run "shares lopsided --workers 256 --items 0"
awk '$1 == "block" { blocks++; too_large += $2 >= 2 ^ 30 } END { exit !blocks || too_large }' \
  "$dir/records" || fail "reserved a block of 1 GB or more, or none at all"
