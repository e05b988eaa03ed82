#!/bin/sh
# The scheduler mustn't allocate after startup, so a pool that runs 60,000 batches has to leave as
# many records in its heap log as one that runs none. The log has every large block, and a sample
# for each 128 KB of small ones.
set -e

dir=$(mktemp -d)
trap 'rm -r "$dir"' EXIT
stet build --debug heap fixtures/programs/rounds.stet -o "$dir/rounds"
stet build --debug heap fixtures/programs/long.stet -o "$dir/long"
stet build --debug heap bench/sweep.stet -o "$dir/sweep"
stet build --debug heap fixtures/programs/shares.stet -o "$dir/shares"

# Prints how many records a log has, apart from its notes on resident memory. Those come and go with
# the process's peak, which it inherits from whatever started it.
#
# The log's second word is the size of its header. Each record's first byte is its kind: 5 is a
# stack, whose length comes next, and the others have five words. 6 is such a note. This fails if
# the records don't end where the log does, as they wouldn't if the format changed. A second
# argument is another kind to leave out.
count_records() {
  header=$(od -A n -t u8 -j 8 -N 8 "$1")
  od -A n -t u1 -v -w8 -j $((16 + header)) "$1" | awk -v other="${2:-6}" '
    left > 0 { left--; next }
    { left = $1 == 5 ? $2 + 256 * $3 + 2 : 4; count += $1 != 6 && $1 != other }
    END { print count + 0; exit left != 0 }'
}

# Runs that many rounds on that many workers, and sets `records` from the log.
measure() {
  tasks=$(timeout 100 "$dir/rounds" --rounds "$1" --workers "$2")
  [ "$tasks" -eq $(($1 * 821767)) ]
  records=$(count_records "$dir"/rounds.*.heap)
  [ "$records" -gt 0 ]
}

for workers in 1 4; do
  measure 0 "$workers"
  at_startup=$records
  rm "$dir"/rounds.*.heap
  measure 30 "$workers"
  if [ "$records" -ne "$at_startup" ]; then
    echo "a pool of $workers allocated after startup" >&2
    stet profile "$dir"/rounds.*.heap >&2
    exit 1
  fi

  rm "$dir"/rounds.*.heap
done

# Runs a long batch with the given options, and checks that it has that many tasks and leaves as
# many records as a dry run.
check_long() {
  tasks=$1
  shift
  "$dir/long" "$@" --dry-run > /dev/null
  at_startup=$(count_records "$dir"/long.*.heap)
  [ "$at_startup" -gt 0 ]
  rm "$dir"/long.*.heap
  timeout 100 "$dir/long" "$@" > "$dir/out"
  grep -q "^ran $tasks," "$dir/out"
  records=$(count_records "$dir"/long.*.heap)
  if [ "$records" -ne "$at_startup" ]; then
    echo "a pool allocated after startup: $*" >&2
    stet profile "$dir"/long.*.heap >&2
    exit 1
  fi

  rm "$dir"/long.*.heap
}

check_long 10000255 --workers 1 --backlog 10000255 --list 255 --chains 2 --links 1000000
for workers in 1 4; do
  check_long 5000000 --workers $workers --capacity 2 --backlog 5000000 --chains 1 --links 1000000
done

for long_task in 66600 0 399999; do
  check_long 400000 --workers 4 --backlog 400000 --list 400000 --long-task $long_task
done

# Runs that many sweeps with the given options, and checks that the last has that total and they
# leave as many records as none do. A copy of the job or of the list of results would add one.
check_sweeps() {
  rounds=$1
  total=$2
  shift 2
  "$dir/sweep" "$@" --rounds 0 > /dev/null
  at_startup=$(count_records "$dir"/sweep.*.heap)
  [ "$at_startup" -gt 0 ]
  rm "$dir"/sweep.*.heap
  timeout 100 "$dir/sweep" "$@" --rounds "$rounds" > "$dir/out"
  grep -qx "total $total" "$dir/out"
  records=$(count_records "$dir"/sweep.*.heap)
  if [ "$records" -ne "$at_startup" ]; then
    echo "a sweep allocated after startup: $*" >&2
    stet profile "$dir"/sweep.*.heap >&2
    exit 1
  fi

  rm "$dir"/sweep.*.heap
}

for workers in 1 4; do
  for backlog in 65536 1000; do
    check_sweeps 1 30029899 --workers $workers --backlog $backlog --items 5000000
    check_sweeps 1 30029899 --workers $workers --backlog $backlog --items 5000000 --list
  done

  check_sweeps 30000 2120 --workers $workers --items 10 --list --mix
  check_sweeps 30000 2120 --workers $workers --items 10 --auto
  check_sweeps 30000 2120 --workers $workers --items 10 --auto --list

  # Editing takes a few bytes of its own, so these are too few to add up to a sample.
  check_sweeps 200 2120 --workers $workers --items 10 --list --mix --edit-job
done

# A large share would be a record of its own, wherever a sweep made room for one. Stacks are left
# out, since threads that reserve large blocks at the same moment may each log the same one.
"$dir/shares" histogram --workers 4 --items 0 --piece-size 100 > /dev/null
at_startup=$(count_records "$dir"/shares.*.heap 5)
[ "$at_startup" -gt 0 ]
rm "$dir"/shares.*.heap
timeout 100 "$dir/shares" histogram --workers 4 --items 70000 --piece-size 100 > "$dir/out"
grep -qx "ran 700" "$dir/out"
records=$(count_records "$dir"/shares.*.heap 5)
if [ "$records" -ne "$at_startup" ]; then
  echo "a sweep with large shares allocated after startup" >&2
  stet profile "$dir"/shares.*.heap >&2
  exit 1
fi

rm "$dir"/shares.*.heap

# A system may refuse a block that's larger than its memory, even if it's only reserved. So for the
# largest share on the largest pool, each has to be under 1 GB, whatever this machine would allow.
# The fourth byte of a block's size counts 16 MB.
timeout 100 "$dir/shares" lopsided --workers 256 --items 0 > /dev/null
header=$(od -A n -t u8 -j 8 -N 8 "$dir"/shares.*.heap)
od -A n -t u1 -v -w8 -j $((16 + header)) "$dir"/shares.*.heap | awk '
  left > 0 { left--; next }
  { left = $1 == 5 ? $2 + 256 * $3 + 2 : 4 }
  $1 == 1 { blocks++; too_large += $5 >= 64 || $6 + $7 + $8 > 0 }
  END { exit left != 0 || !blocks || too_large }'

# Prints how many blocks were logged after the job's ballast, which is the driver's first. A block's
# size follows its kind, so that one begins 1 0 0 16 0. Kind 2 frees a block. The count stops at the
# last large one that's freed, which is the pool's backlog, since `main` then allocates to print.
count_blocks_after_ballast() {
  header=$(od -A n -t u8 -j 8 -N 8 "$1")
  od -A n -t u1 -v -w8 -j $((16 + header)) "$1" | awk '
    left > 0 { left--; next }
    { left = $1 == 5 ? $2 + 256 * $3 + 2 : 4; count += has_begun && $1 !~ /^[256]$/ }
    /^ +1 +0 +0 +16 +0 / { has_begun = 1 }
    $1 == 2 && $4 + $5 > 0 { until_stopped = count }
    END { print until_stopped + 0; exit left != 0 || !has_begun }'
}

# How many samples 256 threads leave as they start differs from run to run. So this looks within one
# log, where only the driver's own blocks may follow the ballast.
check_largest_pool() {
  own_blocks=$1
  shift
  timeout 100 "$dir/sweep" --workers 256 --items 5000000 --auto --just-add "$@" > "$dir/out"
  grep -qx "total 12500002500000" "$dir/out"
  blocks=$(count_blocks_after_ballast "$dir"/sweep.*.heap)
  if [ "$blocks" -ne "$own_blocks" ]; then
    echo "a sweep on 256 workers allocated after startup: $*" >&2
    stet profile "$dir"/sweep.*.heap >&2
    exit 1
  fi

  rm "$dir"/sweep.*.heap
}

check_largest_pool 0
check_largest_pool 1 --list
