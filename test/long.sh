#!/bin/sh
# Runs long lists and long chains on real threads.
set -e

dir=$(mktemp -d)
trap 'rm -r "$dir"' EXIT
stet build fixtures/programs/long.stet -o "$dir/long"

# Runs a batch with the given options, and checks that it returns with that many tasks run once.
check() {
  tasks=$1
  shift
  echo "$*"
  timeout 60 "$dir/long" "$@" > "$dir/out"
  grep -qx "ran $tasks, once $tasks, reported $tasks" "$dir/out"
}

# The long task only ends if the other threads can reach all of the rest.
for long_task in 100000 66600 0 399999; do
  check 400000 --workers 4 --backlog 400000 --list 400000 --long-task $long_task
  grep -qx 'inline 0' "$dir/out"
done

check 1000 --workers 4 --capacity 2 --backlog 0 --list 1000

# Each link is followed by side tasks with children, which push it out of its deque.
check 10000255 --workers 1 --backlog 10000255 --list 255 --chains 2 --links 1000000
check 105200000 --workers 1 --backlog 2000000 --chains 1 --links 400000 --younger 130
check 5000000 --workers 4 --capacity 2 --backlog 5000000 --chains 1 --links 1000000
check 5000000 --workers 1 --capacity 2 --backlog 5000000 --chains 1 --links 1000000

# A worker that's alone runs them in the same order every time.
mv "$dir/out" "$dir/first"
check 5000000 --workers 1 --capacity 2 --backlog 5000000 --chains 1 --links 1000000
cmp "$dir/first" "$dir/out"

# A backlog that can't be reserved stops the program, even if it would never be used.
for workers in 1 4; do
  status=0
  timeout 60 "$dir/long" --workers $workers --backlog $((1 << 56)) 2> /dev/null || status=$?
  [ "$status" -eq 102 ]
done
