#!/bin/sh
# Runs sweeps whose shares are large on real threads, in an ordinary build.
set -e

dir=$(mktemp -d)
trap 'rm -r "$dir"' EXIT
stet build fixtures/programs/shares.stet -o "$dir/shares"

# Runs a sweep with the given options, and checks its lines, which are joined by commas.
check() {
  expected=$1
  shift
  echo "$*"
  timeout 120 "$dir/shares" "$@" > "$dir/out"
  [ "$(paste -s -d , "$dir/out")" = "$expected" ]
}

for workers in 1 4; do
  check "64 of 1,65472 of 0,ran 64" histogram --workers $workers --items 64
done

check "10000 of 1,55536 of 0,ran 10000" histogram --workers 64 --items 10000
check "4464 of 2,61072 of 1,ran 700" histogram --workers 4 --items 70000 --piece-size 100

for workers in 1 3 4; do
  check "131072 of 3564100,ran 100" lopsided --workers $workers --items 100
  check "131072 of 249428946,ran 334" lopsided --workers $workers --items 1000 --piece-size 3
done

check "131072 of 3564100,ran 100" lopsided --workers 256 --items 100
check "131072 of 249428946,ran 334" lopsided --workers 256 --items 1000 --piece-size 3

# Whatever the count, size and pool, each place has to get the total that a small share does.
stet build bench/sweep.stet -o "$dir/sweep"
for items in 1 2 33 257 2049; do
  for size in 1 5; do
    "$dir/sweep" --workers 1 --items $items --piece-size $size > "$dir/small"
    total=$(sed -n 's/^total //p' "$dir/small")
    for workers in 1 2 7; do
      check "131072 of $total,ran $(((items + size - 1) / size))" \
        lopsided --workers $workers --items $items --piece-size $size
    done
  done
done
