#!/bin/sh
# Runs the demo at its full size on real threads.
set -e

dir=$(mktemp -d)
trap 'rm -r "$dir"' EXIT
stet build demo/main.stet -o "$dir/galaxies"

# Prints the picture, which is the part of the output that has no timings.
picture() { sed '/popped/,$d' "$1"; }

"$dir/galaxies" --workers 1 > "$dir/alone"
[ "$(picture "$dir/alone" | wc -l)" -eq 32 ]

for options in "--workers 4" "--workers 3 --capacity 1" "--workers 32 --capacity 5"; do
  timeout 60 "$dir/galaxies" --verify $options > "$dir/shared"
  grep -q 'bit for bit' "$dir/shared"
  [ "$(picture "$dir/shared")" = "$(picture "$dir/alone")" ]

  # Each of the 12 steps ran a task for every 16 of the 50,000 stars, and some tasks were stolen.
  awk '$1 ~ /^[0-9]+$/ { steps++; stolen += $3; if ($2 + $3 + $4 != 3125) wrong++ }
       END { exit !(steps == 12 && stolen > 0 && !wrong) }' "$dir/shared"
done

# One wrong bit would grow until it showed in the picture. The plain code drew this one.
"$dir/galaxies" --steps 120 > "$dir/merged"
[ "$(picture "$dir/merged" | cksum)" = "1109166408 2385" ]

# The energy is the same on any number of threads, and the rest of the run is as it is without.
energies() { awk '$1 ~ /^[0-9]+$/ { print $9 }' "$1"; }

"$dir/galaxies" --stars 5000 --steps 3 > "$dir/plain"
[ -z "$(energies "$dir/plain")" ]
[ "$(grep -c energy "$dir/plain")" -eq 0 ]
for workers in 1 3 16; do
  options="--energy --verify --stars 5000 --steps 3 --workers $workers"
  timeout 60 "$dir/galaxies" $options > "$dir/swept"
  grep -q 'So does the energy' "$dir/swept"
  [ "$(picture "$dir/swept")" = "$(picture "$dir/plain")" ]
  energies "$dir/swept" > "$dir/energies-$workers"
  [ "$(grep -cE '^0\.0*[1-9][0-9]{16}$' "$dir/energies-$workers")" -eq 3 ]
  cmp "$dir/energies-1" "$dir/energies-$workers"
done

# The last of these stars is alone in its group, and in its piece of the sweep.
for workers in 1 3 256; do
  options="--stars 2049 --steps 3 --energy --verify --workers $workers"
  timeout 60 "$dir/galaxies" $options > "$dir/odd"
  [ "$(awk '$1 ~ /^[0-9]+$/ { print $2 + $3 + $4 }' "$dir/odd" | paste -s -d " ")" = "129 129 129" ]
  [ "$(energies "$dir/odd" | paste -s -d " ")" = \
    "0.56335055573162129 0.56752655541639840 0.57091696174874029" ]
done

"$dir/galaxies" --energy --verify | grep -q 'So does the energy'
"$dir/galaxies" --stars 1 --energy --verify | grep -q 'So does the energy'
"$dir/galaxies" --stars 1 --verify | grep -q 'bit for bit'

for options in "--stars 0" "--steps 0" "--workers 257" "--capacity 0"; do
  status=0
  "$dir/galaxies" $options 2> /dev/null || status=$?
  [ "$status" -eq 2 ]
done
