#!/bin/sh
# Checks large filters' answers, and what applying them costs beside their linear convolutions. As
# in costs.sh, processor time is compared on one core, and memory on four.
set -eu

folder=$(mktemp -d)
trap 'rm -rf "$folder"' EXIT
stet build test/programs/filters.stet -o "$folder/filters"
stet build test/programs/by_hand.stet -o "$folder/by_hand"
"$folder/filters"
status=0

turns=3  # Other scripts can slow either side by half.
. test/programs/compare.sh

# Takes the limit on time, and the filter.
check() {
  compare time 2 1 "$@"
  shift
  compare memory 3 4 200 "$@"
}

for rule in zero nearest mirror wrap fill; do
  check 200 $rule 2048x2048 31x31
  check 200 $rule 2048x2048x3 31x31x1
  check 99 $rule 1024x1024 1023x1023
done

check 200 zero 2880000x2 101x1
check 200 mirror 300000x9 3x9  # Half of what's loaded is in the margins.
check 200 fill 300000x9 3x9
check 99 mirror 64x512x512 9x15x15

exit $status
