#!/bin/sh
# Checks large filters' answers, and what applying them costs beside their linear convolutions. As
# in costs.sh, processor time is compared on one core, and memory on four.
set -eu

folder=$(mktemp -d)
trap 'rm -rf "$folder"' EXIT
stet build test/filters/main.stet -o "$folder/filters"
stet build bench/by_hand.stet -o "$folder/by_hand"
"$folder/filters"
status=0

# Takes a cost's name, its column, the number of cores, the limit in percent, and the filter. Other
# scripts can slow either side by half, so each has up to three turns, and its best one counts.
compare() {
  name=$1 column=$2 cores=$3 limit=$4
  shift 4
  rm -f "$folder/call" "$folder/hand"
  for _ in 1 2 3; do
    for way in call hand; do
      STET_CORES=$cores "$folder/by_hand" $way "$@" | cut -d ' ' -f "$column" >> "$folder/$way"
    done

    percent=$((100 * $(sort -n "$folder/call" | head -1) / $(sort -n "$folder/hand" | head -1)))
    if [ "$percent" -le "$limit" ]; then break; fi
  done

  echo "$*: $percent% of the convolution's $name, with a limit of $limit%"
  if [ "$percent" -gt "$limit" ]; then status=1; fi
}

# Takes the limit on time, and the filter.
check() {
  compare time 2 1 "$@"
  shift
  compare memory 3 4 200 "$@"
}

for rule in zero nearest mirror wrap fill; do
  check 200 $rule 2048x2048 31x31
  check 200 $rule 2048x2048x3 31x31x1
  check 99 $rule 1024x1024 1023x1023
done

check 200 zero 2880000x2 101x1
check 200 mirror 300000x9 3x9  # Half of what's loaded is in the margins.
check 200 fill 300000x9 3x9
check 99 mirror 64x512x512 9x15x15

exit $status
