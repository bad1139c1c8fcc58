#!/bin/sh
# Checks that a convolution costs little more than making it by hand does. Other scripts run beside
# this one, so it compares processor time on one core. Memory is compared on four.
set -eu

folder=$(mktemp -d)
trap 'rm -rf "$folder"' EXIT
stet build bench/by_hand.stet -o "$folder/by_hand"
status=0

# Takes a cost's name, its column, the number of cores, the limit in percent, and the convolution.
compare() {
  name=$1 column=$2 cores=$3 limit=$4
  shift 4
  call=$(STET_CORES=$cores "$folder/by_hand" call "$@")
  hand=$(STET_CORES=$cores "$folder/by_hand" hand "$@")
  percent=$((100 * $(echo "$call" | cut -d ' ' -f "$column") / $(echo "$hand" | cut -d ' ' -f "$column")))
  echo "$*: $percent% of the $name by hand, with a limit of $limit%"
  if [ "$percent" -gt "$limit" ]; then status=1; fi
}

check() {
  compare time 2 1 "$@"
  compare memory 3 4 "$@"
}

check 200 linear 2880000x2 101x1
check 200 linear 2x2880000 1x101
check 200 linear 2048x2048x3 31x31x1

exit $status
