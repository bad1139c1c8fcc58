#!/bin/sh
# Checks the costs in test/programs/stated.stet, and that a convolution costs little more than
# making it by hand does. Other scripts run beside this one, so it compares processor time on one
# core. Memory is compared on four.
set -eu

folder=$(mktemp -d)
trap 'rm -rf "$folder"' EXIT
stet build test/programs/by_hand.stet -o "$folder/by_hand"
stet build test/programs/stated.stet -o "$folder/stated"
status=0

STET_CORES=1 "$folder/stated" || status=1

turns=1
. test/programs/compare.sh

# Takes the limit on time and memory, and the convolution.
check() {
  compare time 2 1 "$@"
  compare memory 3 4 "$@"
}

check 200 linear 2880000x2 101x1
check 200 linear 2x2880000 1x101
check 200 linear 2048x2048x3 31x31x1
check 200 linear 20000x256 6001x1  # Its shared patch is nearly as large as it may be.

# Few channels or many, before the kernel's long axes, between them or after them.
for count in 2 8 50 4000; do
  length=$((2000000 / count))
  check 200 linear "${count}x$length" 1x101
  check 200 linear "${length}x$count" "$((length / 10))x1"
  rows=$((length / 100))
  check 200 linear "${count}x${rows}x100" 1x5x5
  check 200 linear "${rows}x${count}x100" 5x1x5
  check 200 linear "${rows}x100x$count" 5x5x1
  check 200 linear "100x${rows}x$count" 1x5x1
done

check 250 real 71x302x302

# From no large prime factors to one on every axis, and with rows of a single item.
for shape in 96x100x128 97x100x128 3x1009x509 101x97x134 67x2x71x73 16x16x16x16x16x1; do
  check 250 real $shape
  check 250 complex $shape
done

exit $status
