#!/bin/sh
# Checks README.md's costs on shapes that are drawn at random, on one core and on four. It compares
# the time that passes, so run it on a quiet machine. It takes a few minutes.
set -eu

folder=$(mktemp -d)
trap 'rm -rf "$folder"' EXIT
stet build test/programs/stated.stet -o "$folder/stated"
status=0

for cores in 1 4; do
  echo "On $cores cores:"
  STET_CORES=$cores "$folder/stated" "${1:-60}" || status=1
done

exit $status
