#!/bin/sh
# Checks that answers are the same, bit for bit, on any number of cores up to the machine's own.
set -eu

folder=$(mktemp -d)
trap 'rm -rf "$folder"' EXIT
stet build test/programs/answers.stet -o "$folder/answers"

STET_CORES=1 "$folder/answers" > "$folder/expected"
test -s "$folder/expected"
for cores in 2 3 4 16; do
  echo "On $cores cores:"
  STET_CORES=$cores "$folder/answers" > "$folder/found"
  diff "$folder/expected" "$folder/found"
done
