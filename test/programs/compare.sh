# Compares a call's cost with that of doing the same by hand. test/costs.sh and test/filters.sh read
# this in, once they've built by_hand.stet in $folder and set $turns. A miss sets $status to 1.

# Takes a cost's name, its column in what by_hand prints, the number of cores, the limit in percent,
# and by_hand's other arguments. Each side has up to $turns turns, and its best one counts.
compare() {
  name=$1 column=$2 cores=$3 limit=$4
  shift 4
  rm -f "$folder/call" "$folder/hand"
  for _ in $(seq "$turns"); do
    for way in call hand; do
      costs=$(STET_CORES=$cores "$folder/by_hand" $way "$@")
      echo "$costs" | cut -d ' ' -f "$column" >> "$folder/$way"
    done

    percent=$((100 * $(sort -n "$folder/call" | head -1) / $(sort -n "$folder/hand" | head -1)))
    if [ "$percent" -le "$limit" ]; then break; fi
  done

  echo "$*: $percent% of the $name by hand, with a limit of $limit%"
  if [ "$percent" -gt "$limit" ]; then status=1; fi
}
