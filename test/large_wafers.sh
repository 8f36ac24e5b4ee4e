#!/bin/sh
# Runs the built program, $PROGRAM, on large wafers, and recounts their maps.
set -eu
. "$(dirname "$0")/helpers.sh"

# Two wafers of a million dies each, where one of the lot's totals is wrong.
"$PROGRAM" --out large --wafers 2 --die 0.25x0.25 --recipe ramp --plant doubled,wafer=all,bin=4 > /dev/null
for bin in 1 2 3 4 5 6; do
  count=$(($(cat large/wafer-*.txt | grep -v : | tr -cd "$bin" | wc -c)))
  if [ "$bin" = 4 ]; then
    same "the key" "all,all,4,leakage,$((2 * count)),$count,1,doubled" "$(sed 1d large/key.csv)"
    count=$((2 * count))
  fi
  same "bin $bin" "$count" "$(grep "^all,all,$bin," large/summary.csv | cut -d, -f5)"
done
