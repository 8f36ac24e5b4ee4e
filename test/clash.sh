#!/bin/sh
# Runs the built program, $PROGRAM, with a plain clash among 300 other --plants on 10,000 wafers.
set -eu
. "$(dirname "$0")/helpers.sh"

others=$(for _ in $(seq 50); do
  for kind in off-by-one transposed dropped doubled misbinned swapped; do echo --plant $kind; done
done)

started=$(date +%s)
same "the lot with no clash" "Saved 10,000 wafers of 2,155 dies, and a summary with 401 wrong counts." \
  "$("$PROGRAM" --out saved --wafers 10000 $others --plant dropped,wafer=1,bin=1)"

# A refusal should take no longer than that did. The rest allows for a busy machine.
seconds=$((2 * ($(date +%s) - started) + 5))

# This exits with 124 if it takes too long.
among_others() {
  timeout "$seconds" "$PROGRAM" --wafers 10000 $others "$@"
}

refused doubled,wafer=1,bin=1 "$too_few" among_others \
  --plant dropped,wafer=1,bin=1 --plant doubled,wafer=1,bin=1

# The cost is the same for the other kind of plain clash, and after errors that are hard to fit.
refused dropped,zone=edge,bin=2 "$too_few" among_others \
  --plant misbinned,zone=edge,bin=1,times=10000 --plant misbinned,zone=edge,times=10000 \
  --plant off-by-one,zone=edge,bin=2,times=10000 --plant dropped,zone=edge,bin=2 \
  --plant swapped,wafer=all
