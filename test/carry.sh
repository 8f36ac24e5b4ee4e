#!/bin/sh
# Runs the built program, $PROGRAM, with --carry and the most errors that a lot can take.
set -eu
. "$(dirname "$0")/helpers.sh"

# Every count is off by one, in each zone of 10,000 wafers.
forge() {
  "$PROGRAM" --wafers 10000 --die 60x60 "$@" --plant off-by-one,zone=center,times=60000 \
    --plant off-by-one,zone=middle,times=60000 --plant off-by-one,zone=edge,times=60000
}

forge --out plain > /dev/null
same "the line" "Saved 10,000 wafers of 9 dies, and a summary with 240,024 wrong counts." \
  "$(forge --out carried --carry)"

diff -r -x summary.csv -x key.csv plain carried
grep -v ',carried$' carried/key.csv | cmp - plain/key.csv

# Each total comes after the counts under it, so one pass adds them up.
awk -F, -v OFS=, '
  NR > 1 && $1 != "all" && $2 != "all" {
    sums[$1, "all", $3] += $5; sums["all", $2, $3] += $5; sums["all", "all", $3] += $5
  }
  $1 == "all" || $2 == "all" { $5 = sums[$1, $2, $3] }
  { print }
' plain/summary.csv | cmp - carried/summary.csv
