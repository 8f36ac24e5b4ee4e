#!/bin/sh
# Runs the built program, $PROGRAM, with every ink rule on a lot that's at the limit.
set -eu
. "$(dirname "$0")/helpers.sh"

printed=$("$PROGRAM" --out large --wafers 256 --die 0.47x0.47 \
  --ink-crack 10 --ink-neighbors 4 --ink-edge 2.5 | sed 1d | tr -d ,)

# This is the checksum that limits.sh has for the same lot with no ink.
same "the checksum" "3418575441 446821605" "$(checksum large)"

# The ink maps, their legends, the table, the summary and the printed line agree.
inked=$(($(cat large/ink-*.txt | grep -v : | tr -cd 7 | wc -c)))
passing=$(grep '^all,all,1,' large/summary.csv | cut -d, -f5)
rows() { grep -c ",$1\$" large/ink.csv; }
same "the line" \
  "Inked $inked of $passing passing dies: $(rows crack) by crack $(rows neighbors) by neighbors $(rows edge) by edge." \
  "$printed"
same "the rows of ink.csv" "$inked" "$(($(wc -l < large/ink.csv) - 1))"
same "the legends" "$inked" \
  "$(grep -h '>7 inked<' large/ink-*.svg | tr -d , | awk -F'[<>]' '{ sum += $(NF - 2) } END { print sum }')"

# Each wafer has one crack, so no die has two rows.
same "the rows of cracks.csv" "$(grep '^all,all,6,' large/summary.csv | cut -d, -f5)" \
  "$(($(wc -l < large/cracks.csv) - 1))"
