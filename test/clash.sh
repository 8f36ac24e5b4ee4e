#!/bin/sh
# Runs the built program, $PROGRAM, with a plain clash among 300 other --plants on 10,000 wafers.
set -eu
export LC_ALL=C

same() {
  [ "$2" = "$3" ] || { echo "$1: expected '$2', but got '$3'"; exit 1; }
}

others=$(for _ in $(seq 50); do
  for kind in off-by-one transposed dropped doubled misbinned swapped; do echo --plant $kind; done
done)

started=$(date +%s)
same "the lot with no clash" "Saved 10,000 wafers of 2,155 dies, and a summary with 401 wrong counts." \
  "$("$PROGRAM" --out saved --wafers 10000 $others --plant dropped,wafer=1,bin=1)"

# A refusal should take no longer than that did. The rest allows for a busy machine.
seconds=$((2 * ($(date +%s) - started) + 5))

refused() {
  named=$1
  shift
  code=0
  timeout "$seconds" "$PROGRAM" --out lot --wafers 10000 $others "$@" 2> message || code=$?
  same "the exit code within $seconds seconds" 2 "$code"
  same "the message" \
    "wafer-map-forge: --plant \"$named\": too few counts can take this error (see --help)" "$(cat message)"
  [ ! -e lot ]
}

refused doubled,wafer=1,bin=1 --plant dropped,wafer=1,bin=1 --plant doubled,wafer=1,bin=1

# The cost is the same for the other kind of plain clash, and after errors that are hard to fit.
refused dropped,zone=edge,bin=2 --plant misbinned,zone=edge,bin=1,times=10000 \
  --plant misbinned,zone=edge,times=10000 --plant off-by-one,zone=edge,bin=2,times=10000 \
  --plant dropped,zone=edge,bin=2 --plant swapped,wafer=all
