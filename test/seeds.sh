#!/bin/sh
# Runs the built program, $PROGRAM, again with the same seed.
set -eu
. "$(dirname "$0")/helpers.sh"

forge() {
  "$PROGRAM" --wafers 25 --plant off-by-one,times=2 --plant swapped,wafer=7 "$@" > /dev/null
}

# The same options and seed give the same bytes, and another seed gives another key.
forge --out first --seed 42
forge --out second --seed 42
diff -r first second
forge --out other --seed 43
if cmp -s first/key.csv other/key.csv; then echo "the seed made no difference"; exit 1; fi

# Teams keep their seeds, so this mustn't change by accident, or from one machine to another.
same "the checksum for seed 42" "2615260187 422820" "$(checksum first)"

forge --out inked --seed 42 --ink-crack 1 --ink-neighbors 4 --ink-edge 2.5
same "the checksum for its ink" "2675600528 545738" "$(cat inked/ink-* inked/ink.csv inked/cracks.csv | cksum)"
