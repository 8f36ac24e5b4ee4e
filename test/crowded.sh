#!/bin/sh
# Runs the built program, $PROGRAM, with errors that crowd a large lot.
set -eu
. "$(dirname "$0")/helpers.sh"

# These take five of each wafer's six totals.
crowd() {
  "$PROGRAM" --out "lot-$1" --wafers "$1" --plant "misbinned,bin=1,times=$1" \
    --plant "misbinned,times=$1" --plant "off-by-one,bin=2,times=$1" 2>&1
}

errors_checksum() {
  cat "$1/summary.csv" "$1/key.csv" | cksum
}

# Teams keep their seeds. The search finds room in the first of these lots, and jostling in the other.
"$PROGRAM" --out searched --wafers 25 --die 30x30 \
  --plant misbinned,bin=1,times=25 --plant off-by-one,bin=2,times=25 > /dev/null
same "the checksum for 25 wafers" "2530110478 14100" "$(errors_checksum searched)"
crowd 4000 > /dev/null
same "the checksum for 4,000 wafers" "866975847 2844539" "$(errors_checksum lot-4000)"

# Those two give up on these lots, and packing finds room.
same "5,000 wafers" "Saved 5,000 wafers of 2,155 dies, and a summary with 25,000 wrong counts." \
  "$(crowd 5000)"
same "the checksum for 5,000 wafers" "1701269444 3570060" "$(errors_checksum lot-5000)"
same "10,000 wafers" "Saved 10,000 wafers of 2,155 dies, and a summary with 50,000 wrong counts." \
  "$(crowd 10000)"
