#!/bin/sh
# Runs the built program, $PROGRAM, in an empty folder.
set -eu

same() {
  [ "$2" = "$3" ] || { echo "$1: expected '$2', but got '$3'"; exit 1; }
}

forge() {
  "$PROGRAM" --wafers 25 --plant off-by-one,times=2 --plant swapped,wafer=7 "$@" > /dev/null
}

# The same options and seed give the same bytes, and another seed gives another key.
forge --out first --seed 42
forge --out second --seed 42
diff -r first second
forge --out other --seed 43
if cmp -s first/key.csv other/key.csv; then echo "the seed made no difference"; exit 1; fi

# Teams keep their seeds, so this mustn't change by accident, or from one machine to another.
same "the checksum for seed 42" "2615260187 422820" "$(cat first/wafer-* first/summary.csv first/key.csv | cksum)"

# A lot that's already there is left alone.
code=0
forge --out first --seed 43 2> /dev/null || code=$?
same "the exit code for a full folder" 1 "$code"
diff -r first second

# So is what a killed run left beside it, which only a save may clear away.
mkdir -m 700 .partial-tree-of-first
forge --out first 2> /dev/null || true
same "what a killed run left" ".partial-tree-of-first" "$(ls -A | grep partial)"

# An empty folder can't be given as . or by a link, and both are left as they were.
unsaved() {
  code=0
  message=$(cd empty && "$PROGRAM" --out "$1" 2>&1) || code=$?
  same "the exit code for $1" 1 "$code"
  same "the message for $1" "wafer-map-forge: can't save the lot: --out can't $2" "$message"
  same "what's in the folder" "" "$(ls -A empty)"
  same "the link" empty "$(readlink link)"
}

mkdir empty
ln -s empty link
for out in . ../empty/./; do unsaved "$out" "end in . or .., so give the folder by its own name"; done
for out in ../link ../link/; do unsaved "$out" "be a link, so give the folder itself"; done

# Two wafers of a million dies each, where one of the lot's totals is wrong.
"$PROGRAM" --out large --wafers 2 --die 0.25x0.25 --recipe ramp --plant doubled,wafer=all,bin=4 > /dev/null
for bin in 1 2 3 4 5 6; do
  count=$(($(cat large/wafer-*.txt | grep -v : | tr -cd "$bin" | wc -c)))
  if [ "$bin" = 4 ]; then
    same "the key" "all,all,4,leakage,$((2 * count)),$count,1,doubled" "$(sed 1d large/key.csv)"
    count=$((2 * count))
  fi
  same "bin $bin" "$count" "$(grep "^all,all,$bin," large/summary.csv | cut -d, -f5)"
done

refused() {
  message=$1
  shift
  code=0
  "$PROGRAM" --out tight --wafers 25 "$@" 2> message || code=$?
  same "the exit code for a refusal" 2 "$code"
  same "the message" "wafer-map-forge: --plant $message (see --help)" "$(cat message)"
  [ ! -e tight ]
}

# The first two can't share 25 counts, whatever comes after them.
refused '"dropped,bin=1,times=13": too few counts can take this error' \
  --plant doubled,bin=1,times=13 --plant dropped,bin=1,times=13 \
  --plant off-by-one,times=9 --plant misbinned,times=9

# That's a plain clash, so errors before them make no difference either.
refused '"dropped,bin=1,times=13": too few counts can take this error' \
  --plant off-by-one,times=9 --plant misbinned,times=9 \
  --plant doubled,bin=1,times=13 --plant dropped,bin=1,times=13

# A perfect wafer has one count that can be doubled or dropped, so the last three don't fit here. But
# that isn't plain, and those before them make too many arrangements to try. The search stops by
# itself, and doesn't claim that there's no room.
refused '"dropped,times=9": gave up looking for room for this among the others' --recipe perfect \
  --plant off-by-one,times=9 --plant off-by-one,bin=2,times=9 --plant off-by-one,bin=3,times=9 \
  --plant misbinned,times=8 --plant doubled,times=9 --plant dropped,times=9
