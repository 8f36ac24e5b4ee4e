#!/bin/sh
# Runs the built program, $PROGRAM, with an --out that it has to refuse, on a real disk.
set -eu
. "$(dirname "$0")/helpers.sh"

forge() {
  "$PROGRAM" --wafers 25 --plant off-by-one,times=2 --plant swapped,wafer=7 "$@" > /dev/null
}

# A lot that's already there is left alone.
forge --out first --seed 42
cp -R first before
code=0
forge --out first --seed 43 2> /dev/null || code=$?
same "the exit code for a full folder" 1 "$code"
diff -r first before

# So is what a killed run left beside it, which only a save may clear away.
mkdir -m 700 .partial-tree-of-first
forge --out first 2> /dev/null || true
same "what a killed run left" ".partial-tree-of-first" "$(ls -A | grep partial)"

# An empty folder can't be given as . or by a link, and both are left as they were.
unsaved() {
  code=0
  message=$(cd empty && "$PROGRAM" --out "$1" 2>&1) || code=$?
  same "the exit code for $1" 1 "$code"
  same "the message for $1" "wafer-map-forge: can't save the lot: --out can't $2" "$message"
  same "what's in the folder" "" "$(ls -A empty)"
  same "the link" empty "$(readlink link)"
}

mkdir empty
ln -s empty link
for out in . ../empty/./; do unsaved "$out" "end in . or .., so give the folder by its own name"; done
for out in ../link ../link/; do unsaved "$out" "be a link, so give the folder itself"; done
