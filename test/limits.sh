#!/bin/sh
# Runs the built program, $PROGRAM, exactly at each limit, in an empty folder.
set -eu
. "$(dirname "$0")/helpers.sh"

same "the most wafers and cracks" "Saved 10,000 wafers of 1 die, and a summary with 0 wrong counts." \
  "$("$PROGRAM" --out ./many --wafers 10000 --die 200x200 --cracks 100)"

# Each map is 625 by 625. Teams keep their seeds, so the checksum mustn't change.
same "the most sites" "Saved 256 wafers of 306,081 dies, and a summary with 0 wrong counts." \
  "$("$PROGRAM" --out large --wafers 256 --die 0.47x0.47)"
same "its checksum" "3418575441 446821605" "$(checksum large)"

for limit in '(1 to 10000)' '(0 to 100)' 'at most 100,000,000 sites'; do
  "$PROGRAM" --help | grep -qF "$limit" || { echo "--help doesn't say '$limit'"; exit 1; }
done
