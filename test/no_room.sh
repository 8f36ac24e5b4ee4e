#!/bin/sh
# Runs the built program, $PROGRAM, with errors that don't fit a cassette.
set -eu
. "$(dirname "$0")/helpers.sh"

# The first two can't share 25 counts, whatever comes after them.
refused dropped,bin=1,times=13 "$too_few" "$PROGRAM" --wafers 25 \
  --plant doubled,bin=1,times=13 --plant dropped,bin=1,times=13 \
  --plant off-by-one,times=9 --plant misbinned,times=9

# That's a plain clash, so errors before them make no difference either.
refused dropped,bin=1,times=13 "$too_few" "$PROGRAM" --wafers 25 \
  --plant off-by-one,times=9 --plant misbinned,times=9 \
  --plant doubled,bin=1,times=13 --plant dropped,bin=1,times=13

# A perfect wafer has one count that can be doubled or dropped, so the last three don't fit here. But
# that isn't plain, and those before them make too many arrangements to try. The search stops by
# itself, and doesn't claim that there's no room.
refused dropped,times=9 "$gave_up" "$PROGRAM" --wafers 25 --recipe perfect \
  --plant off-by-one,times=9 --plant off-by-one,bin=2,times=9 --plant off-by-one,bin=3,times=9 \
  --plant misbinned,times=8 --plant doubled,times=9 --plant dropped,times=9
