# What the scripts here share. Each runs the built program, $PROGRAM, in an empty folder.
# This file has no #! line, so that it isn't run as a test itself.
export LC_ALL=C

# same WHAT EXPECTED ACTUAL
same() {
  [ "$2" = "$3" ] || { echo "$1: expected '$2', but got '$3'"; exit 1; }
}

# checksum FOLDER prints that of a lot's probe maps, their pictures, its summary and its key.
checksum() {
  cat "$1"/wafer-* "$1/summary.csv" "$1/key.csv" | cksum
}

too_few="too few counts can take this error"
gave_up="gave up looking for room for this among the others"

# refused ERROR REASON COMMAND... expects the command to refuse that --plant, and to save nothing.
refused() {
  expected="wafer-map-forge: --plant \"$1\": $2 (see --help)"
  what="refusing $1"
  shift 2
  code=0
  "$@" --out refused 2> message || code=$?
  same "the exit code for $what" 2 "$code"
  same "the message for $what" "$expected" "$(cat message)"
  [ ! -e refused ]
}
