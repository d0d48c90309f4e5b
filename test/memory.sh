#!/bin/sh
# Runs the built program, $PROGRAM, on files that are under 100 MB, but take gigabytes to check.
set -eu

cp "$(dirname "$0")/../examples/planets.xml" .

# Prints $2, $1 times over.
repeated() { awk -v count="$1" -v text="$2" 'BEGIN { while (count--) printf "%s", text }'; }

# Writes $1, a copy of planets.xml with a command's output after the line that has $2.
planets_with() {
  file=$1 marker=$2
  shift 2
  { sed "/$marker/q" planets.xml; "$@"; sed "1,/$marker/d" planets.xml; } > "$file"
}

# The file has to be refused by name, and the one after it checked.
expect_refusal() {
  code=0
  timeout 60 "$PROGRAM" "$1" planets.xml > out 2> err || code=$?
  [ "$code" = 2 ] || { echo "$1: expected exit code 2, but got $code"; exit 1; }
  grep -q "^qticheck: .*$1.*memory" err || { cat err; exit 1; }
  [ "$(head -n 1 out)" = 'planets.xml: SOUND' ] || { echo "$1: hid the next report"; exit 1; }
  rm "$1"
}

# Each of these elements gets a finding that spells out 100 control characters.
strangers() {
  echo "<x:p xmlns:x='http://www.imsglobal.org/xsd/imsqti_v2p1' xmlns='$(repeated 100 '\177')'>"
  repeated 2500000 '<x/>'
  echo '</x:p>'
}
planets_with strangers.xml '<itemBody>' strangers
expect_refusal strangers.xml
