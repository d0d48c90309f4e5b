#!/bin/sh
# Runs the built program, $PROGRAM, on files that are under 100 MB, but take gigabytes to check.
set -eu

cp "$(dirname "$0")/../examples/planets.xml" .

# Prints $2, $1 times over.
repeated() { awk -v count="$1" -v text="$2" 'BEGIN { while (count--) printf "%s", text }'; }

# Writes $1, a copy of planets.xml with a command's output after the line that has $2.
planets_with() {
  file=$1 marker=$2
  shift 2
  { sed "/$marker/q" planets.xml; "$@"; sed "1,/$marker/d" planets.xml; } > "$file"
}

# The file has to be refused by name, and the one after it checked.
expect_refusal() {
  code=0
  timeout 60 "$PROGRAM" "$1" planets.xml > out 2> err || code=$?
  [ "$code" = 2 ] || { echo "$1: expected exit code 2, but got $code"; exit 1; }
  grep -q "^qticheck: .*$1.*memory" err || { cat err; exit 1; }
  [ "$(head -n 1 out)" = 'planets.xml: SOUND' ] || { echo "$1: hid the next report"; exit 1; }
  rm "$1"
}

# Each of these elements gets a finding that spells out 100 control characters.
strangers() {
  echo "<x:p xmlns:x='http://www.imsglobal.org/xsd/imsqti_v2p1' xmlns='$(repeated 100 '\177')'>"
  repeated 2500000 '<x/>'
  echo '</x:p>'
}
planets_with strangers.xml '<itemBody>' strangers
expect_refusal strangers.xml

# Whichever stage needs the memory, the outcome is the same. This one needs it for the XML's tree.
planets_with tree.xml '<orderInteraction' repeated 15000000 '<x/>.'
expect_refusal tree.xml

# This one needs it for the attributes' namespaces.
attributes() {
  echo "<p xmlns:x='$(repeated 1000 n)'"
  awk 'BEGIN { for (n = 0; n < 2000000; n++) print "x:a" n "=\"\"" }'
  echo '/>'
}
planets_with attributes.xml '<itemBody>' attributes
expect_refusal attributes.xml

# This one needs it to read a choice.
markup() { echo "<simpleChoice identifier='x'>$(repeated 4000000 '<b/>.')</simpleChoice>"; }
planets_with choice.xml '<prompt>' markup
expect_refusal choice.xml

# This one has few parts, and needs it to write the report.
controls() { echo "<value>$(repeated 900000 "$(repeated 100 '\177')")</value>"; }
planets_with report.xml '<correctResponse>' controls
expect_refusal report.xml

# The largest honest question, which embeds 99 MB of media, is still checked.
picture() { echo "<p><img alt='' src='data:,$(repeated 990000 "$(repeated 100 A)")'/></p>"; }
planets_with picture.xml '<itemBody>' picture
"$PROGRAM" picture.xml > out
