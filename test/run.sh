#!/bin/sh
# Tests the output and exit codes of the built program, $PROGRAM. It runs in an empty folder.
set -eu

# Runs a command, saves what it prints in the files out and err, and checks its exit code.
expect_exit() {
  expected_code=$1
  shift
  code=0
  "$@" > out 2> err || code=$?
  if [ "$code" != "$expected_code" ]; then
    echo "$*: expected exit code $expected_code, but got $code: $(cat err)"
    exit 1
  fi
}

expect_text() {
  grep -qF -- "$2" "$1" || { echo "expected '$2' in $1, but got: $(cat "$1")"; exit 1; }
}

examples=$(dirname "$0")/../examples
cp "$examples"/*.xml .

expect_exit 0 "$PROGRAM" capital.xml planets.xml
expect_text out 'Best:     "Bogotá" (2 points)'
expect_text out 'Best:     mercury then venus then earth (1 point)'

expect_exit 0 "$PROGRAM" france.xml
expect_text out 'Total:    2.5 points'

expect_exit 1 "$PROGRAM" noble_gases.xml
expect_text out 'noble_gases.xml:16: error: the declared maximum is out of reach'
expect_text out 'Best:     He, Ne (2 points)'

expect_exit 3 "$PROGRAM" essay.xml
expect_text out 'essay.xml:7: unchecked: <extendedTextInteraction>'

expect_exit 2 "$PROGRAM" missing.xml planets.xml
expect_text err 'no such file or folder'
expect_text out 'planets.xml: SOUND'

expect_exit 0 "$PROGRAM" --help
expect_text out usage
