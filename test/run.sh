#!/bin/sh
# Tests the output and exit codes of the built program, $PROGRAM. It runs in an empty folder.
set -eu

# Runs a command, saves what it prints in the files out and err, and checks its exit code.
expect_exit() {
  expected_code=$1
  shift
  code=0
  "$@" > out 2> err || code=$?
  if [ "$code" != "$expected_code" ]; then
    echo "$*: expected exit code $expected_code, but got $code: $(cat err)"
    exit 1
  fi
}

expect_text() {
  grep -qF -- "$2" "$1" || { echo "expected '$2' in $1, but got: $(cat "$1")"; exit 1; }
}

examples=$(dirname "$0")/../examples
cp "$examples/reykjavik.csv" "$examples/crops.json" .

expect_exit 0 "$PROGRAM" reykjavik.csv crops.json
expect_text out 'Tomato: suitable'
expect_text out 'Spinach: marginal'
expect_text out 'Soybean: unsuitable'
expect_text out 'sow  2026-09-03 to 2026-10-15  harvest 2026-10-14 to 2026-12-30, with 14.8 to 673.5 lamp hours'
expect_text out 'not  2026-06-25 to 2026-08-27  leafing: days too long'
expect_text out 'not  2026-10-22 to 2026-12-03  leafing: too little warmth'

expect_exit 0 "$PROGRAM" reykjavik.csv crops.json --crop spinach --sow 2026-10-01
expect_text out '; lengthen days to 14 h, and add 1.25 h a day in daylight, with 398.25 lamp hours'

# The reports on the sample of several years.
cp "$examples/five-years.csv" .
expect_exit 0 "$PROGRAM" five-years.csv crops.json --crop spinach --calendar
expect_text out 'Spinach: marginal'
expect_text out 'sow   Aug 31 to Oct 16  5 of 5 years, harvest on day 34 to 87, with 0 to 748.1 lamp hours'
expect_text out 'risk  Oct 17            4 of 5 years, harvest on day 74 to 87, with 641.8 to 743.45 lamp hours; leafing: too little warmth'
expect_text out 'not   Jan 29 to Feb 6   leafing: days too long'

expect_exit 0 "$PROGRAM" five-years.csv crops.json --crop spinach --on 10-08
expect_text out 'Spinach on Oct 8: passes in 5 of 5 years'
expect_text out '(1.83 of 8 mol/m² a day); lengthen days to 14 h, and add 1.5 h a day in daylight, with 441.2 lamp hours'
expect_text out 'Timer for leafing: lengthen days to 14 h, and add 1.75 h a day in daylight, with 453.95 to 659.9 lamp hours'

expect_exit 0 "$PROGRAM" five-years.csv crops.json --crop spinach --on 10-08 --spare 0.5
expect_text out 'Timer for leafing: lengthen days to 14 h, and add 2.25 h a day in daylight, with 479.45 to 693.9 lamp hours'

expect_exit 2 "$PROGRAM" missing crops.json
expect_text err 'no such file or folder'

if [ -w /dev/full ]; then
  expect_exit 3 sh -c '"$PROGRAM" reykjavik.csv crops.json > /dev/full'
  expect_text err 'output was lost'
fi

expect_exit 0 "$PROGRAM" --help
expect_text out usage
