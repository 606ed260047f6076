#!/bin/sh
# Tests the output and exit codes of the built program, $PROGRAM. It runs in an empty folder.
set -eu

cp "$(dirname "$0")"/../demo/* .

# Runs the program on the demo, saves what it prints in out and err, and checks its exit code.
expect_exit() {
  expected_code=$1
  shift
  code=0
  "$PROGRAM" --milkings milkings.csv --samples samples.csv --collections collections.csv \
    --terms terms.json "$@" > out 2> err || code=$?
  if [ "$code" != "$expected_code" ]; then
    echo "$*: expected exit code $expected_code, but got $code: $(cat err)"
    exit 1
  fi
}

expect_text() {
  grep -qF -- "$2" "$1" || { echo "expected '$2' in $1, but got: $(cat "$1")"; exit 1; }
}

expect_exit 0 --at 2027-01-07T05:00:00+01:00
expect_text out 'Likely band: Reduced'

# A report that can't be written isn't a success. Every write to /dev/full finds the disk full.
ln -sf /dev/full out
expect_exit 3 --at 2027-01-07T05:00:00+01:00 --next-collection 2027-01-08T05:00:00+01:00
rm out
grep -q '^tankbands: the output is incomplete' err || { echo "wrong message: $(cat err)"; exit 1; }

# With no --at, the real clock sets the time, so a milking far in the future is left out.
echo 'Anna,9999-01-01T00:00:00Z,10,no' >> milkings.csv
expect_exit 0
expect_text out 'Left out:'

rm samples.csv
expect_exit 2
expect_text err 'samples.csv: no such file or folder'

expect_exit 0 --help
expect_text out usage
