#!/bin/sh
# Tests the output and exit codes of the built program, $PROGRAM. It runs in an empty folder.
set -eu

# Runs a command, saves what it prints in the files out and err, and checks its exit code.
expect_exit() {
  expected_code=$1
  shift
  code=0
  "$@" > out 2> err || code=$?
  if [ "$code" != "$expected_code" ]; then
    echo "$*: expected exit code $expected_code, but got $code: $(cat err)"
    exit 1
  fi
}

expect_text() {
  grep -qF -- "$2" "$1" || { echo "expected '$2' in $1, but got: $(cat "$1")"; exit 1; }
}

printf 'capacity 2\nstop Depot | off 0 | waiting 1 3\n' > route
expect_exit 0 "$PROGRAM" route
expect_text out 'The risk is highest at stop 1, Depot: 50.00%.'
expect_text out 'The relief bus should join at stop 1, Depot.'

echo 'stop Bridge | off 120% | waiting 1' >> route
expect_exit 1 "$PROGRAM" - < route
expect_text err 'line 3: "120%"'

expect_exit 2 "$PROGRAM" missing
expect_text err 'no such file or folder'

expect_exit 0 "$PROGRAM" --help
expect_text out usage
expect_text out 'each past night as its own kind'
expect_text out 'understate the number stranded'
expect_text out 'as a table for a spreadsheet'
expect_text out 'wrong length is still pooled'
expect_text out '"night Quiet 4" is still a name'
expect_text out 'differs from "e" with an accent'

printf 'capacity 2\nnight Quiet\nnight Fête\nstop Depot | off 0 | waiting 1;3\n' > route
expect_exit 0 "$PROGRAM" --night Fête route
expect_text out 'Night: Fête'
expect_exit 2 "$PROGRAM" --night Monday route
expect_text err Monday
[ ! -s out ]

expect_exit 2 "$PROGRAM" --exact
expect_text err ROUTE

# A route that's too large for memory gets no part of a report.
printf 'capacity 72057594037927936\nstop Depot | off 0 | waiting 72057594037927936\n' > route
expect_exit 102 "$PROGRAM" route
expect_text err 'ran out of memory'
[ ! -s out ]

# A report that can't be written isn't a success.
if [ -w /dev/full ]; then
  printf 'capacity 2\nstop Depot | off 0 | waiting 1 3\n' > route
  expect_exit 3 sh -c '"$PROGRAM" route > /dev/full'
  expect_text err 'the output is incomplete'
fi
