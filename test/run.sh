#!/bin/sh
# Tests the output and exit codes of the built program, $PROGRAM. It runs in an empty folder.
set -eu

# Runs a command, saves what it prints in the files out and err, and checks its exit code.
expect_exit() {
  expected_code=$1
  shift
  code=0
  "$@" > out 2> err || code=$?
  if [ "$code" != "$expected_code" ]; then
    echo "$*: expected exit code $expected_code, but got $code: $(cat err)"
    exit 1
  fi
}

expect_text() {
  grep -qF -- "$2" "$1" || { echo "expected '$2' in $1, but got: $(cat "$1")"; exit 1; }
}

printf 'ncols 2\nnrows 1\nxllcorner 0\nyllcorner 0\ncellsize 10\n5 -9999\n' > gap.asc
expect_exit 1 "$PROGRAM" gap.asc --speed 10 --from 270
expect_text err 'row 1, column 2 is missing'

expect_exit 0 "$PROGRAM" --help
expect_text out usage

# A report that couldn't be written mustn't look like a finished one.
if [ -w /dev/full ]; then
  printf 'ncols 2\nnrows 1\nxllcorner 0\nyllcorner 0\ncellsize 10\n5 5\n' > level.asc
  expect_exit 3 sh -c '"$PROGRAM" level.asc --speed 10 --from 270 > /dev/full'
  expect_text err 'the report is incomplete'
fi
