#!/bin/sh
# Tests the output and exit codes of the built program, $PROGRAM. It runs in an empty folder.
set -eu

# Runs a command, saves what it prints in the files out and err, and checks its exit code.
expect_exit() {
  expected_code=$1
  shift
  code=0
  "$@" > out 2> err || code=$?
  if [ "$code" != "$expected_code" ]; then
    echo "$*: expected exit code $expected_code, but got $code: $(cat err)"
    exit 1
  fi
}

expect_text() {
  grep -qF -- "$2" "$1" || { echo "expected '$2' in $1, but got: $(cat "$1")"; exit 1; }
}

printf 'paid 9205.35\ngrade white 42.50 80..130\ngrade grey 37.50 40..140\ngrade brown 28.37 40..60\n' > may
expect_exit 0 "$PROGRAM" may
expect_text out 'Complete: the search finished, and 3 purchases fit.'
expect_text out 'brown       55  certain'

expect_exit 3 "$PROGRAM" may --limit 3
expect_text out 'PARTIAL LIST'
expect_exit 3 "$PROGRAM" may --limit 3 --brief
expect_text out 'PARTIAL LIST'

echo 'weight 246' >> may
expect_exit 1 "$PROGRAM" < may
expect_text out 'None'

if [ -e /dev/full ]; then
  expect_exit 101 sh -c '"$PROGRAM" may > /dev/full'
  expect_text err 'the output is incomplete: "standard output": the disk is full'
  expect_exit 101 sh -c '"$PROGRAM" may --brief > /dev/full'
  expect_text err 'the output is incomplete: "standard output": the disk is full'
fi

expect_exit 2 "$PROGRAM" missing
expect_text err 'no such file or folder'

expect_exit 0 "$PROGRAM" --help
expect_text out usage
expect_text out --brief
