#!/bin/sh
# Interrupts the built program, $PROGRAM, and checks what it leaves in a file.
set -eu

# Takes a signal, its exit code, the seconds to wait before it, and then the arguments.
interrupt() {
  signal=$1 expected=$2 delay=$3 code=0
  shift 3
  timeout --preserve-status -k 5 -s "$signal" "$delay" "$PROGRAM" "$@" > out || code=$?
  [ "$code" = "$expected" ] || { echo "$signal, $*: the exit code was $code"; exit 1; }
}

# All rows are as long as the heading, so the file has to be a whole number of those.
expect_whole_rows() {
  [ -s out ] || return 0
  [ $(($(wc -c < out) % $(head -n 1 out | wc -c))) = 0 ] && tail -n 1 out | grep -q '^[ 0-9a-z]*$' ||
    { echo "$1: the file ends with '$(tail -c 60 out)'"; exit 1; }
}

echo 'paid 16229.00' > eight
set -- 79.50 33 82 117 21.50 37 85 36
for name in white ivory cream beige fawn grey brown black; do
  echo "grade $name $1 0..100" >> eight
  shift
done

for _ in $(seq 10); do
  interrupt INT 130 0.05 --limit 10000000000000 eight
  expect_whole_rows eight
done
