#!/bin/sh
# Interrupts the built program, $PROGRAM, and checks what it leaves in a file.
set -eu
. "$(dirname "$0")/helpers.sh"

# Takes a signal, its exit code, the seconds to wait before it, and then the arguments.
interrupt() {
  signal=$1 expected=$2 delay=$3 code=0
  shift 3
  timeout --preserve-status -k 5 -s "$signal" "$delay" "$PROGRAM" "$@" > out || code=$?
  [ "$code" = "$expected" ] || { echo "$signal, $*: the exit code was $code"; exit 1; }
}

# All rows are as long as the heading, so the file has to be a whole number of those.
expect_whole_rows() {
  [ -s out ] || return 0
  [ $(($(wc -c < out) % $(head -n 1 out | wc -c))) = 0 ] && tail -n 1 out | grep -q '^[ 0-9a-z]*$' ||
    { echo "$1: the file ends with '$(tail -c 60 out)'"; exit 1; }
}

loose_notebook > loose
for _ in $(seq 10); do
  interrupt INT 130 0.05 --limit 10000000000000 loose
  expect_whole_rows loose
done

# So it is whenever a signal comes, and whichever way the rows are made: by the search alone, by the
# search while purchases are counted, by a lookup, or by the search with rows longer than any buffer.
awk '{ print } END { for (i = 1; i <= 9000; i++) print "grade legible" i, 0, 1 }' loose > wide
for delay in 0.001 0.003 0.01 0.03 0.06 0.1; do
  for stop in 'INT 130' 'TERM 143'; do
    for list in '100000000 loose' '1000000000000 loose' '100000000000000 loose' '100000000 wide'; do
      interrupt $stop $delay --limit $list
      expect_whole_rows "$list, $stop after $delay s"
    done

    (export STET_CORES=1; interrupt $stop $delay --limit 100000000000000 loose)
    expect_whole_rows "one core, $stop after $delay s"
    interrupt $stop $delay --brief --limit 100000000000000 loose
    test ! -s out
  done
done

# A reader that has stalled doesn't keep the program from ending, or timeout would kill it.
mkfifo pipe
for limit in 100000000 100000000000000; do
  for stop in 'INT 130' 'TERM 143'; do
    set -- $stop
    sleep 10 < pipe &
    code=0
    timeout --preserve-status -k 2 -s "$1" 0.3 "$PROGRAM" --limit $limit loose > pipe 2> err || code=$?
    kill $!
    wait $! 2> /dev/null || true
    [ "$code" = "$2" ] || { echo "stalled, $stop: the exit code was $code"; exit 1; }
  done
done
