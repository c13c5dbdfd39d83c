#!/bin/sh
# Checks that a generous work limit costs the built program, $PROGRAM, no time.
set -eu

# Takes a notebook, a number of lines and a limit. The same lines have to come, and soon.
expect_first_lines() {
  "$PROGRAM" "$1" | head -n "$2" > expected
  timeout 10 "$PROGRAM" --limit "$3" "$1" | head -n "$2" | cmp -s - expected ||
    { echo "under --limit $3, the first $2 lines are late or wrong:"; cat "$1"; exit 1; }
}

echo 'paid 16229.00' > eight
for price in 79.50 33 82 117 21.50 37 85 36; do echo "grade at$price $price 0..100" >> eight; done
expect_first_lines eight 2 1000000000000
expect_first_lines eight 100000 1000000000000

# Takes a limit, and prints the seconds that --brief runs for, on all cores together.
seconds_under() {
  ("$PROGRAM" --brief --limit "$1" six > "$1"; times) |
    awk -F '[ms]' 'NR == 2 { print int(60 * $1 + $2) }'
}

# The smaller limit is only enough if there aren't too many purchases.
printf 'paid 259623\nweight 3346\n' > six
for price in 98 116 43 107 52 45; do echo "grade at$price $price 0..1000" >> six; done
smaller=$(seconds_under 1000000000000)
larger=$(seconds_under 1000000000000000)
test "$(wc -l < 1000000000000)" -eq 6
cmp 1000000000000 1000000000000000
[ "$smaller" -le $((2 * larger + 1)) ] || { echo "--brief took $smaller s, and not $larger"; exit 1; }
