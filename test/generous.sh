#!/bin/sh
# Checks that a generous work limit costs the built program, $PROGRAM, no time.
set -eu

# Takes a notebook, a number of lines and a limit. The same lines have to come, and soon.
expect_first_lines() {
  "$PROGRAM" "$1" | head -n "$2" > expected
  timeout 5 "$PROGRAM" --limit "$3" "$1" > pipe &
  head -n "$2" pipe > actual
  kill $! 2> /dev/null || true
  wait $! 2> /dev/null || true
  cmp -s actual expected ||
    { echo "under --limit $3, the first $2 lines are late or wrong:"; cat "$1"; exit 1; }
}

mkfifo pipe

echo 'paid 16229.00' > eight
for price in 79.50 33 82 117 21.50 37 85 36; do echo "grade at$price $price 0..100" >> eight; done
expect_first_lines eight 2 1000000000000
expect_first_lines eight 100000 1000000000000

# So it is for any loose notebook whose first row comes within 10,000 steps. These have 5 to 9
# grades with ranges up to 1,000 wide, and half have a weight.
for seed in $(seq 60); do
  awk -v state="$seed" '
    function below(n) { state = state * 48271 % 2147483647; return int(state / 7) % n }
    BEGIN {
      below(1); below(1)
      grades = 5 + below(5); width = 50 * (1 + below(20)); unit = below(2) ? 1 : 50
      for (i = 1; i <= grades; i++) {
        price = int((2000 + below(10000)) / unit) * unit; quantity = below(width + 1)
        print "grade g" i, price, "0.." width
        paid += price * quantity; weight += quantity
      }
      print "paid", paid
      if (below(2)) print "weight", weight
    }' > drawn
  "$PROGRAM" --limit 10000 drawn > out || true
  head -n 1 out | grep -q g1 || continue
  for zeros in 8 10 12 14 16 18; do expect_first_lines drawn 2 "$(printf "1%0${zeros}d" 0)"; done
done

# Takes a limit, and prints the milliseconds that --brief runs for, on all cores together.
time_under() {
  ("$PROGRAM" --brief --limit "$1" six > "$1"; times) |
    awk -F '[ms]' 'NR == 2 { print int(60000 * $1 + 1000 * $2) }'
}

# The limit is only enough if there aren't too many purchases. slow/brief.sh gives other figures.
high=${1:-400} paid=${2:-103849} weight=${3:-1338} limit=${4:-10000000000}
printf 'paid %s\nweight %s\n' "$paid" "$weight" > six
for price in 98 116 43 107 52 45; do echo "grade at$price $price 0..$high" >> six; done
larger=$(time_under "${limit}000")
smaller=$(time_under "$limit")
test "$(wc -l < "$limit")" -eq 6
cmp "$limit" "${limit}000"
[ "$smaller" -le $((2 * larger + 200)) ] || { echo "--brief took $smaller ms, not $larger"; exit 1; }
