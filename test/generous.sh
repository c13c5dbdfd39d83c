#!/bin/sh
# Checks that a generous work limit costs the built program, $PROGRAM, no time.
set -eu
. "$(dirname "$0")/helpers.sh"

# Takes a notebook, a number of lines and a limit. The same lines have to come, and soon.
expect_first_lines() {
  "$PROGRAM" "$1" | head -n "$2" > expected
  timeout 5 "$PROGRAM" --limit "$3" "$1" > pipe &
  head -n "$2" pipe > actual
  kill $! 2> /dev/null || true
  wait $! 2> /dev/null || true
  cmp -s actual expected ||
    { echo "under --limit $3, the first $2 lines are late or wrong:"; cat "$1"; exit 1; }
}

mkfifo pipe

loose_notebook > loose
expect_first_lines loose 2 1000000000000
expect_first_lines loose 100000 1000000000000

# So it is for any loose notebook whose first row comes within 10,000 steps. These have 5 to 9
# grades with ranges up to 1,000 wide, and half have a weight.
for seed in $(seq 60); do
  awk -v state="$seed" '
    function below(n) { state = state * 48271 % 2147483647; return int(state / 7) % n }
    BEGIN {
      below(1); below(1)
      grades = 5 + below(5); width = 50 * (1 + below(20)); unit = below(2) ? 1 : 50
      for (i = 1; i <= grades; i++) {
        price = int((2000 + below(10000)) / unit) * unit; quantity = below(width + 1)
        print "grade g" i, price, "0.." width
        paid += price * quantity; weight += quantity
      }
      print "paid", paid
      if (below(2)) print "weight", weight
    }' > drawn
  "$PROGRAM" --limit 10000 drawn > out || true
  head -n 1 out | grep -q g1 || continue
  for zeros in 8 10 12 14 16 18; do expect_first_lines drawn 2 "$(printf "1%0${zeros}d" 0)"; done
done

# slow/brief.sh makes this check on a larger notebook.
{ echo 'paid 103849'; echo 'weight 1338'; six_grades_up_to 400; } > six
expect_brief_to_count_once six 10000000000
