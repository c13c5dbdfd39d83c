#!/bin/sh
# Runs large searches through the built program, $PROGRAM, and checks their output with awk.
set -eu
. "$(dirname "$0")/helpers.sh"

# Checks --brief against the foot of the full report in the file out. Takes the other arguments.
expect_brief() {
  brief_of_report < out > foot
  test -s foot
  timeout 60 "$PROGRAM" --brief "$@" | cmp - foot
}

# There are famously 73,682 ways to make two pounds from British coins.
echo 'paid 2' > coins
for price in 0.01 0.02 0.05 0.10 0.20 0.50 1 2; do echo "grade p$price $price ?" >> coins; done
"$PROGRAM" coins > out
grep -qx 'Complete: the search finished, and 73682 purchases fit.' out
awk 'NR == 1 { next } NF == 0 { exit }
  $1 + 2*$2 + 5*$3 + 10*$4 + 20*$5 + 50*$6 + 100*$7 + 200*$8 == 200 { print }' out > rows
test "$(sort -u rows | wc -l)" -eq 73682
expect_brief coins

# Millions of rows reach the default work limit. Each one fits, and the stated count is right.
printf 'paid 1000000\ngrade a 1 ?\ngrade b 2 ?\ngrade c 3 ?\ngrade d 5 ?\n' > flood
{ "$PROGRAM" flood || echo "exit code $?"; } | awk '
  NR == 1 { next }
  NF == 0 { is_past_rows = 1 }
  is_past_rows { print; next }
  $1 + 2*$2 + 3*$3 + 5*$4 == 1000000 { fitting++; next }
  { wrong++ }
  END { print "fitting", fitting, "wrong", wrong + 0 }' > out
grep -q '^PARTIAL LIST' out
grep -qx 'exit code 3' out
grep -qx "fitting $(awk '/^It had found/ { print $4 }' out | tr -d ,) wrong 0" out
expect_brief flood

# The search is as deep as the notebook is long.
awk 'BEGIN {
  for (i = 1; i <= 50000; i++) print "grade g" i, i, "0..1"
  print "paid 1250025000\nweight 50000"
}' > long
"$PROGRAM" long > out
grep -q '^Unique' out
test "$(grep -c ' 1  certain$' out)" -eq 50000
expect_brief long

# It has the same answer with a comment on every line, and no line feed at all.
awk '{ printf "%s # checked\r", $0 }' long | "$PROGRAM" | cmp - out

# The bounds leave this search a few seconds of steps, and a generous limit mustn't add minutes.
cat > bales <<'END'
paid 754393.21
weight 783646.0
grade g0 22.00 120..140 25.0
grade g1 100.00 298..4298 76.0
grade g2 20.43 203..2076 47.3
grade g3 28.48 80..90 25.0
grade g4 31.00 201..1233 50.0
grade g5 23.00 105..163 50.0
grade g6 51.00 280..295 4.6
grade g7 20.00 190..200 75.7
grade g8 18.75 156..4156 48.8
grade g9 89.00 293..1853 71.7
END
timeout 60 "$PROGRAM" --limit 1000000000000 bales > out
grep -qx 'Complete: the search finished, and 4958 purchases fit.' out
expect_brief --limit 1000000000000 bales

# This search finds one purchase at once, of the dearest lots, and then goes on for hours. The row
# reaches a file while it's still running, so stopping it loses nothing.
awk 'BEGIN {
  for (i = 1; i <= 45; i++) {
    price = 1000000000000 + (i * i * i * 7919 % 999983) * 1000003 + i * i * 104729 % 999979
    printf "grade g%d %.0f 0..1\n", i, price
  }
}' | sort -k3n | awk '{ print } NR > 22 { paid += $3 } END { printf "paid %.0f\n", paid }' > lots
: > out
timeout 60 "$PROGRAM" --limit 100000000000 lots > out &
for _ in $(seq 200); do [ -s out ] && break; sleep 0.1; done
kill $!
wait $! 2> /dev/null || true
test "$(sed -n 2p out | tr -d ' ')" = 000000000000000000000011111111111111111111111

# A search that would take hours stops soon after its output is lost.
expect_lost_output_to_stop --limit 1000000000000 flood

# Eight grades with a lost digit each finish within the default limit, even with no total weight.
echo 'paid 82248.88' > smudged
printf 'grade %s %s ?\nseen %s %s\n' a 42.53 a '1?4' b 58.19 b '?72' c 47.81 c '9?' d 39.07 d '2?5' \
  e 71.42 e '34?' f 37.56 f '?63' g 28.37 g '?7' h 83.64 h '1?1' >> smudged
"$PROGRAM" smudged > out
grep -qx 'Complete: the search finished, and 5 purchases fit.' out
grep -qx '134  272  96  215  348  163  57  181' out

# The prices only offer even quantities, and the reading allows 45 * 10^16 odd ones.
printf 'paid 2000000000000000000\ngrade a 1 ?\ngrade b 2 ?\nseen a ?????????????????[13579]\n' > odd
timeout 60 "$PROGRAM" odd > out && exit 1
grep -q '^PARTIAL LIST' out

# A notebook may have very many seen lines, and a line very many readings.
awk '$1 == "grade" { print "seen", $2, "[01] or ??????????????????"; $4 = "?" } { print }' long > seen
timeout 60 "$PROGRAM" seen > out
test "$(grep -c ' 1  certain$' out)" -eq 50000
printf 'paid 999999\ngrade a 1 ?\nseen a 0' > many
seq -f ' or %.0f?' 99999 | tr -d '\n' >> many
timeout 60 "$PROGRAM" many | grep -qx 'a  999999  certain'
