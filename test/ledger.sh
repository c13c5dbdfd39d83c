#!/bin/sh
# Checks that legible lots and long names cost --brief little time, in the built program, $PROGRAM.
set -eu
. "$(dirname "$0")/helpers.sh"

printf 'grade %s %s %s\n' white 92.53 84..134 ivory 81.27 66..116 cream 73.41 35..85 \
  grey 67.49 110..160 fawn 58.75 57..107 brown 48.37 120..170 beige 42.19 75..125 \
  black 35.03 190..240 > unknown_grades
{ echo 'paid 100883.49'; cat unknown_grades; seq -f 'grade lot%03.0f 40.00 10' 122; } > book

# Each quantity can be anything in its range.
awk '$1 == "grade" { print $2 "\t" $4 }' book > expected
timeout 30 "$PROGRAM" --brief --limit 1000000000000 book | cmp - expected

# Takes a number of legible lots, and how long a name is. Writes the eight grades with such names,
# and the lots, which have various prices and are legible in each way that they can be.
write_book() {
  awk -v lots="$1" -v size="$2" '
    { while (length($2) < size) $2 = $2 "_"; print }
    END {
      for (i = 1; i <= lots; i++) {
        print "grade lot" i, 20 + i % 97, i % 3 == 0 ? "7" : i % 3 == 1 ? "7..7" : "?"
        if (i % 3 == 2) print "seen lot" i, 7
        paid += 7 * (20 + i % 97)
      }
      printf "paid %d.49\n", paid + 52083
    }' unknown_grades > book
}

# Whether the list is partial or comes from a lookup, they only add about the time that it takes to
# read them. Each lot takes a step, so with that many more the figures are the same.
for limit in 3000000 1000000000000; do
  write_book 0 1
  plain=$(time_brief $limit book)
  grep '	' out > expected
  for sizes in '300 1' '20000 1' '0 2000' '2000 200'; do
    write_book $sizes
    echo 'weight ? ?' | cat book - > refused
    reading=$(time_brief $limit refused)
    taken=$(time_brief $((limit + ${sizes% *})) book)
    [ "$taken" -le $((2 * plain + 10 * reading + 200)) ] ||
      { echo "lots and name size $sizes, limit $limit: $taken ms, and not $plain"; exit 1; }
    grep '	' out | head -n 8 | tr -d _ | cmp - expected
  done
done
