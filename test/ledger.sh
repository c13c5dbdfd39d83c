#!/bin/sh
# Checks that legible lots and long names cost --brief little time, in the built program, $PROGRAM.
set -eu

printf 'grade %s %s %s\n' white 92.53 84..134 ivory 81.27 66..116 cream 73.41 35..85 \
  grey 67.49 110..160 fawn 58.75 57..107 brown 48.37 120..170 beige 42.19 75..125 \
  black 35.03 190..240 > eight
{ echo 'paid 100883.49'; cat eight; seq -f 'grade lot%03.0f 40.00 10' 122; } > book

# Each quantity can be anything in its range.
awk '$1 == "grade" { print $2 "\t" $4 }' book > expected
timeout 30 "$PROGRAM" --brief --limit 1000000000000 book | cmp - expected
