#!/bin/sh
# Runs a loose notebook of each kind that bench/load.py times through the built program, $PROGRAM.
# The checksums are of what the step-by-step search writes, so they also pin the order of the rows.
set -eu
. "$(dirname "$0")/helpers.sh"

# Takes the work limit and the checksum, and then the totals and each grade's price and range.
expect_checksum() {
  limit=$1 expected=$2
  printf '%s\n' "$3" | tr , '\n' > notebook
  shift 3
  grade=0
  for figures in "$@"; do
    grade=$((grade + 1))
    echo "grade g$grade $figures" >> notebook
  done

  actual=$("$PROGRAM" --limit "$limit" notebook | cksum)
  [ "$actual" = "$expected" ] || { echo "$grade grades: expected $expected, got $actual"; exit 1; }

  # --brief has the same figures as that report's foot, on one core or several.
  "$PROGRAM" --limit "$limit" notebook | brief_of_report > foot
  "$PROGRAM" --brief --limit "$limit" notebook | cmp - foot
  STET_CORES=1 "$PROGRAM" --brief --limit "$limit" notebook | cmp - foot
}

expect_checksum 1000000000 '3507589177 17970587' 'paid 142074.03' \
  '42.01 243..293' '30.33 123..173' '101.17 361..411' '97.37 309..359' '54.39 17..67' \
  '24.64 172..222' '119.52 341..391'

expect_checksum 1000000000 '2421023195 17956063' 'paid 105855.51,weight 1594' \
  '20.93 146..196' '103.96 33..83' '111.97 78..128' '29.19 223..273' '113.38 271..321' \
  '102.69 180..230' '78.45 190..240' '20.25 241..291'

expect_checksum 1000000000 '3775882872 6142803' 'paid 159331.96' \
  '63.91 383..393' '118.33 255..265' '80.31 168..178' '38.66 146..156' '118.95 392..402' \
  '42.17 288..298' '37.08 164..174' '86.61 31..41' '44.13 59..69' '38.79 305..315'

expect_checksum 1000000000 '2037101642 7313252' 'paid 188721.80,weight 2630' \
  '37.51 355..365' '118.61 148..158' '53.87 64..74' '25.20 394..404' '110.59 379..389' \
  '49.18 147..157' '108.06 80..90' '60.51 128..138' '93.18 212..222' '60.99 270..280' \
  '108.15 232..242' '84.83 171..181'

# This list is partial.
expect_checksum 1000000 '1045545008 372886' 'paid 188721.80,weight 2630' \
  '37.51 355..365' '118.61 148..158' '53.87 64..74' '25.20 394..404' '110.59 379..389' \
  '49.18 147..157' '108.06 80..90' '60.51 128..138' '93.18 212..222' '60.99 270..280' \
  '108.15 232..242' '84.83 171..181'

# While several cores take turns to write, a slow reader loses nothing, and one that stops or a full
# disk ends the program as it would with one core.
printf 'paid 9000\ngrade a 1 ..300\ngrade b 2 ..300\ngrade c 3 ..300\ngrade d 30 ..300\n' > flood
whole=$(STET_CORES=1 "$PROGRAM" --limit 1000000000 flood | cksum)
test "$("$PROGRAM" --limit 1000000000 flood | { sleep 1; cksum; })" = "$whole"
expect_lost_output_to_stop --limit 1000000000 flood

# So they do where each core has hundreds of millions of rows to make before its turn would end.
printf 'paid 2000\ngrade a 1 ..3\n' > flood
for name in b c d e; do echo "grade $name 1 ..1000" >> flood; done
expect_lost_output_to_stop --limit 1000000000000000 flood
