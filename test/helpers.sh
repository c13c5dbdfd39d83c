# Shared by the scripts in test/ and slow/, which source it. It has no #! line, so it isn't run as
# a test. The built program is $PROGRAM, and the helpers leave their files in the current folder.

# Prints a notebook of eight wide ranges, whose rows come at once and would go on for hours.
loose_notebook() {
  echo 'paid 16229.00'
  printf 'grade %s %s 0..100\n' white 79.50 ivory 33 cream 82 beige 117 fawn 21.50 grey 37 \
    brown 85 black 36
}

# Takes an upper end, and prints six grade lines whose ranges go from 0 up to it.
six_grades_up_to() {
  for price in 98 116 43 107 52 45; do echo "grade at$price $price 0..$1"; done
}

# Reads a full report, and prints what --brief has to: the lines of a partial list's verdict, and
# the names and figures from the foot.
brief_of_report() {
  awk '/^(PARTIAL LIST|It had found)/; / (certain|varies|the same)/ { print $1 "\t" $2 }'
}

# Runs the program with these arguments for up to a minute, and saves its standard error in the
# file err and its exit code in the file code. So it can stand at the head of a pipeline.
run_saving_code() {
  timeout 60 "$PROGRAM" "$@" 2> err && echo 0 > code || echo $? > code
}

# Takes the arguments of a long run. It has to end soon if its reader stops or the disk is full.
expect_lost_output_to_stop() {
  run_saving_code "$@" | head -n 1 > out
  test "$(cat code)" = 141 -a ! -s err
  [ -e /dev/full ] || return 0
  run_saving_code "$@" > /dev/full
  test "$(cat code)" = 101
  test "$(cat err)" = 'quantities: the output is incomplete: "standard output": the disk is full'
}

# Takes a limit and a notebook, and prints the milliseconds that --brief runs for, on all cores
# together. Its output goes to the file out.
time_brief() {
  (run_saving_code --brief --limit "$1" "$2" > out; times) |
    awk -F '[ms]' 'NR == 2 { print int(60000 * $1 + 1000 * $2) }'
}

# Takes a notebook, and a limit that's only enough for it if there aren't too many purchases.
# Counting those mustn't make --brief slower than under a limit that's surely enough.
expect_brief_to_count_once() {
  larger=$(time_brief "${2}000" "$1")
  mv out expected
  smaller=$(time_brief "$2" "$1")
  test "$(wc -l < out)" -eq "$(grep -c '^grade' "$1")"
  cmp out expected
  [ "$smaller" -le $((2 * larger + 200)) ] ||
    { echo "--brief took $smaller ms, not $larger"; exit 1; }
}
