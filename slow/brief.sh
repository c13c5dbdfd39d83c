#!/bin/sh
# Times --brief as test/generous.sh does, on a notebook with billions of purchases. Run it in an
# empty folder, with the built program's path in PROGRAM.
set -eu
. "$(dirname "$0")/../test/helpers.sh"

{ echo 'paid 259623'; echo 'weight 3346'; six_grades_up_to 1000; } > six
expect_brief_to_count_once six 1000000000000
