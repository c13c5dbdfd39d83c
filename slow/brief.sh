#!/bin/sh
# Runs test/generous.sh with a larger notebook for --brief, which has billions of purchases.
exec "$(dirname "$0")/../test/generous.sh" 1000 259623 3346 1000000000000
