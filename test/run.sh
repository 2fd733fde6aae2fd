#!/bin/sh
# Runs the built program, $PROGRAM, at the size that the spec asks for.
set -eu

expect_text() {
  grep -qF -- "$1" out || { echo "expected '$1', but got:"; cat out; exit 1; }
}

# First fit finishes a few hundred thousand crates in seconds, and gives the same result each time.
timeout 10 "$PROGRAM" auto harbor > out
expect_text 'All 393,215 crates left with their bytes intact.'
expect_text 'Floor needed: 2,490,368 bytes.'
expect_text 'Score: 947 of 1000'
timeout 10 "$PROGRAM" auto harbor | cmp - out

# The largest game that the options allow takes a few seconds, and about 800 MB.
timeout 120 "$PROGRAM" auto --stock 16777216 --rounds 24 > out
expect_text 'All 25,165,823 crates left with their bytes intact.'
expect_text 'Floor needed: 209,715,200 bytes.'

# A hand-played game's moves can come from a pipe.
printf '0 1 2 3 4 5 6 7\n8 10\n12\n' | "$PROGRAM" play shed > out
expect_text 'Score: 812 of 1000'
