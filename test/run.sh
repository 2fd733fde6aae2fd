#!/bin/sh
# Runs the built program, $PROGRAM, at the size that the spec asks for.
set -eu

expect_text() {
  grep -qF -- "$1" out || { echo "expected '$1', but got:"; cat out; exit 1; }
}

# First fit finishes a few hundred thousand crates in seconds, and gives the same result each time.
timeout 10 "$PROGRAM" auto harbor > out
expect_text 'All 393,215 crates left with their bytes intact.'
expect_text 'Floor needed: 2,490,368 bytes.'
expect_text 'Score: 947 of 1000'
timeout 10 "$PROGRAM" auto harbor | cmp - out
