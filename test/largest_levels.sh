#!/bin/sh
# `auto` plays the largest levels quickly, and prints what it always has.
set -eu
. "$(dirname "$0")/helpers.sh"

# First fit finishes a few hundred thousand crates in seconds, and gives the same result each time.
timeout 10 "$PROGRAM" auto harbor > out
expect_text 'All 393,215 crates left with their bytes intact.'
expect_text 'Floor needed: 2,490,368 bytes.'
expect_text 'Score: 947 of 1000'
timeout 10 "$PROGRAM" auto harbor | cmp - out

# The largest game that the options allow takes a few hundredths of a second, and about 210 MB.
timeout 120 "$PROGRAM" auto --stock 16777216 --rounds 24 > out
expect_text 'All 25,165,823 crates left with their bytes intact.'
expect_text 'Floor needed: 209,715,200 bytes.'

expect_sum '4010751957 1229' auto harbor
expect_sum '813588409 1640' auto --stock 16777216 --rounds 24
expect_sum '3519725464 834' auto --stock 16777216 --rounds 10
expect_sum '1988214351 317' auto --stock 16777214 --rounds 1
expect_sum '1233432934 427' auto --stock 9999992 --rounds 3
expect_sum '2811072178 1526' auto --stock 12582912 --rounds 22

# The number of cores makes no difference.
STET_CORES=1 "$PROGRAM" auto --stock 12582912 --rounds 22 | cmp - out
