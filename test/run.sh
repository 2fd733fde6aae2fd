#!/bin/sh
# Runs the built program, $PROGRAM, at the size that the spec asks for.
set -eu

expect_text() {
  grep -qF -- "$1" out || { echo "expected '$1', but got:"; cat out; exit 1; }
}

# First fit finishes a few hundred thousand crates in seconds, and gives the same result each time.
timeout 10 "$PROGRAM" auto harbor > out
expect_text 'All 393,215 crates left with their bytes intact.'
expect_text 'Floor needed: 2,490,368 bytes.'
expect_text 'Score: 947 of 1000'
timeout 10 "$PROGRAM" auto harbor | cmp - out

# The largest game that the options allow takes a few hundredths of a second, and about 210 MB.
timeout 120 "$PROGRAM" auto --stock 16777216 --rounds 24 > out
expect_text 'All 25,165,823 crates left with their bytes intact.'
expect_text 'Floor needed: 209,715,200 bytes.'

# A hand-played game's moves can come from a pipe.
printf '0 1 2 3 4 5 6 7\n8 10\n12\n' | "$PROGRAM" play shed > out
expect_text 'Score: 812 of 1000'

# These are the checksums of all that's printed, which is what the plain, untuned program printed for
# the same games, apart from the width of a column.
expect_sum() {
  expected=$1
  shift
  timeout 120 "$PROGRAM" "$@" > out
  [ "$(cksum < out)" = "$expected" ] || { echo "'$*' has changed:"; cat out; exit 1; }
}

expect_sum '4010751957 1229' auto harbor
expect_sum '813588409 1640' auto --stock 16777216 --rounds 24
expect_sum '3519725464 834' auto --stock 16777216 --rounds 10
expect_sum '1988214351 317' auto --stock 16777214 --rounds 1
expect_sum '1233432934 427' auto --stock 9999992 --rounds 3
expect_sum '2811072178 1526' auto --stock 12582912 --rounds 22

# The number of cores makes no difference.
STET_CORES=1 "$PROGRAM" auto --stock 12582912 --rounds 22 | cmp - out

# `peek` shows the cargo of the most crates, and of the longest, that a player can see.
printf 'fit 255\npeek\n' | expect_sum '4265167870 4811' play --stock 256 --rounds 1
printf 'fit all\npeek\nfit all\npeek\nfit all\npeek\nfit all\npeek\n' |
  expect_sum '3832412646 7000' play hangar

# All of the largest floor that's played by hand can be painted, and then filled with crates.
printf 'paint 0 255 dd\nfit all\n' | "$PROGRAM" play --stock 256 --rounds 1 > out
expect_text ' 240 | dd  dd  dd  dd  dd  dd  dd  dd  dd  dd  dd  dd  dd  dd  dd  dd |'
expect_text 'Score: 1000 of 1000'

# Output that can't be written is reported, with exit code 1.
for arguments in 'auto' 'play' '--help' 'play --help'; do
  code=0
  "$PROGRAM" $arguments < /dev/null > /dev/full 2> out || code=$?
  [ "$code" = 1 ] || { echo "'$arguments' exited with $code on a full disk"; exit 1; }
  expect_text 'the disk is full'
done
