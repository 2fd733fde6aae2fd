#!/bin/sh
# Runs the built program, $PROGRAM, on manifests of the size that it's meant for.
set -eu

expect_text() {
  grep -qF -- "$1" out || { echo "expected '$1', but got:"; cat out; exit 1; }
}

# Writes `lines` lines that keep `crates` crates on the floor. Once it's full, each crate is a round
# by itself, which is the slowest kind of manifest.
churn() {
  awk -v floor="$1" -v lines="$2" -v crates="$3" -v smallest="$4" -v sizes="$5" '
    function below(n) { seed = seed * 16807 % 2147483647; return seed % n }
    BEGIN {
      seed = 1
      print "floor", floor
      for (line = 1; line < lines; line++) {
        if (line <= crates) name = line - 1
        else if ((line - crates) % 2 == 1) { name = below(crates); print "out c" name; continue }
        print "in c" name, smallest + below(sizes)
      }
    }' > m.txt
}

# Comparing 200,000 lines, with 2,000 crates of about 100 bytes at once, takes only seconds.
churn 268435456 200000 2000 50 101
timeout 30 "$PROGRAM" auto --manifest m.txt > out
expect_text 'Floor of 268,435,456 bytes, 100,999 crates'

# A separate, plain program worked out these rows.
expect_text 'first       225,716    901'
expect_text ' best       213,932    951'
expect_text 'worst       290,409    700'
expect_text ' next       235,872    862'

# One crate can fill the largest floor.
printf 'floor 268435456\nin all 268435456\n' > m.txt
timeout 30 "$PROGRAM" auto --manifest m.txt > out
expect_text 'next   268,435,456   1000'

# An allocator's moves can be piped into a game by hand, and earn the score in its row.
churn 256 20000 20 1 8
for name in first best worst next; do
  "$PROGRAM" auto --manifest m.txt --moves $name | timeout 60 "$PROGRAM" play --manifest m.txt > game
  tail -n 8 game > out
  expect_text "Score: $(awk -v name=$name '$1 == name { print $NF }' out) of 1000"
done
