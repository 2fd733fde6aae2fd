#!/bin/sh
# `auto --manifest` gives the known tables for some very large manifests, each in seconds.
set -eu
. "$(dirname "$0")/helpers.sh"

# Each run takes a second or two. One that looks at every crate or gap for each line takes minutes.
run() {
  timeout 20 "$PROGRAM" auto --manifest m.txt "$@" > out ||
    { echo "$shape: exit code $?, where 124 means that it was too slow"; exit 1; }
}

# Takes the floor needed and the score for first, best, worst and next.
expect_rows() {
  run
  rows=$(awk 'NR > 3 { printf "%s%s %s", (NR > 4 ? " " : ""), $2, $3 }' out)
  [ "$rows" = "$*" ] || { echo "$shape: expected '$*', but got:"; cat out; exit 1; }
}

# Names a shape, and writes the lines that an awk program prints for it.
manifest() {
  shape=$1
  awk "BEGIN { print \"floor 268435456\"; $2 }" > m.txt
}

manifest queue '
  for (i = 0; i < 200000; i++) print "in c" i, 100
  for (i = 0; i < 200000; i++) print "out c" i
  print "in z 1"'
expect_rows 20,000,000 1000 20,000,000 1000 20,000,000 1000 20,000,000 1000

manifest churn '
  for (i = 0; i < 100000; i++) print "in c" i, 1 + i % 200
  for (i = 0; i < 50000; i++) { print "out c" 7919 * i % 100000; print "in d" i, 1 + i % 199 }'
expect_rows 10,950,829 917 10,060,427 998 11,600,912 866 10,735,966 936

manifest comb '
  for (i = 0; i < 100000; i++) print "in c" i, 100
  for (i = 0; i < 100000; i += 2) print "out c" i
  for (i = 0; i < 50000; i++) print "in d" i, 101'
expect_rows 15,050,000 667 15,050,000 667 15,050,000 667 15,050,000 667

# This one is long but not crowded: 200,000 lines, with 2,000 crates of about 100 bytes at once.
write_turnover 268435456 200000 2000 50 101
timeout 30 "$PROGRAM" auto --manifest m.txt > out
expect_text 'Floor of 268,435,456 bytes, 100,999 crates'

# A separate, plain program worked out these rows.
expect_text 'first       225,716    901'
expect_text ' best       213,932    951'
expect_text 'worst       290,409    700'
expect_text ' next       235,872    862'

# One crate can fill the largest floor.
printf 'floor 268435456\nin all 268435456\n' > m.txt
timeout 30 "$PROGRAM" auto --manifest m.txt > out
expect_text 'next   268,435,456   1000'
