#!/bin/sh
# Runs the built program, $PROGRAM, on manifests with very many crates on the floor at once.
set -eu

# Each run takes a second or two. One that looks at every crate or gap for each line takes minutes.
run() {
  timeout 20 "$PROGRAM" auto --manifest m.txt "$@" > out ||
    { echo "$shape: exit code $?, where 124 means that it was too slow"; exit 1; }
}

# Takes the floor needed and the score for first, best, worst and next.
expect_rows() {
  run
  rows=$(awk 'NR > 3 { printf "%s%s %s", (NR > 4 ? " " : ""), $2, $3 }' out)
  [ "$rows" = "$*" ] || { echo "$shape: expected '$*', but got:"; cat out; exit 1; }
}

# Names a shape, and writes the lines that an awk program prints for it.
manifest() {
  shape=$1
  awk "BEGIN { print \"floor 268435456\"; $2 }" > m.txt
}

manifest queue '
  for (i = 0; i < 200000; i++) print "in c" i, 100
  for (i = 0; i < 200000; i++) print "out c" i
  print "in z 1"'
expect_rows 20,000,000 1000 20,000,000 1000 20,000,000 1000 20,000,000 1000

manifest churn '
  for (i = 0; i < 100000; i++) print "in c" i, 1 + i % 200
  for (i = 0; i < 50000; i++) { print "out c" 7919 * i % 100000; print "in d" i, 1 + i % 199 }'
expect_rows 10,950,829 917 10,060,427 998 11,600,912 866 10,735,966 936

manifest comb '
  for (i = 0; i < 100000; i++) print "in c" i, 100
  for (i = 0; i < 100000; i += 2) print "out c" i
  for (i = 0; i < 50000; i++) print "in d" i, 101'
expect_rows 15,050,000 667 15,050,000 667 15,050,000 667 15,050,000 667
