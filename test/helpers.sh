# What the scripts share. Each of them runs the built program, $PROGRAM, in an empty folder.

# Fails unless the file `out` contains this text.
expect_text() {
  grep -qF -- "$1" out || { echo "expected '$1', but got:"; cat out; exit 1; }
}

# Takes a checksum of all that's printed, and then the program's arguments. The checksums are of what
# the plain, untuned program printed for the same games, apart from the width of a column.
expect_sum() {
  expected=$1
  shift
  timeout 120 "$PROGRAM" "$@" > out
  [ "$(cksum < out)" = "$expected" ] || { echo "'$*' has changed:"; cat out; exit 1; }
}

# Put this before an awk program to give it `below(n)`, a random number that's the same on every run.
awk_random='
  BEGIN { seed = 1 }
  function below(n) { seed = seed * 16807 % 2147483647; return seed % n }'

# Writes m.txt, with `lines` lines that keep `crates` crates on the floor. Once they've all arrived,
# each new crate is a round by itself, and follows the departure of a random one.
write_turnover() {
  awk -v floor="$1" -v lines="$2" -v crates="$3" -v smallest="$4" -v sizes="$5" "$awk_random"'
    BEGIN {
      print "floor", floor
      for (line = 1; line < lines; line++) {
        if (line <= crates) name = line - 1
        else if ((line - crates) % 2 == 1) { name = below(crates); print "out c" name; continue }
        print "in c" name, smallest + below(sizes)
      }
    }' > m.txt
}
