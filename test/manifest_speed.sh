#!/bin/sh
# A manifest with 200,000 crates at once takes seconds, whatever order they leave in. Each of these
# takes a second or two, unless some line's work goes by the crates or the gaps.
set -eu
. "$(dirname "$0")/helpers.sh"

# 200,000 crates arrive. Then half of them leave in the given order, either from one solid block or
# from every other place, which leaves 100,000 gaps. New crates come between the departures or after
# them all, and some are too large for any of those gaps.
write_manifest() {
  awk -v order="$1" -v spacing="$2" -v newcomers="$3" "$awk_random"'
    function leaver(k) {
      if (order == "oldest") return k
      if (order == "newest") return 99999 - k
      if (order == "inward") return k % 2 ? 99999 - (k - 1) / 2 : k / 2
      return 7919 * k % 100000
    }
    BEGIN {
      print "floor 268435456"
      for (i = 0; i < 200000; i++) print "in c" i, 50 + below(101)
      for (k = 0; k < 100000; k++) {
        print "out c" spacing * leaver(k)
        if (newcomers == "between" && k > 0) print "in d" k, 30 + below(141)
      }
      if (newcomers == "after") for (k = 1; k < 100000; k++) print "in d" k, 30 + below(141)
    }' > m.txt
}

fail() { echo "$order first, spacing $spacing, newcomers $newcomers: $1"; exit 1; }

for order in oldest newest inward scattered; do
  for spacing in 1 2; do
    for newcomers in between after; do
      write_manifest $order $spacing $newcomers
      timeout 20 "$PROGRAM" auto --manifest m.txt > out || fail "no table within 20 s"
      [ "$(grep -cE '^ *[a-z]+ +[0-9,]+ +[0-9]+$' out)" = 4 ] || fail "$(cat out)"
    done
  done
done

# The last of those has the most gaps, in the least order.
for name in first best worst next; do
  timeout 20 "$PROGRAM" auto --manifest m.txt --moves $name > out || fail "no moves within 20 s"
  [ $(wc -w < out) = 299999 ] || fail "$name didn't place every crate"
done
