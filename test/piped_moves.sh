#!/bin/sh
# `play` takes its moves from a pipe, on floors up to the largest that it draws.
set -eu
. "$(dirname "$0")/helpers.sh"

printf '0 1 2 3 4 5 6 7\n8 10\n12\n' | "$PROGRAM" play shed > out
expect_text 'Score: 812 of 1000'

# `peek` shows the cargo of the most crates, and of the longest, that a player can see.
printf 'fit 255\npeek\n' | expect_sum '4265167870 4811' play --stock 256 --rounds 1
printf 'fit all\npeek\nfit all\npeek\nfit all\npeek\nfit all\npeek\n' |
  expect_sum '3832412646 7000' play hangar

# All of the largest floor that's played by hand can be painted, and then filled with crates.
printf 'paint 0 255 dd\nfit all\n' | "$PROGRAM" play --stock 256 --rounds 1 > out
expect_text ' 240 | dd  dd  dd  dd  dd  dd  dd  dd  dd  dd  dd  dd  dd  dd  dd  dd |'
expect_text 'Score: 1000 of 1000'

# An allocator's moves can be piped into a game by hand, and earn the score in its row.
write_turnover 256 20000 20 1 8
for name in first best worst next; do
  "$PROGRAM" auto --manifest m.txt --moves $name | timeout 60 "$PROGRAM" play --manifest m.txt > game
  tail -n 8 game > out
  expect_text "Score: $(awk -v name=$name '$1 == name { print $NF }' out) of 1000"
done
