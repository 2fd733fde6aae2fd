# Notes

## Open questions about the spec
- **Which bound?** The spec says "roughly". We use Robson's exact one: M + kM/2 - n + 1 bytes, for a
  stock limit M, k doublings and a largest crate of n bytes. So that nobody can beat it, M has to be
  a multiple of 2n.
- **Which positions, when two choices waste the same?** The spec doesn't say. The adversary takes the
  shifted ones. If it took the others, first fit would score 100% and leave nothing to discover.
- **Does the floor end?** We take it that an array does. It has M bytes for each round, and a player
  who leaves no gap for the next crate is jammed, and scores 0.
- **What has to fit on a screen?** We take it to be the floor, on 80 columns by 24 lines. The end of
  a round draws the shipment and then the new floor, so on a large or scattered floor the shipment
  can scroll off the top, and a long message wraps. The alternative is to pause between the two.

## Rules that must always hold
1. No two crates ever overlap, and none hangs off the floor.
2. A crate never moves, and it leaves holding the bytes that it arrived with.
3. An illegal placement is refused and changes nothing. A legal one is never refused.
4. The adversary never has more stock on the floor than its limit.
5. Between rounds, the crates that cover the adversary's positions stay, and all the others leave.
6. The same moves always earn the same score.
7. The built-in player always takes the lowest gap that fits.
8. Each crate is inspected as it leaves, and any byte that has changed stops the program.
9. No finished game needs less floor than the bound.

## Other rules
- The floor that you needed runs from byte 0 to the end of the furthest crate that you ever placed.
- The score is rounded down, so only meeting the bound earns 1000.
- The adversary sends as many crates as its limit allows, which in some rounds is none.
- After the last round, every crate ships out.
- A line of moves can't run on into the next round. There's no undo, since crates never move.
- `play` takes floors of up to 256 bytes. `auto` takes a stock limit of up to 2^24 bytes, and up to
  24 rounds.
- The end of the input quits, with no score. Any game exits with 0, however it ends. A wrong command
  line exits with 2, and a failure to read or write with 1.
- Moves that don't come from a terminal are echoed, with one space between words and with control
  characters replaced. A line can be of any length.
- The floor is in color only on a terminal, and not if NO_COLOR is set to some text.
