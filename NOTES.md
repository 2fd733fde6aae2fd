# Notes

## Open questions about the spec
- **Which bound?** The spec says "roughly". We use Robson's exact one: M + kM/2 - n + 1 bytes, for a
  stock limit M, k doublings and a largest crate of n bytes. So that nobody can beat it, M has to be
  a multiple of 2n.
- **Which positions, when two choices waste the same?** The spec doesn't say. The adversary takes the
  shifted ones. If it took the others, first fit would score 100% and leave nothing to discover.
- **Does the floor end?** We take it that an array does. It has M bytes for each round, and a player
  who leaves no gap for the next crate is jammed, and scores 0.

## Rules that must always hold
1. No two crates ever overlap, and none hangs off the floor.
2. A crate never moves, and it leaves holding the bytes that it arrived with.
3. An illegal placement is refused and changes nothing. A legal one is never refused.
4. The adversary never has more stock on the floor than its limit.
5. Between rounds, the crates that cover the adversary's positions stay, and all the others leave.
6. The same moves always earn the same score.
7. The built-in player always takes the lowest gap that fits.
