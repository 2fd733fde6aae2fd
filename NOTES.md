# Notes

## Rules that must always hold
1. No two crates ever overlap, and none hangs off the floor.
2. A crate never moves, and it leaves holding the bytes that it arrived with. It's inspected as it
   leaves, and any byte that has changed stops the program.
3. An illegal placement is refused and changes nothing. A legal one is never refused.
4. The adversary never has more stock on the floor than its limit.
5. Between rounds, just the crates that are due leave. Against the adversary, those are the ones that
   cover none of its positions. On a manifest, they're the ones whose `out` follows that round. After
   the last round, every crate leaves.
6. The same moves always earn the same score, so an allocator's moves, played by hand, earn the score
   in its row.
7. Each allocator takes exactly the gap that its rule names. For `fit`, and `auto` against the
   adversary, that's the lowest gap that fits.
8. No finished game against the adversary needs less floor than the bound.
9. A painted byte keeps its value until a crate is put down on it, or it's painted again. Painting
   never changes where a crate may go, or what a game scores.
10. A manifest of up to 400,000 lines, with up to 200,000 crates of about 100 bytes at once, is
    compared in seconds, whatever order they leave in and however many gaps they leave.

## Other rules
- A line of moves can't run on into the next round. There's no undo, since crates never move.
- `paint` checks the floor's ends first, then the addresses' order, and then the crates. It names the
  lowest crate in the way by its first address: "Refused: that would paint over the crate at 4." A
  refused line changes nothing, not even the rows that `peek` shows.
- `peek` shows the first row, and enough more to reach the floor needed and the furthest byte that
  was ever painted, even with `00`.
- `play` takes floors of up to 256 bytes. Only the floor has to fit on a screen of 80 columns by 24
  lines, so a long reply may scroll or wrap.
- The end of the input quits, with no score. Any game exits with 0, however it ends. A wrong command
  line exits with 2, and a failure to read or write with 1.
- Moves that don't come from a terminal are echoed, with one space between words and with control
  characters replaced. A line can be of any length.
- The floor is in color only on a terminal, and not if NO_COLOR is set to some text.

### Against the adversary
- So that nobody can beat the bound, the stock limit has to be a multiple of twice the largest crate.
- The floor's size is the stock limit times the number of rounds.
- A round has no crates if the stock limit leaves no room for one.
- `auto` takes a stock limit of up to 2^24 bytes, and up to 24 rounds.

### On a manifest
- White space is ASCII's space, tab, carriage return and form feed. A byte-order mark at the start is
  ignored, and a comment may hold any bytes. A `#` after a line's first word starts no comment.
- A number is decimal digits alone, so `007` is 7, and `+7` and `1,000` are faults.
- A blank line or a comment doesn't end a round.
- The command line is checked first, then the whole manifest, and then whether `play` can draw its
  floor. A floor that's too large for `play` exits with 2.
- `--manifest` with a level, `--stock` or `--rounds` is a wrong command line. So is `--moves` with an
  unknown name, or anywhere but `auto --manifest`.
- `next` starts as if its previous crate had ended just before byte 0.
- The allocators' table follows any score, but not `quit`. In it, only the floor needed has commas.
- A game of one crate ends with "The crate left with its bytes intact."
- In color, the free addresses from the peak stock on are red.
