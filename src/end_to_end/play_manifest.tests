// `play --manifest`.
import server/scenarios
import ../main { expect_run, with_manifest }
import ../samples

test "a manifest is played by hand, and then the allocators' table is shown" with scenarios {
  transcript = """
    THE FRAGMENTED WAREHOUSE
    Floor of 11 bytes, 6 crates, peak stock 9 bytes.
    Type an address to put a crate down, or `help` for the rules.

    Round 1 of 2: list (4), b (1), map (3), B (1) to place. Stock 0. Floor 0, peak 9.
       0 |  0   1   2   3   4   5   6   7   8   9  10 |
    > 0 4 3
    Refused: a crate of 3 bytes at 3 would overlap the one at 0.
    > 0 4 5 8 9
    Refused: this round has only 4 crates left.
    > fit 2
    First fit chose 0 4.
    Round 1 of 2: map (3), B (1) to place. Stock 5. Floor 5, peak 9.
       0 |[li============][b=]  5   6   7   8   9  10 |
    > scout
    Shipping out after this round: map, list.
    > 5 8
    Round 1 is over. Shipped out: map, list.

    Round 2 of 2: x7 (2), list (4) to place. Stock 2. Floor 9, peak 9.
       0 |  0   1   2   3 [b=]  5   6   7 [B=]  9  10 |
    > 5 0
    The last round is over, and everything ships out.
       0 |[li============][b=][x7====]  7 [B=]  9  10 |

    All 6 crates left with their bytes intact.
    Floor needed: 9 bytes. Peak stock: 9 bytes.
    Score: 1000 of 1000


    """
  with_manifest(
    samples.tight_floor,
    () => expect_run("play --manifest m.txt", transcript + samples.tight_table),
  )
}

test "the allocators' table follows a jam too" with scenarios {
  transcript = """
    THE FRAGMENTED WAREHOUSE
    Floor of 11 bytes, 6 crates, peak stock 9 bytes.
    Type an address to put a crate down, or `help` for the rules.

    Round 1 of 2: list (4), b (1), map (3), B (1) to place. Stock 0. Floor 0, peak 9.
       0 |  0   1   2   3   4   5   6   7   8   9  10 |
    > fit all
    First fit chose 0 4 5 8.
    Round 1 is over. Shipped out: map, list.

    Round 2 of 2: x7 (2), list (4) to place. Stock 2. Floor 9, peak 9.
       0 |  0   1   2   3 [b=]  5   6   7 [B=]  9  10 |
    > fit all
    First fit chose 0.
    Round 2 of 2: list (4) to place. Stock 4. Floor 9, peak 9.
       0 |[x7====]  2   3 [b=]  5   6   7 [B=]  9  10 |
    Jammed! No gap on the floor can take a crate of 4 bytes.
    Score: 0 of 1000


    """
  with_manifest(
    samples.tight_floor,
    () => expect_run("play --manifest m.txt", transcript + samples.tight_table),
  )
}

test "help gives a manifest's rules, and refused addresses say why" with scenarios {
  transcript = """
    THE FRAGMENTED WAREHOUSE
    Floor of 6 bytes, 3 crates, peak stock 6 bytes.
    Type an address to put a crate down, or `help` for the rules.

    Round 1 of 2: a (1), b (4) to place. Stock 0. Floor 0, peak 6.
       0 |  0   1   2   3   4   5 |
    > ?
    Crates arrive and leave as the manifest says, and never move once they're
    down. Each run of arrivals is a round. Use as little floor as you can,
    counting from byte 0. Your score is 1000 times the peak stock, divided by the
    floor that you needed, or 0 if a crate fits nowhere. Not every manifest allows
    1000, so try to beat the four allocators, whose scores follow yours.

      4        put the next crate down with its first byte at address 4
      4 6 9    put several down (if one is refused, they all are)
      fit      put the next crate in the lowest gap; also `fit 5` and `fit all`
      scout    see which crates ship out after this round
      peek     see the floor's real bytes, in hex
      paint    set free bytes to a hex value: `paint 4 dd`, or `paint 4 9 dd`
      look     draw the floor again
      help     show this
      quit     leave the game
    > 2 0
    Refused: no gap would be left for a crate of 4 bytes at 0.
    > 0 3
    Refused: a crate of 4 bytes at 3 would be off the floor, which is bytes 0 to 5.
    > 0 0
    Refused: a crate of 4 bytes at 0 would overlap the one at 0.
    > 0 2
    Round 1 is over. Shipped out: a.

    Round 2 of 2: c (2) to place. Stock 4. Floor 6, peak 6.
       0 |  0   1 [b=============]|
    > q
    You left before the end, so there's no score.

    """
  text = "floor 6\nin a 1\nin b 4\nout a\nin c 2\n"
  with_manifest(text, () => expect_run("play --manifest m.txt", transcript))
}
