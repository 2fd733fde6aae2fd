# The Fragmented Warehouse

A terminal game for students of memory allocation. You place crates in a real byte heap, and a crate
never moves once it's down. Robson's adversary sends them in rounds of doubling size, up to a stock
limit. Between rounds it picks evenly spaced positions, keeps the crates that cover them and ships
out the rest, leaving gaps that are just too small.

    Round 1 is over. The adversary picks 1, 3, 5... (*), keeps 4 and ships 4.
       0 |(--)[=*](--)[=*](--)[=*](--)[=*]  .   *   .   *   .   *   .   * |

    Round 2 of 3: 2 crates of 2 bytes to place. Stock 4/8. Floor 8, bound 13.
       0 |  0 [==]  2 [==]  4 [==]  6 [==]  8   9  10  11  12  13  14  15 |
      16 | 16  17  18  19  20  21  22  23 |

Your score is 1000 times Robson's bound, divided by the floor that you needed. First fit falls short
of 1000, but you needn't. If you leave no gap for the next crate, you're jammed, and score 0.

## Running it

    stet build -o tmp/warehouse
    tmp/warehouse play                          # the smallest level, by hand
    tmp/warehouse play hangar
    tmp/warehouse auto                          # first fit plays the harbor, in a few milliseconds
    tmp/warehouse auto --stock 4096 --rounds 8  # a level of your own; `play` takes these too
    printf '0 1 2 3 4 5 6 7\n8 10\n12\n' | tmp/warehouse play   # replay some moves

| Level | Stock limit | Largest crate | Bound | First fit scores |
|-|-:|-:|-:|-:|
| shed | 8 | 4 | 13 | 812 |
| depot | 16 | 8 | 33 | 825 |
| hangar | 32 | 16 | 81 | 843 |
| harbor (`auto` only, 393,215 crates) | 262,144 | 131,072 | 2,359,297 | 947 |

| Type | To |
|-|-|
| `4`, or `4 6 9` | put crates down, with their first bytes at those addresses |
| `fit`, `fit 5`, `fit all` | have first fit place some of this round's crates |
| `scout` | see what the adversary would do if the round ended now, and why |
| `peek` | see the floor's real bytes, in hex |
| `look`, `help`, `quit` | draw the floor again, read the rules, or leave |

## Speed
The floor keeps its crates in rows, so the game's rules cost the same for a million crates as for
one. What's left is writing each crate's bytes as it arrives and comparing them as it leaves, which
is done with vectors, on all the cores. Nearly all of the memory is the floor that the game needed.

| `auto` | Crates | On four cores | On one | Memory |
|-|-:|-:|-:|-:|
| `harbor` | 393,215 | 3 ms | 3 ms | 6 MB |
| `--stock 16777216 --rounds 10` | 25,149,440 | 15 ms | 65 ms | 92 MB |
| `--stock 16777216 --rounds 24` | 25,165,823 | 22 ms | 90 ms | 207 MB |

## What's proved
These hold unless the program panics, and it isn't proved that it never does. The proofs trust the
compiler, and that a loop on several cores does what a plain loop would.
- No two crates overlap, and none hangs off the floor.
- A crate never moves, and holds the bytes that it arrived with for as long as it's on the floor.
  That covers the code that writes them with vectors, on all the cores.
- Each crate that leaves is inspected first, and the inspection passes exactly when every one of its
  bytes is right. Cargo is made in tiles, of 256 bytes for each of 256 crates. Eight bytes in a row
  of one crate, within one tile, never pass for the bytes at the same place in another tile.
- A crate is refused exactly when it would overlap another or hang off the floor. A line of
  addresses is accepted exactly when a crate is waiting for each and they all have room, and then
  each goes where it was asked to. A refusal changes nothing in the game, even partway through a
  line. Reading the addresses from what's typed is only tested.
- The stock, which is the crates' total size, never exceeds the limit, even counting the crates that
  are waiting. Each round has as many crates as the limit allows.
- The adversary picks the half of its positions that wastes more, or the shifted half on a tie. The
  waste is the spacing less the crate's size, added up over the crates that cover a position.
- Between rounds, exactly the crates that cover a position stay, and they stay where they are. The
  crate size doubles, and no byte of the floor changes. After the last round, the floor is empty.
- `fit` and `auto` give each crate the lowest gap that fits, though `auto` fills a gap in one move.
  `fit 5` places five, unless it's refused or the floor jams. A game is jammed only if there's no
  gap, and `auto` never is.
- A line that isn't a move changes nothing in the game. When a round is over, the adversary takes
  its turn before the next line is read.
- A finished game's score is 1000 times the bound, divided by the floor needed and rounded down. The
  bound is the formula in NOTES.md. A jammed game scores 0.
- Nobody can beat the bound, however they play, so no score is over 1000.
- The game never hangs while it answers a line, or while `auto` plays.

`stet prove --list-claims` lists the claims. The compiler also checks that no move, and no answer to
a line, uses the clock, random numbers or any other input.

## What's checked as it runs
The inspection still reads every byte of each crate that leaves, and stops the program if one is
wrong. Given the proofs, that would take a fault in the compiler or the machine.

## What's only tested
- The same moves earn the same score, when a game is played again.
- Other wrong bytes are unlikely to look right. Cargo comes from a hash, so one wrong byte has about
  1 chance in 256 of being the right one. Fewer than eight bytes from another tile, or a run of
  smaller crates, are only tried on samples.
- The bound can be met, in every game that fits on a screen.
- The built program gives the untuned one's output on the largest games, on one core or several, and
  finishes the harbor in seconds. Whole games are also compared with two plain models.
- Which command a line stands for, and that the right one is run.
- The messages, the pictures, the numbers in them, and the exit codes.
