# The Fragmented Warehouse

A terminal game for students of memory allocation. You place crates in a real byte heap, and a crate
never moves once it's down. Robson's adversary sends them in rounds of doubling size, up to a stock
limit. Between rounds it picks evenly spaced positions, keeps the crates that cover them and ships
out the rest, leaving gaps that are just too small.

    Round 1 is over. The adversary picks 1, 3, 5... (*), keeps 4 and ships 4.
       0 |(--)[=*](--)[=*](--)[=*](--)[=*]  .   *   .   *   .   *   .   * |

    Round 2 of 3: 2 crates of 2 bytes to place. Stock 4/8. Floor 8, bound 13.
       0 |  0 [==]  2 [==]  4 [==]  6 [==]  8   9  10  11  12  13  14  15 |
      16 | 16  17  18  19  20  21  22  23 |

Your score is 1000 times Robson's bound, divided by the floor that you needed. First fit falls short
of 1000, but you needn't. If you leave no gap for the next crate, you're jammed, and score 0.

## Running it

    stet build -o tmp/warehouse
    tmp/warehouse play                          # the smallest level, by hand
    tmp/warehouse play hangar
    tmp/warehouse auto                          # first fit plays the harbor, in a few milliseconds
    tmp/warehouse auto --stock 4096 --rounds 8  # a level of your own; `play` takes these too
    printf '0 1 2 3 4 5 6 7\n8 10\n12\n' | tmp/warehouse play   # replay some moves

| Level | Stock limit | Largest crate | Bound | First fit scores |
|-|-:|-:|-:|-:|
| shed | 8 | 4 | 13 | 812 |
| depot | 16 | 8 | 33 | 825 |
| hangar | 32 | 16 | 81 | 843 |
| harbor (`auto` only, 393,215 crates) | 262,144 | 131,072 | 2,359,297 | 947 |

| Type | To |
|-|-|
| `4`, or `4 6 9` | put crates down, with their first bytes at those addresses |
| `fit`, `fit 5`, `fit all` | have first fit place some of this round's crates |
| `scout` | see what would ship out if the round ended now, and how the adversary decides |
| `peek` | see the floor's real bytes, in hex |
| `paint 4 dd`, `paint 4 9 dd` | set byte 4, or bytes 4 to 9, to a value of two hex digits, and then peek |
| `look`, `help`, `quit` | draw the floor again, read the rules, or leave |

Stale bytes look just like cargo, so paint the floor as a debugging heap would, and `peek` later to
see which bytes were used again. Paint stays until a crate is put down on it or it's painted over,
and it makes no difference to the game. Only free bytes can be painted, so a range that touches a
crate is refused.

    > paint 0 23 dd
    ...
    > 0 2 17
    ...
    > peek
    Crates are in brackets. Other bytes are unused or stale.
       0 |[c1] dd [70] dd  dd  dd  dd  dd  dd  dd  dd  dd  dd  dd  dd  dd |
      16 | dd [c9] dd  dd  dd  dd  dd  dd |

## Your own workload
On the small levels, the usual allocators all tie against the adversary. To see them differ, write a
manifest:

    # Blank lines and comments like this one are skipped.
    floor 11
    in list 4
    in b 1
    in map 3
    in B 1
    out map
    out list
    in x7 2
    in list 4

`floor` comes first, with 1 to 268,435,456 bytes, which is also the stock limit. `in` brings a crate
of that many bytes, and `out` ships it. A name is 1 to 20 ASCII letters or digits, case matters, and
it can be used again once its crate has left. Each run of arrivals is a round, and whatever remains
ships out at the end. A manifest's first fault is reported with its line, and nothing is played.

    tmp/warehouse auto --manifest m.txt               # compare four allocators
    tmp/warehouse auto --manifest m.txt --moves best  # one's addresses, which `play` can replay
    tmp/warehouse play --manifest m.txt               # try to beat them, on up to 256 bytes

The first of those prints:

    Floor of 11 bytes, 6 crates, peak stock 9 bytes.

    allocator       floor needed  score
        first  jammed at line 10      0
         best                  9   1000
        worst  jammed at line 10      0
         next  jammed at line 10      0

The score is 1000 times the peak stock, divided by the floor needed and rounded down, or 0 for a jam.
Not every manifest allows 1000. Each allocator puts a crate at the start of a gap, which is a whole
run of free bytes, and takes the gap at the floor's end only when no other fits. Among the others:

| Allocator | Takes |
|-|-|
| `first` | the lowest |
| `best`, `worst` | the smallest or the largest, and the lowest on a tie |
| `next` | the lowest with a byte beyond its previous crate, even one that has left, or else the lowest |

## Speed
The floor keeps the adversary's crates in rows, so the game's rules cost the same for a million
crates as for one. What's left is writing each crate's bytes as it arrives and comparing them as it
leaves, which is done with vectors, on all the cores. Nearly all of the memory is the floor that the
game needed.

| `auto` | Crates | On four cores | On one | Memory |
|-|-:|-:|-:|-:|
| `harbor` | 393,215 | 3 ms | 3 ms | 6 MB |
| `--stock 16777216 --rounds 10` | 25,149,440 | 15 ms | 65 ms | 92 MB |
| `--stock 16777216 --rounds 24` | 25,165,823 | 22 ms | 90 ms | 207 MB |

A manifest's time goes by its lines, and by the total size of all the crates that arrive, since each
allocator writes and inspects every byte of them. The number of crates on the floor matters little,
as do the gaps between them, which are kept in a balanced tree once there are many. Nothing is
printed until the table is ready.

| `auto --manifest` | Lines | Crates at once | Bytes that arrive | Time | Memory |
|-|-:|-:|-:|-:|-:|
| small crates that come and go at random | 200,000 | 2,000 | 10 MB | 0.6 s | 18 MB |
| small crates that leave as they came | 400,000 | 200,000 | 20 MB | 0.2 s | 60 MB |
| small crates that leave 100,000 gaps | 400,000 | 200,000 | 30 MB | 1.2 s | 113 MB |
| `in b 1048576` and `out b`, over and over | 200,000 | 1 | 105 GB | 34 s | 18 MB |

## What's proved
The proofs are about the game's rules. Reading the command line, a manifest or what you type is only
tested, and so is what's printed, including the score.

These hold unless the program stops with an internal error (a panic), and it isn't proved that it
never does. The proofs trust the compiler, and that a loop on several cores does what a plain loop
would.

In both kinds of game:
- No two crates overlap, and none hangs off the floor.
- A crate never moves, and holds the bytes that it arrived with for as long as it's on the floor.
  That covers the code that writes them with vectors, on all the cores.
- Each crate that leaves is inspected first, and passes exactly when every one of its bytes is right.
- A line of addresses is accepted exactly when a crate is waiting for each, and none would overlap
  another or hang off the floor. Then each goes where it was asked to. A refusal changes nothing in
  the game, even partway through a line.
- `fit` gives each crate the lowest gap that fits. `fit 5` is refused if fewer than five are waiting,
  and otherwise places five, unless the floor jams first.
- A game is jammed only if no gap fits the next crate, and then it scores 0.
- `paint` is accepted exactly when its addresses are in order and all of its bytes are free and on
  the floor. Then it sets just those bytes, and otherwise it changes nothing.
- Paint stays until it's covered or painted again: putting a crate down writes no byte outside it,
  and shipping one out writes none.
- Painting doesn't change the crates, where one may go, the stock, the floor needed or the round.
  That the rest of the game then goes the same way, to the same score, is only tested.
- Only addresses, `fit` and `paint` change the game.
- When a round is over, its shipment leaves before the next line is read. The last shipment takes
  every crate.
- The game never hangs while it answers a line, or while `auto` plays. How long it takes isn't proved.

Against the adversary:
- The stock, which is the crates' total size, never exceeds the limit, even counting the crates that
  are waiting. Each round has as many crates as the limit allows.
- Between rounds, the adversary drops every other one of its positions. It keeps the half that wastes
  more, or on a tie the half that starts later. Each crate that covers a kept position wastes the
  distance between those positions, less its own size.
- Exactly the crates that cover a kept position stay, and the next round's crates are twice as large.
- `auto` gives each crate the lowest gap that fits, and never jams.
- A finished game's score is 1000 times the bound, divided by the floor needed and rounded down. The
  bound is the formula in NOTES.md.
- Nobody can beat the bound, however they play, so no score is over 1000.

On a manifest, provided that its crates, rounds and peak stock were read correctly:
- The crates arrive in order, each with its own size. Between rounds, exactly the crates that the
  manifest names there leave.
- An allocator puts each crate at the start of the gap that its rule names, out of all the floor's
  gaps. That move is never refused, and it plays on until the game is finished or jammed.
- A finished game's score is 1000 times the peak stock, divided by the floor needed and rounded down.

`stet prove --list-claims` lists the claims. The compiler also checks that no move, and no answer to
a line, uses the clock, random numbers or any other input.

## What's checked as it runs
The inspection still reads every byte of each crate that leaves, and stops the program if one is
wrong. Given the proofs, that would take a fault in the compiler or the machine.

## What's only tested
- The same moves earn the same score, when a game is played again, with or without paint between
  them.
- A stray write is unlikely to leave a crate's bytes looking right. Cargo comes from a hash, so one
  stray byte has about 1 chance in 256 of being the right one. Just one case is proved. Cargo is made
  in tiles, of 256 bytes for each of 256 crates, and eight bytes in a row of one crate, within one
  tile, never match those at the same place in another tile.
- The bound can be met, in every game against the adversary that fits on a screen.
- Reading a manifest: its faults, its rounds, who leaves after each, and its peak. So it's only
  tested that no score on a manifest is over 1000.
- An allocator's printed moves, played by hand, earn the score in its row. Random manifests are also
  compared with plain models, both as the allocators play them and with crates put anywhere.
- A manifest of 400,000 lines, with 200,000 small crates at once, is compared in seconds. That's
  tried on many shapes of manifest. That the tree of gaps stays in balance is only tested too.
- The built program gives the untuned one's output on the largest levels, on one core or several, and
  finishes the harbor in seconds. Whole games are also compared with two plain models.
- Which game the command line asks for, which command a typed line stands for, and that the right
  one is run, with the addresses, count or byte that you typed.
- How many rows `peek` shows, and which reason a refused `paint` is given.
- The messages, the pictures, the numbers in them, and the exit codes.
