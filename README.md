# The Fragmented Warehouse

This is a terminal game for students of memory allocation. It shows how a heap can need far more
space than it ever holds. Your warehouse's floor is an array of real bytes, and you choose an address
for each crate that arrives. A crate never moves once it's down.

An adversary sends the crates in rounds, and each round's are twice as large as the last's. It keeps
the stock, which is the total size of the crates on the floor, within a limit. Between rounds it picks
evenly spaced positions, keeps the crates that cover them and ships out the rest. That tends to leave
gaps that are just too small for the next round.

## How a game is scored
**The floor that you needed** runs from byte 0 to the end of the furthest crate that you ever placed.
Your aim is to keep it short.

**Robson's bound** says how much floor this adversary makes anyone need, at the least. It's
M + kM/2 - n + 1 bytes, where M is the stock limit, k is the number of times that the crates double,
and n is the size of the largest crate.

**Your score** is 1000 times the bound, divided by the floor that you needed and rounded down. If you
leave no gap for the next crate, you're jammed, and score 0.

**First fit** is the strategy of putting each crate in the lowest gap that fits it. The program can
play that way for you. First fit falls short of 1000 on the named levels, but you needn't.

## A first game
Build the program, and give it three lines of addresses, one for each round of the smallest level:

    stet build -o tmp/warehouse
    printf '0 1 2 3 4 5 6 7\n8 10\n12\n' | tmp/warehouse play

It prints the game below. A free byte shows its address, and a crate is in square brackets. When a
round is over, stars mark the adversary's positions, and the crates that leave are in parentheses.

    THE FRAGMENTED WAREHOUSE
    Stock limit 8 bytes, 3 rounds, crates of up to 4 bytes.
    Type an address to put a crate down, or `help` for the rules.

    Round 1 of 3: 8 crates of 1 byte to place. Stock 0/8. Floor 0, bound 13.
       0 |  0   1   2   3   4   5   6   7   8   9  10  11  12  13  14  15 |
      16 | 16  17  18  19  20  21  22  23 |
    > 0 1 2 3 4 5 6 7
    Round 1 is over. The adversary picks 1, 3, 5... (*), keeps 4 and ships 4.
       0 |(--)[=*](--)[=*](--)[=*](--)[=*]  .   *   .   *   .   *   .   * |

    Round 2 of 3: 2 crates of 2 bytes to place. Stock 4/8. Floor 8, bound 13.
       0 |  0 [==]  2 [==]  4 [==]  6 [==]  8   9  10  11  12  13  14  15 |
      16 | 16  17  18  19  20  21  22  23 |
    > 8 10
    Round 2 is over. The adversary picks 3, 7, 11... (*), keeps 3 and ships 3.
       0 |  . (--)  . [=*]  . (--)  . [=*](------)[=====*]  .   .   .   * |

    Round 3 of 3: 1 crate of 4 bytes to place. Stock 4/8. Floor 12, bound 13.
       0 |  0   1   2 [==]  4   5   6 [==]  8   9 [======] 12  13  14  15 |
      16 | 16  17  18  19  20  21  22  23 |
    > 12
    The last round is over, and everything ships out.
       0 |  0   1   2 [==]  4   5   6 [==]  8   9 [======][==============]|
      16 | 16  17  18  19  20  21  22  23 |

    All 11 crates left with their bytes intact.
    Floor needed: 16 bytes. Robson's bound: 13 bytes.
    Score: 812 of 1000
    The bound can be met. Try again, and `scout` to see how the adversary decides.

Here the bound is 8 + 2 * 8 / 2 - 4 + 1 = 13 bytes. These moves needed 16, so they score 812.

## Levels and commands
Use `play` to type the moves yourself, or `auto` to have first fit play a whole game.

    tmp/warehouse play                          # the shed, which is the smallest level
    tmp/warehouse play hangar
    tmp/warehouse auto                          # first fit plays the harbor, in a few milliseconds
    tmp/warehouse auto --stock 4096 --rounds 8  # a level of your own; `play` takes these too

| Level | Stock limit | Largest crate | Bound | First fit scores |
|-|-:|-:|-:|-:|
| shed | 8 | 4 | 13 | 812 |
| depot | 16 | 8 | 33 | 825 |
| hangar | 32 | 16 | 81 | 843 |
| harbor (`auto` only, 393,215 crates) | 262,144 | 131,072 | 2,359,297 | 947 |

While you play, you can type any of these at the prompt.

| Type | To |
|-|-|
| `4`, or `4 6 9` | put crates down, with their first bytes at those addresses |
| `fit`, `fit 5`, `fit all` | have first fit place some of this round's crates |
| `scout` | see what would ship out if the round ended now, and how the adversary decides |
| `peek` | see the floor's real bytes, in hex |
| `paint 4 dd`, `paint 4 9 dd` | set byte 4, or bytes 4 to 9, to a value of two hex digits, and then peek |
| `look`, `help`, `quit` | draw the floor again, read the rules, or leave |

Stale bytes look just like cargo, so paint the floor as a debugging heap would, and `peek` later to
see which bytes were used again. Paint stays until a crate is put down on it or it's painted over,
and it makes no difference to the game. Only free bytes can be painted, so a range that touches a
crate is refused.

    > paint 0 23 dd
    ...
    > 0 2 17
    ...
    > peek
    Crates are in brackets. Other bytes are unused or stale.
       0 |[c1] dd [70] dd  dd  dd  dd  dd  dd  dd  dd  dd  dd  dd  dd  dd |
      16 | dd [c9] dd  dd  dd  dd  dd  dd |

## Your own workload
An allocator is a rule for choosing a gap, as first fit is. On the small levels, the usual allocators
all tie against the adversary. To see them differ, write a manifest, which lists your own arrivals and
departures in place of the adversary's. Save this one as m.txt:

    # Blank lines and comments like this one are skipped.
    floor 11
    in list 4
    in b 1
    in map 3
    in B 1
    out map
    out list
    in x7 2
    in list 4

`floor` comes first, with 1 to 268,435,456 bytes, which is also the stock limit. `in` brings a crate
of that many bytes, and `out` ships it. A name is 1 to 20 ASCII letters or digits, case matters, and
it can be used again once its crate has left. Each run of arrivals is a round, and whatever remains
ships out at the end. A manifest's first fault is reported with its line, and nothing is played.

    tmp/warehouse auto --manifest m.txt               # compare four allocators
    tmp/warehouse auto --manifest m.txt --moves best  # one's addresses, which `play` can replay
    tmp/warehouse play --manifest m.txt               # try to beat them, on up to 256 bytes

The first of those prints:

    Floor of 11 bytes, 6 crates, peak stock 9 bytes.

    allocator       floor needed  score
        first  jammed at line 10      0
         best                  9   1000
        worst  jammed at line 10      0
         next  jammed at line 10      0

The peak stock is the most that the floor ever holds. The score is 1000 times the peak stock, divided
by the floor needed and rounded down, or 0 for a jam. Not every manifest allows 1000.

Each allocator puts a crate at the start of a gap, which is a whole run of free bytes. It takes the gap
at the floor's end only when no other fits, and chooses among the others like this:

| Allocator | Takes |
|-|-|
| `first` | the lowest |
| `best`, `worst` | the smallest or the largest, and the lowest on a tie |
| `next` | the lowest with a byte beyond its previous crate, even one that has left, or else the lowest |

## Speed
The program treats a row of the adversary's crates as one value, so the game's rules cost the same
for a million crates as for one. What's left is writing each crate's bytes, its cargo, as it arrives,
and inspecting them as it leaves. That's done with vectors, on all the cores. Nearly all of the memory
is the floor that the game needed.

| `auto` | Crates | On four cores | On one | Memory |
|-|-:|-:|-:|-:|
| `harbor` | 393,215 | 3 ms | 3 ms | 6 MB |
| `--stock 16777216 --rounds 10` | 25,149,440 | 15 ms | 65 ms | 92 MB |
| `--stock 16777216 --rounds 24` | 25,165,823 | 22 ms | 90 ms | 207 MB |

A manifest's time goes by its lines, and by the total size of all the crates that arrive, since each
allocator writes and inspects every byte of them. The number of crates on the floor matters little,
as do the gaps between them, which are kept in a balanced tree once there are many. Nothing is
printed until the table is ready.

| `auto --manifest` | Lines | Crates at once | Bytes that arrive | Time | Memory |
|-|-:|-:|-:|-:|-:|
| small crates that come and go at random | 200,000 | 2,000 | 10 MB | 0.6 s | 18 MB |
| small crates that leave as they came | 400,000 | 200,000 | 20 MB | 0.2 s | 60 MB |
| small crates that leave 100,000 gaps | 400,000 | 200,000 | 30 MB | 1.2 s | 113 MB |
| `in b 1048576` and `out b`, over and over | 200,000 | 1 | 105 GB | 34 s | 18 MB |

## What's proved
The compiler proves the game's rules, for every input. Reading the command line, a manifest or what you
type is only tested, and so is what's printed, including the score.

The rules hold unless the program stops with an internal error (a panic), and it isn't proved that it
never does. The proofs trust the compiler, and that a loop on several cores does what a plain loop
would. `stet prove --list-claims` lists the claims.

### Crates, in both kinds of game
- No two crates overlap, and none hangs off the floor.
- A crate never moves, and holds the bytes that it arrived with for as long as it's on the floor.
  That covers the code that writes them with vectors, on all the cores.
- Each crate that leaves is inspected first, and passes exactly when every one of its bytes is right.
- When a round is over, its shipment leaves before the next line is read. The last shipment takes
  every crate.

### Moves, in both kinds of game
- A line of addresses is accepted exactly when a crate is waiting for each, and none would overlap
  another or hang off the floor. Then each goes where it was asked to.
- A refusal changes nothing in the game, even partway through a line.
- `fit` gives each crate the lowest gap that fits. `fit 5` is refused if fewer than five are waiting,
  and otherwise places five, unless the floor jams first.
- A game is jammed only if no gap fits the next crate, and then it scores 0.
- Only addresses, `fit` and `paint` change the game.
- No move, and no answer to a line, uses the clock, random numbers or any other input.
- The game never hangs while it answers a line, or while `auto` plays. How long it takes isn't proved.

### Paint, in both kinds of game
- `paint` is accepted exactly when its addresses are in order and all of its bytes are free and on
  the floor. Then it sets just those bytes, and otherwise it changes nothing.
- Paint stays until it's covered or painted again. Putting a crate down writes no byte outside it,
  and shipping one out writes none.
- Painting doesn't change the crates, where one may go, the stock, the floor needed or the round.
  That the rest of the game then goes the same way, to the same score, is only tested.

### Against the adversary
- The stock never exceeds the limit, even counting the crates that are waiting. Each round has as many
  crates as the limit allows.
- Between rounds, the adversary drops every other one of its positions. It keeps the half that wastes
  more, or on a tie the half that starts later. Each crate that covers a kept position wastes the
  distance between those positions, less its own size.
- Exactly the crates that cover a kept position stay, and the next round's crates are twice as large.
- `auto` gives each crate the lowest gap that fits, and never jams.
- A finished game's score is 1000 times Robson's bound, divided by the floor needed and rounded down.
- Nobody can beat the bound, however they play, so no score is over 1000.

### On a manifest
These hold provided that the manifest's crates, rounds and peak stock were read correctly.
- The crates arrive in order, each with its own size. Between rounds, exactly the crates that the
  manifest names there leave.
- An allocator puts each crate at the start of the gap that its rule names, out of all the floor's
  gaps. That move is never refused, and it plays on until the game is finished or jammed.
- A finished game's score is 1000 times the peak stock, divided by the floor needed and rounded down.

## What's checked as it runs
The inspection still reads every byte of each crate that leaves, and stops the program if one is
wrong. Given the proofs, that would take a fault in the compiler or the machine.

## What's only tested

### Input and output
- Tests check which game the command line asks for, and which command a typed line stands for. They
  also check that the right command is run, with the addresses, count or byte that you typed.
- Tests check how a manifest is read: its faults, its rounds, who leaves after each, and its peak. So
  it's only tested that no score on a manifest is over 1000.
- Tests check the messages, the pictures, the numbers in them, and the exit codes. That includes how
  many rows `peek` shows, and which reason a refused `paint` is given.

### Scores and whole games
- The same moves earn the same score when a game is played again, with or without paint between them.
- The bound can be met, in every game against the adversary that fits on a screen.
- An allocator's printed moves, played by hand, earn the score in its row.
- Whole games against the adversary agree with two slow, plain models. Random manifests agree with
  plain models too, both as the allocators play them and with crates put anywhere.
- On the largest levels, the built program prints what it did before it was tuned, on one core or
  several.

### Speed
- The built program finishes the harbor in seconds.
- A manifest of 400,000 lines, with 200,000 small crates at once, is compared in seconds. That's
  tried on many shapes of manifest.
- The tree of gaps stays in balance.

### Damage to a crate
A stray write is unlikely to leave a crate's bytes looking right. Cargo comes from a hash, so one stray
byte has about 1 chance in 256 of being the right one.

Just one case of this is proved. Cargo is made in tiles, of 256 bytes for each of 256 crates. Eight
bytes in a row of one crate, within one tile, never match those at the same place in another tile.

## Running the checks
`stet prove` checks the proofs, and `stet test --scripts` runs the tests. Each module's tests are beside
it in src/. Those in src/end_to_end/ run whole commands on a simulated machine, and the scripts in test/
run the built program. Both have a file for each subject.
