# Reviews

## 2027-01-06, at c3061fe
**No bug found.**

### For the owner to decide
README.md or NOTES.md names both of these already.

1. **A manifest with very many crates at once takes minutes, and prints nothing meanwhile.** The
   manifest ticket only asks for 2,000 at once, which takes 3 s for 200,000 lines. But a trace of a
   real program could hold far more. With 100,000 at once, 200,000 lines took 34 to 74 s, with four
   runs sharing four cores. This one, with 200,000 at once, took 157 s alone, and its table was right:

       awk 'BEGIN { print "floor 268435456"
         for (i = 0; i < 200000; i++) print "in c" i, 100
         for (i = 0; i < 200000; i++) print "out c" i
         print "in z 1" }' > m.txt
       tmp/main auto --manifest m.txt

   Its first 200,001 lines alone take 0.4 s. Should such a manifest take seconds too?
2. **`paint` refuses a range that touches a crate, which the ticket doesn't list.** In the shed, `0`
   and then `paint 0 23 dd` gives "Refused: that would paint over the crate at 0." Nothing is lost,
   and the crate keeps its bytes, as SPEC.md requires. But a student who wants to paint all the stale
   bytes after a shipment has to type a line for each gap. Should it paint around the crates?

### What was tried
- The 14 given cases, which all match.
- A separate model, written for this review, which agreed with the built program on:
  - 1,500 random manifests, with ties, jams, reused names, names such as `in` and `007`, CR LF and a
    byte-order mark. That covered the table, each allocator's moves, and replaying them by hand.
  - Over 2,500 random hand games of both kinds, 249 of which jammed. They mixed addresses, `fit`,
    `paint` and refused lines, and each `peek` was checked byte by byte.
  - Every row of `auto`'s report on 85 levels, including the harbor.
- The largest stock limits for each of 1 to 24 rounds, crates that fill the largest floor, a manifest
  of 2,000,000 lines, a hand game on one of 200,000, and a typed line of 100 MB.
- Addresses and sizes at and beyond the ends of 64 bits, bytes that aren't UTF-8, control characters,
  and wrong command lines.
- A manifest that's empty, cut short, a folder, behind a link, in a slow pipe, or replaced during a
  game. Output to a full disk, and input that's closed.
- A real terminal, with and without NO_COLOR, with Ctrl-D partway through a line, and left idle.

## 2027-01-06, a second review, at 4b403e3
**No bug found.** The two questions above are still open.

### For the owner to decide
3. **A long manifest of large crates is slow too, even with one crate at a time.** README.md says
   that a line's time goes by the crates on the floor, but it goes by the crate's size as well. This
   one took 36 s, with no output meanwhile, and its table was right. With crates of 4,096 bytes it
   takes 0.4 s.

       awk 'BEGIN { print "floor 1048576"
         for (i = 0; i < 100000; i++) print "in b 1048576\nout b" }' > m.txt
       tmp/main auto --manifest m.txt

   That's about 420 GB of real cargo for the four allocators, and the ticket only asks for speed
   with crates of about 100 bytes. Should README.md warn of it?

### What was tried
- All that's printed in 10,000 random hand games of both kinds, against a new model: the status, the
  plans and their labels, `scout`, the shipments, refused addresses and the endings. 2,607 jammed, 388
  had a round with no crates, and 2,000 were in color, where the red addresses were checked too.
- "The bound can be met": a separate search found moves for each of the 175 levels that `play` takes,
  and the built program scored them all 1000.
- 20,000 altered manifests, against a separate reader: cut at every byte, one inside another, with
  lines repeated or dropped, in UTF-16, and with odd spaces and digits. It agreed on each first
  fault's line, or else on the floor, the number of crates and the peak.
- 400 manifests with crates of up to 12 MB, many beside a power of two, on one to four cores. Each
  table matched a model's.
- 1,864 `auto` levels of 1 to 24 rounds. Each gave the same report on one core as on several, and its
  totals, bound and score added up.
- Hard shapes for the ticket's 200,000 lines with 2,000 crates at once: a stack, a queue, a full floor
  and a comb of small gaps. The comb was slowest, at 6 s.
- 36 odd file names, `--manifest=FILE`, `/dev/stdin`, `..` after a link, broken links, a pipe that
  stalls for 70 s, and options that are repeated or reordered.
- Input and output that don't block, a reader that stalls, and a game piped into another or appended
  to its own moves. On a terminal: stopping and resuming, the signals for a resize and for Ctrl-C, a
  hang-up and TERM=dumb.
