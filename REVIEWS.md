# Reviews

## 2027-01-06, at c3061fe
**No bug found.**

### For the owner to decide
README.md or NOTES.md names both of these already.

1. **A manifest with very many crates at once takes minutes, and prints nothing meanwhile.** The
   manifest ticket only asks for 2,000 at once, which takes 3 s for 200,000 lines. But a trace of a
   real program could hold far more. With 100,000 at once, 200,000 lines took 34 to 74 s, with four
   runs sharing four cores. This one, with 200,000 at once, took 157 s alone, and its table was right:

       awk 'BEGIN { print "floor 268435456"
         for (i = 0; i < 200000; i++) print "in c" i, 100
         for (i = 0; i < 200000; i++) print "out c" i
         print "in z 1" }' > m.txt
       tmp/main auto --manifest m.txt

   Its first 200,001 lines alone take 0.4 s. Should such a manifest take seconds too?
2. **`paint` refuses a range that touches a crate, which the ticket doesn't list.** In the shed, `0`
   and then `paint 0 23 dd` gives "Refused: that would paint over the crate at 0." Nothing is lost,
   and the crate keeps its bytes, as SPEC.md requires. But a student who wants to paint all the stale
   bytes after a shipment has to type a line for each gap. Should it paint around the crates?

### What was tried
- The 14 given cases, which all match.
- A separate model, written for this review, which agreed with the built program on:
  - 1,500 random manifests, with ties, jams, reused names, names such as `in` and `007`, CR LF and a
    byte-order mark. That covered the table, each allocator's moves, and replaying them by hand.
  - Over 2,500 random hand games of both kinds, 249 of which jammed. They mixed addresses, `fit`,
    `paint` and refused lines, and each `peek` was checked byte by byte.
  - Every row of `auto`'s report on 85 levels, including the harbor.
- The largest stock limits for each of 1 to 24 rounds, crates that fill the largest floor, a manifest
  of 2,000,000 lines, a hand game on one of 200,000, and a typed line of 100 MB.
- Addresses and sizes at and beyond the ends of 64 bits, bytes that aren't UTF-8, control characters,
  and wrong command lines.
- A manifest that's empty, cut short, a folder, behind a link, in a slow pipe, or replaced during a
  game. Output to a full disk, and input that's closed.
- A real terminal, with and without NO_COLOR, with Ctrl-D partway through a line, and left idle.
