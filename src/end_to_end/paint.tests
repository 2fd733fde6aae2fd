// `paint` and `peek`, in both kinds of game.
import server/scenarios
import ../main { expect_run, with_manifest, with_tool }

test "crates are put down on paint" with scenarios {
  transcript = """
    THE FRAGMENTED WAREHOUSE
    Stock limit 8 bytes, 3 rounds, crates of up to 4 bytes.
    Type an address to put a crate down, or `help` for the rules.

    Round 1 of 3: 8 crates of 1 byte to place. Stock 0/8. Floor 0, bound 13.
       0 |  0   1   2   3   4   5   6   7   8   9  10  11  12  13  14  15 |
      16 | 16  17  18  19  20  21  22  23 |
    > paint 0 23 dd
    Crates are in brackets. Other bytes are unused or stale.
       0 | dd  dd  dd  dd  dd  dd  dd  dd  dd  dd  dd  dd  dd  dd  dd  dd |
      16 | dd  dd  dd  dd  dd  dd  dd  dd |
    > 0 2 17
    Round 1 of 3: 5 crates of 1 byte to place. Stock 3/8. Floor 18, bound 13.
       0 |[==]  1 [==]  3   4   5   6   7   8   9  10  11  12  13  14  15 |
      16 | 16 [==] 18  19  20  21  22  23 |
    > peek
    Crates are in brackets. Other bytes are unused or stale.
       0 |[c1] dd [70] dd  dd  dd  dd  dd  dd  dd  dd  dd  dd  dd  dd  dd |
      16 | dd [c9] dd  dd  dd  dd  dd  dd |
    > quit
    You left before the end, so there's no score.

    """
  with_tool(() => expect_run("play", transcript))
}

test "paint stays from round to round" with scenarios {
  transcript = """
    THE FRAGMENTED WAREHOUSE
    Stock limit 8 bytes, 3 rounds, crates of up to 4 bytes.
    Type an address to put a crate down, or `help` for the rules.

    Round 1 of 3: 8 crates of 1 byte to place. Stock 0/8. Floor 0, bound 13.
       0 |  0   1   2   3   4   5   6   7   8   9  10  11  12  13  14  15 |
      16 | 16  17  18  19  20  21  22  23 |
    > fit all
    First fit chose 0 1 2 3 4 5 6 7.
    Round 1 is over. The adversary picks 1, 3, 5... (*), keeps 4 and ships 4.
       0 |(--)[=*](--)[=*](--)[=*](--)[=*]  .   *   .   *   .   *   .   * |

    Round 2 of 3: 2 crates of 2 bytes to place. Stock 4/8. Floor 8, bound 13.
       0 |  0 [==]  2 [==]  4 [==]  6 [==]  8   9  10  11  12  13  14  15 |
      16 | 16  17  18  19  20  21  22  23 |
    > peek
    Crates are in brackets. Other bytes are unused or stale.
       0 | c1 [70] c9 [88] c4 [80] 3a [a5] 00  00  00  00  00  00  00  00 |
    > paint 0 Ab
    Crates are in brackets. Other bytes are unused or stale.
       0 | ab [70] c9 [88] c4 [80] 3a [a5] 00  00  00  00  00  00  00  00 |
    > paint 4 10
    Crates are in brackets. Other bytes are unused or stale.
       0 | ab [70] c9 [88] 10 [80] 3a [a5] 00  00  00  00  00  00  00  00 |
    > paint 9 17 EE
    Crates are in brackets. Other bytes are unused or stale.
       0 | ab [70] c9 [88] 10 [80] 3a [a5] 00  ee  ee  ee  ee  ee  ee  ee |
      16 | ee  ee  00  00  00  00  00  00 |
    > paint 16 16 07
    Crates are in brackets. Other bytes are unused or stale.
       0 | ab [70] c9 [88] 10 [80] 3a [a5] 00  ee  ee  ee  ee  ee  ee  ee |
      16 | 07  ee  00  00  00  00  00  00 |
    > fit all
    First fit chose 8 10.
    Round 2 is over. The adversary picks 3, 7, 11... (*), keeps 3 and ships 3.
       0 |  . (--)  . [=*]  . (--)  . [=*](------)[=====*]  .   .   .   * |

    Round 3 of 3: 1 crate of 4 bytes to place. Stock 4/8. Floor 12, bound 13.
       0 |  0   1   2 [==]  4   5   6 [==]  8   9 [======] 12  13  14  15 |
      16 | 16  17  18  19  20  21  22  23 |
    > peek
    Crates are in brackets. Other bytes are unused or stale.
       0 | ab  70  c9 [88] 10  80  3a [a5] 4e  95 [88  e8] ee  ee  ee  ee |
      16 | 07  ee  00  00  00  00  00  00 |
    > fit all
    First fit chose 12.
    The last round is over, and everything ships out.
       0 |  0   1   2 [==]  4   5   6 [==]  8   9 [======][==============]|
      16 | 16  17  18  19  20  21  22  23 |

    All 11 crates left with their bytes intact.
    Floor needed: 16 bytes. Robson's bound: 13 bytes.
    Score: 812 of 1000
    The bound can be met. Try again, and `scout` to see how the adversary decides.

    """
  with_tool(() => expect_run("play", transcript))
}

test "only peek reaches the furthest paint" with scenarios {
  transcript = """
    THE FRAGMENTED WAREHOUSE
    Stock limit 16 bytes, 4 rounds, crates of up to 8 bytes.
    Type an address to put a crate down, or `help` for the rules.

    Round 1 of 4: 16 crates of 1 byte to place. Stock 0/16. Floor 0, bound 33.
       0 |  0   1   2   3   4   5   6   7   8   9  10  11  12  13  14  15 |
      16 | 16  17  18  19  20  21  22  23  24  25  26  27  28  29  30  31 |
      32 | 32  33  34  35  36  37  38  39  40  41  42  43  44  45  46  47 |
      48 | 48  49  50  51  52  53  54  55  56  57  58  59  60  61  62  63 |
    > 0 1
    Round 1 of 4: 14 crates of 1 byte to place. Stock 2/16. Floor 2, bound 33.
       0 |[==][==]  2   3   4   5   6   7   8   9  10  11  12  13  14  15 |
      16 | 16  17  18  19  20  21  22  23  24  25  26  27  28  29  30  31 |
      32 | 32  33  34  35  36  37  38  39  40  41  42  43  44  45  46  47 |
      48 | 48  49  50  51  52  53  54  55  56  57  58  59  60  61  62  63 |
    > paint 32 00
    Crates are in brackets. Other bytes are unused or stale.
       0 |[c1][70] 00  00  00  00  00  00  00  00  00  00  00  00  00  00 |
      16 | 00  00  00  00  00  00  00  00  00  00  00  00  00  00  00  00 |
      32 | 00  00  00  00  00  00  00  00  00  00  00  00  00  00  00  00 |
    > scout
    Each crate that's kept wastes 2 bytes, less its own size.
      Picking 0, 2, 4... wastes 1 byte.
      Picking 1, 3, 5... wastes 1 byte.
    The adversary picks the greater waste, or the second on a tie. So far, that's:
       0 |(--)[=*]  .   *   .   *   .   *   .   *   .   *   .   *   .   * |
    > look
    Round 1 of 4: 14 crates of 1 byte to place. Stock 2/16. Floor 2, bound 33.
       0 |[==][==]  2   3   4   5   6   7   8   9  10  11  12  13  14  15 |
      16 | 16  17  18  19  20  21  22  23  24  25  26  27  28  29  30  31 |
      32 | 32  33  34  35  36  37  38  39  40  41  42  43  44  45  46  47 |
      48 | 48  49  50  51  52  53  54  55  56  57  58  59  60  61  62  63 |
    > paint 2 3 ff
    Crates are in brackets. Other bytes are unused or stale.
       0 |[c1][70] ff  ff  00  00  00  00  00  00  00  00  00  00  00  00 |
      16 | 00  00  00  00  00  00  00  00  00  00  00  00  00  00  00  00 |
      32 | 00  00  00  00  00  00  00  00  00  00  00  00  00  00  00  00 |
    > peek
    Crates are in brackets. Other bytes are unused or stale.
       0 |[c1][70] ff  ff  00  00  00  00  00  00  00  00  00  00  00  00 |
      16 | 00  00  00  00  00  00  00  00  00  00  00  00  00  00  00  00 |
      32 | 00  00  00  00  00  00  00  00  00  00  00  00  00  00  00  00 |
    > quit
    You left before the end, so there's no score.

    """
  with_tool(() => expect_run("play depot", transcript))
}

test "a manifest's floor is painted between its crates" with scenarios {
  transcript = """
    THE FRAGMENTED WAREHOUSE
    Floor of 11 bytes, 6 crates, peak stock 9 bytes.
    Type an address to put a crate down, or `help` for the rules.

    Round 1 of 2: list (4), b (1), map (3), B (1) to place. Stock 0. Floor 0, peak 9.
       0 |  0   1   2   3   4   5   6   7   8   9  10 |
    > fit all
    First fit chose 0 4 5 8.
    Round 1 is over. Shipped out: map, list.

    Round 2 of 2: x7 (2), list (4) to place. Stock 2. Floor 9, peak 9.
       0 |  0   1   2   3 [b=]  5   6   7 [B=]  9  10 |
    > paint 0 3 dd
    Crates are in brackets. Other bytes are unused or stale.
       0 | dd  dd  dd  dd [70] c9  ce  95 [88] 00  00 |
    > paint 5 7 dd
    Crates are in brackets. Other bytes are unused or stale.
       0 | dd  dd  dd  dd [70] dd  dd  dd [88] 00  00 |
    > paint 9 11 dd
    Refused: the floor is bytes 0 to 10.
    > 5
    Round 2 of 2: list (4) to place. Stock 4. Floor 9, peak 9.
       0 |  0   1   2   3 [b=][x7====]  7 [B=]  9  10 |
    > peek
    Crates are in brackets. Other bytes are unused or stale.
       0 | dd  dd  dd  dd [70][c4  8c] dd [88] 00  00 |
    > 0
    The last round is over, and everything ships out.
       0 |[li============][b=][x7====]  7 [B=]  9  10 |

    All 6 crates left with their bytes intact.
    Floor needed: 9 bytes. Peak stock: 9 bytes.
    Score: 1000 of 1000

    allocator      floor needed  score
        first  jammed at line 9      0
         best                 9   1000
        worst  jammed at line 9      0
         next  jammed at line 9      0

    """
  text = "floor 11\nin list 4\nin b 1\nin map 3\nin B 1\nout map\nout list\nin x7 2\nin list 4\n"
  with_manifest(text, () => expect_run("play --manifest m.txt", transcript))
}

test "paint adds nothing to the floor that one crate needed" with scenarios {
  transcript = """
    THE FRAGMENTED WAREHOUSE
    Floor of 35 bytes, 1 crate, peak stock 3 bytes.
    Type an address to put a crate down, or `help` for the rules.

    Round 1 of 1: only (3) to place. Stock 0. Floor 0, peak 3.
       0 |  0   1   2   3   4   5   6   7   8   9  10  11  12  13  14  15 |
      16 | 16  17  18  19  20  21  22  23  24  25  26  27  28  29  30  31 |
      32 | 32  33  34 |
    > paint 1 34 5a
    Crates are in brackets. Other bytes are unused or stale.
       0 | 00  5a  5a  5a  5a  5a  5a  5a  5a  5a  5a  5a  5a  5a  5a  5a |
      16 | 5a  5a  5a  5a  5a  5a  5a  5a  5a  5a  5a  5a  5a  5a  5a  5a |
      32 | 5a  5a  5a |
    > 0
    The last round is over, and everything ships out.
       0 |[on========]  3   4   5   6   7   8   9  10  11  12  13  14  15 |
      16 | 16  17  18  19  20  21  22  23  24  25  26  27  28  29  30  31 |
      32 | 32  33  34 |

    The crate left with its bytes intact.
    Floor needed: 3 bytes. Peak stock: 3 bytes.
    Score: 1000 of 1000

    allocator  floor needed  score
        first             3   1000
         best             3   1000
        worst             3   1000
         next             3   1000

    """
  with_manifest("floor 35\nin only 3\n", () => expect_run("play --manifest m.txt", transcript))
}

test "paint that's refused or not understood changes nothing" with scenarios {
  transcript = """
    THE FRAGMENTED WAREHOUSE
    Stock limit 8 bytes, 3 rounds, crates of up to 4 bytes.
    Type an address to put a crate down, or `help` for the rules.

    Round 1 of 3: 8 crates of 1 byte to place. Stock 0/8. Floor 0, bound 13.
       0 |  0   1   2   3   4   5   6   7   8   9  10  11  12  13  14  15 |
      16 | 16  17  18  19  20  21  22  23 |
    > paint 20 24 dd
    Refused: the floor is bytes 0 to 23.
    > paint -1 dd
    Refused: the floor is bytes 0 to 23.
    > paint 24 3 dd
    Refused: the floor is bytes 0 to 23.
    > paint 9 4 dd
    Refused: the first address is above the last.
    > paint
    Type an address, or `help` for the commands.
    > paint 4
    Type an address, or `help` for the commands.
    > paint 4 d
    Type an address, or `help` for the commands.
    > paint 4 100
    Type an address, or `help` for the commands.
    > paint 4 0xdd
    Type an address, or `help` for the commands.
    > paint 4 gg
    Type an address, or `help` for the commands.
    > paint 1 2 3 dd
    Type an address, or `help` for the commands.
    > peek
    Crates are in brackets. Other bytes are unused or stale.
       0 | 00  00  00  00  00  00  00  00  00  00  00  00  00  00  00  00 |
    > quit
    You left before the end, so there's no score.

    """
  with_tool(() => expect_run("play", transcript))
}

test "paint that touches crates is refused for the lowest, by its first address" with scenarios {
  transcript = """
    THE FRAGMENTED WAREHOUSE
    Floor of 12 bytes, 3 crates, peak stock 7 bytes.
    Type an address to put a crate down, or `help` for the rules.

    Round 1 of 1: hi (3), lo (3), z (1) to place. Stock 0. Floor 0, peak 7.
       0 |  0   1   2   3   4   5   6   7   8   9  10  11 |
    > 8 2
    Round 1 of 1: z (1) to place. Stock 6. Floor 11, peak 7.
       0 |  0   1 [lo========]  5   6   7 [hi========] 11 |
    > paint 0 11 dd
    Refused: that would paint over the crate at 2.
    > paint 4 9 dd
    Refused: that would paint over the crate at 2.
    > paint 5 8 dd
    Refused: that would paint over the crate at 8.
    > paint 10 dd
    Refused: that would paint over the crate at 8.
    > quit
    You left before the end, so there's no score.

    """
  with_manifest(
    "floor 12\nin hi 3\nin lo 3\nin z 1\n",
    () => expect_run("play --manifest m.txt", transcript),
  )
}
