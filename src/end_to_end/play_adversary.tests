// `play` against the adversary.
import server/scenarios { run_command }
import ../main { expect_run, with_tool }

test "the README's first game runs as shown" with scenarios {
  transcript = """
    THE FRAGMENTED WAREHOUSE
    Stock limit 8 bytes, 3 rounds, crates of up to 4 bytes.
    Type an address to put a crate down, or `help` for the rules.

    Round 1 of 3: 8 crates of 1 byte to place. Stock 0/8. Floor 0, bound 13.
       0 |  0   1   2   3   4   5   6   7   8   9  10  11  12  13  14  15 |
      16 | 16  17  18  19  20  21  22  23 |
    > 0 1 2 3 4 5 6 7
    Round 1 is over. The adversary picks 1, 3, 5... (*), keeps 4 and ships 4.
       0 |(--)[=*](--)[=*](--)[=*](--)[=*]  .   *   .   *   .   *   .   * |

    Round 2 of 3: 2 crates of 2 bytes to place. Stock 4/8. Floor 8, bound 13.
       0 |  0 [==]  2 [==]  4 [==]  6 [==]  8   9  10  11  12  13  14  15 |
      16 | 16  17  18  19  20  21  22  23 |
    > 8 10
    Round 2 is over. The adversary picks 3, 7, 11... (*), keeps 3 and ships 3.
       0 |  . (--)  . [=*]  . (--)  . [=*](------)[=====*]  .   .   .   * |

    Round 3 of 3: 1 crate of 4 bytes to place. Stock 4/8. Floor 12, bound 13.
       0 |  0   1   2 [==]  4   5   6 [==]  8   9 [======] 12  13  14  15 |
      16 | 16  17  18  19  20  21  22  23 |
    > 12
    The last round is over, and everything ships out.
       0 |  0   1   2 [==]  4   5   6 [==]  8   9 [======][==============]|
      16 | 16  17  18  19  20  21  22  23 |

    All 11 crates left with their bytes intact.
    Floor needed: 16 bytes. Robson's bound: 13 bytes.
    Score: 812 of 1000
    The bound can be met. Try again, and `scout` to see how the adversary decides.

    """
  with_tool(() => expect_run("play", transcript))
}

test "a game is played from standard input, and mistakes cost nothing" with scenarios {
  with_tool(() => {
    result = run_command("play", input: "fit 7\n6\nnonsense\n8\n9\n9\n")
    expect result.exit_code == 0 and result.stderr == ""
    expect result.stdout.contains(
      "> 6\nRefused: a crate of 1 byte at 6 would overlap the one at 6."
    )
    expect result.stdout.lines().last_items(3).join("\n") == """
      Floor needed: 13 bytes. Robson's bound: 13 bytes.
      Score: 1000 of 1000
      Perfect. No allocator could have done it in less.
      """
  })
}

test "refused addresses say why, and the game can still be perfect" with scenarios {
  transcript = """
    THE FRAGMENTED WAREHOUSE
    Stock limit 8 bytes, 3 rounds, crates of up to 4 bytes.
    Type an address to put a crate down, or `help` for the rules.

    Round 1 of 3: 8 crates of 1 byte to place. Stock 0/8. Floor 0, bound 13.
       0 |  0   1   2   3   4   5   6   7   8   9  10  11  12  13  14  15 |
      16 | 16  17  18  19  20  21  22  23 |
    > fit 7
    First fit chose 0 1 2 3 4 5 6.
    Round 1 of 3: 1 crate of 1 byte to place. Stock 7/8. Floor 7, bound 13.
       0 |[==][==][==][==][==][==][==]  7   8   9  10  11  12  13  14  15 |
      16 | 16  17  18  19  20  21  22  23 |
    > 6
    Refused: a crate of 1 byte at 6 would overlap the one at 6.
    > 24
    Refused: a crate of 1 byte at 24 would be off the floor, which is bytes 0 to 23.
    > 8 9
    Refused: this round has only 1 crate left.
    > north
    Type an address, or `help` for the commands.
    > 8
    Round 1 is over. The adversary picks 0, 2, 4... (*), keeps 5 and ships 3.
       0 |[=*](--)[=*](--)[=*](--)[=*]  . [=*]  .   *   .   *   .   *   . |

    Round 2 of 3: 1 crate of 2 bytes to place. Stock 5/8. Floor 9, bound 13.
       0 |[==]  1 [==]  3 [==]  5 [==]  7 [==]  9  10  11  12  13  14  15 |
      16 | 16  17  18  19  20  21  22  23 |
    > scout
    Each crate that's kept wastes 4 bytes, less its own size.
      Picking 0, 4, 8... wastes 9 bytes.
      Picking 2, 6, 10... wastes 6 bytes.
    The adversary picks the greater waste, or the second on a tie. So far, that's:
       0 |[=*]  . (--)  . [=*]  . (--)  . [=*]  .   .   .   *   .   .   . |
    > 9
    Round 2 is over. The adversary picks 0, 4, 8... (*), keeps 3 and ships 3.
       0 |[=*]  . (--)  . [=*]  . (--)  . [=*](------)  .   *   .   .   . |

    Round 3 of 3: 1 crate of 4 bytes to place. Stock 3/8. Floor 11, bound 13.
       0 |[==]  1   2   3 [==]  5   6   7 [==]  9  10  11  12  13  14  15 |
      16 | 16  17  18  19  20  21  22  23 |
    > 9
    The last round is over, and everything ships out.
       0 |[==]  1   2   3 [==]  5   6   7 [==][==============] 13  14  15 |
      16 | 16  17  18  19  20  21  22  23 |

    All 10 crates left with their bytes intact.
    Floor needed: 13 bytes. Robson's bound: 13 bytes.
    Score: 1000 of 1000
    Perfect. No allocator could have done it in less.

    """
  with_tool(() => expect_run("play", transcript))
}

test "help gives the rules, and a round with no crates passes by itself" with scenarios {
  transcript = """
    THE FRAGMENTED WAREHOUSE
    Stock limit 8 bytes, 3 rounds, crates of up to 4 bytes.
    Type an address to put a crate down, or `help` for the rules.

    Round 1 of 3: 8 crates of 1 byte to place. Stock 0/8. Floor 0, bound 13.
       0 |  0   1   2   3   4   5   6   7   8   9  10  11  12  13  14  15 |
      16 | 16  17  18  19  20  21  22  23 |
    > help
    Crates arrive in rounds of doubling size, and never move once they're down.
    Between rounds the adversary drops every other one of its positions, keeping
    the half that wastes more of your floor. Crates that cover a position stay,
    and the rest ship out. Use as little floor as you can, counting from byte 0.

      4        put the next crate down with its first byte at address 4
      4 6 9    put several down (if one is refused, they all are)
      fit      put the next crate in the lowest gap; also `fit 5` and `fit all`
      scout    see what the adversary would do if the round ended now
      peek     see the floor's real bytes, in hex
      paint    set free bytes to a hex value: `paint 4 dd`, or `paint 4 9 dd`
      look     draw the floor again
      help     show this
      quit     leave the game
    > 0 2 4 6 8 10 12 14
    Round 1 is over. The adversary picks 0, 2, 4... (*), keeps 8 and ships 0.
       0 |[=*]  . [=*]  . [=*]  . [=*]  . [=*]  . [=*]  . [=*]  . [=*]  . |

    Round 2 is over. The adversary picks 2, 6, 10... (*), keeps 4 and ships 4.
       0 |(--)  . [=*]  . (--)  . [=*]  . (--)  . [=*]  . (--)  . [=*]  . |

    Round 3 of 3: 1 crate of 4 bytes to place. Stock 4/8. Floor 15, bound 13.
       0 |  0   1 [==]  3   4   5 [==]  7   8   9 [==] 11  12  13 [==] 15 |
      16 | 16  17  18  19  20  21  22  23 |
    > scout
    This is the last round, so everything will ship out.
    > quit
    You left before the end, so there's no score.

    """
  with_tool(() => expect_run("play", transcript))
}

test "a player who leaves no gap is jammed, and scores 0" with scenarios {
  transcript = """
    THE FRAGMENTED WAREHOUSE
    Stock limit 16 bytes, 4 rounds, crates of up to 8 bytes.
    Type an address to put a crate down, or `help` for the rules.

    Round 1 of 4: 16 crates of 1 byte to place. Stock 0/16. Floor 0, bound 33.
       0 |  0   1   2   3   4   5   6   7   8   9  10  11  12  13  14  15 |
      16 | 16  17  18  19  20  21  22  23  24  25  26  27  28  29  30  31 |
      32 | 32  33  34  35  36  37  38  39  40  41  42  43  44  45  46  47 |
      48 | 48  49  50  51  52  53  54  55  56  57  58  59  60  61  62  63 |
    > 7 15 23 31 39 47 55 63 0 2 4 6 8 10 12 14
    Round 1 is over. The adversary picks 1, 3, 5... (*), keeps 8 and ships 8.
       0 |(--)  * (--)  * (--)  * (--)[=*](--)  * (--)  * (--)  * (--)[=*]|
      16 |  .   *   .   *   .   *   . [=*]  .   *   .   *   .   *   . [=*]|
      32 |  .   *   .   *   .   *   . [=*]  .   *   .   *   .   *   . [=*]|
      48 |  .   *   .   *   .   *   . [=*]  .   *   .   *   .   *   . [=*]|

    Round 2 of 4: 4 crates of 2 bytes to place. Stock 8/16. Floor 64, bound 33.
       0 |  0   1   2   3   4   5   6 [==]  8   9  10  11  12  13  14 [==]|
      16 | 16  17  18  19  20  21  22 [==] 24  25  26  27  28  29  30 [==]|
      32 | 32  33  34  35  36  37  38 [==] 40  41  42  43  44  45  46 [==]|
      48 | 48  49  50  51  52  53  54 [==] 56  57  58  59  60  61  62 [==]|
    > 0 4 8 12
    Round 2 is over. The adversary picks 3, 7, 11... (*), keeps 8 and ships 4.
       0 |(------)  .   * (------)  . [=*](------)  .   * (------)  . [=*]|
      16 |  .   .   .   *   .   .   . [=*]  .   .   .   *   .   .   . [=*]|
      32 |  .   .   .   *   .   .   . [=*]  .   .   .   *   .   .   . [=*]|
      48 |  .   .   .   *   .   .   . [=*]  .   .   .   *   .   .   . [=*]|

    Round 3 of 4: 2 crates of 4 bytes to place. Stock 8/16. Floor 64, bound 33.
       0 |  0   1   2   3   4   5   6 [==]  8   9  10  11  12  13  14 [==]|
      16 | 16  17  18  19  20  21  22 [==] 24  25  26  27  28  29  30 [==]|
      32 | 32  33  34  35  36  37  38 [==] 40  41  42  43  44  45  46 [==]|
      48 | 48  49  50  51  52  53  54 [==] 56  57  58  59  60  61  62 [==]|
    > 0 8
    Round 3 is over. The adversary picks 7, 15, 23... (*), keeps 8 and ships 2.
       0 |(--------------)  .   .   . [=*](--------------)  .   .   . [=*]|
      16 |  .   .   .   .   .   .   . [=*]  .   .   .   .   .   .   . [=*]|
      32 |  .   .   .   .   .   .   . [=*]  .   .   .   .   .   .   . [=*]|
      48 |  .   .   .   .   .   .   . [=*]  .   .   .   .   .   .   . [=*]|

    Round 4 of 4: 1 crate of 8 bytes to place. Stock 8/16. Floor 64, bound 33.
       0 |  0   1   2   3   4   5   6 [==]  8   9  10  11  12  13  14 [==]|
      16 | 16  17  18  19  20  21  22 [==] 24  25  26  27  28  29  30 [==]|
      32 | 32  33  34  35  36  37  38 [==] 40  41  42  43  44  45  46 [==]|
      48 | 48  49  50  51  52  53  54 [==] 56  57  58  59  60  61  62 [==]|
    Jammed! No gap on the floor can take a crate of 8 bytes.
    Score: 0 of 1000

    """
  with_tool(() => expect_run("play depot", transcript))
}
