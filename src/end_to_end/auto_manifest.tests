// `auto --manifest`: the allocators' table, and then `--moves`.
import server/scenarios
import ../main { expect_run, with_manifest }
import ../samples

test "four allocators are compared on a manifest" with scenarios {
  expected = """
    Floor of 64 bytes, 11 crates, peak stock 25 bytes.

    allocator  floor needed  score
        first            31    806
         best            25   1000
        worst            28    892
         next            26    961

    """
  with_manifest(samples.three_gaps, () => expect_run("auto --manifest m.txt", expected))
}

test "crates leave in the order that they came" with scenarios {
  expected = """
    Floor of 268,435,456 bytes, 21 crates, peak stock 2,000 bytes.

    allocator  floor needed  score
        first         2,000   1000
         best         2,000   1000
        worst         2,000   1000
         next         2,000   1000

    """
  with_manifest(samples.queue(), () => expect_run("auto --manifest m.txt", expected))
}

test "crates leave from all over the floor, and others take their places" with scenarios {
  expected = """
    Floor of 268,435,456 bytes, 75 crates, peak stock 275 bytes.

    allocator  floor needed  score
        first           301    913
         best           284    968
        worst           316    870
         next           301    913

    """
  with_manifest(samples.churn(), () => expect_run("auto --manifest m.txt", expected))
}

test "an allocator that jams shows the arrival's line" with scenarios {
  expected = "Floor of 11 bytes, 6 crates, peak stock 9 bytes.\n\n{samples.tight_table}"
  with_manifest(samples.tight_floor, () => expect_run("auto --manifest m.txt", expected))
}

test "a comb of gaps that are just too small jams every allocator" with scenarios {
  expected = """
    Floor of 1,504 bytes, 15 crates, peak stock 1,005 bytes.

    allocator       floor needed  score
        first  jammed at line 21      0
         best  jammed at line 21      0
        worst  jammed at line 21      0
         next  jammed at line 21      0

    """
  with_manifest(samples.comb(1504), () => expect_run("auto --manifest m.txt", expected))
}

test "an allocator's moves have a line for each round, up to any jam" with scenarios {
  (text, name, moves) = each(
    (samples.three_gaps[..], "worst", "0 7 8 16 17 19\n8 20 0 1 10\n"),
    (samples.four_rounds[..], "next", "0 2 3 5 9\n5\n3 5\n0\n"),
    (samples.tight_floor, "first", "0 4 5 8\n0\n"),
    ("floor 3\nin a 1\nin b 1\nout a\nin c 2\nout b\nin d 1", "best", "0 1\n"),
  )

  with_manifest(text, () => expect_run("auto --manifest m.txt --moves {name}", moves))
}

test "next fit goes round and round a floor that churns" with scenarios {
  first_round = "0 1 3 6 10 15 21 28 36 45 55 56 58 61 65 70 76 83 91 100 110 111 113 116 "
    + "120 125 131 138 146 155 165 166 168 171 175 180 186 193 201 210 "
    + "220 221 223 226 230 235 241 248 256 265\n"
  later_rounds =
    "0 100 102 105 131 201 28 275 283 3 4 45 48 65 76 146 248 292 10 11 52 116 180 193 265\n"
  expected = first_round + later_rounds.replace(" ", "\n")
  with_manifest(samples.churn(), () => expect_run("auto --manifest m.txt --moves next", expected))
}

test "best fit fills a comb's gaps once the floor's end is full" with scenarios {
  text = samples.comb(1505) + "out c3\nin e 100\nin f 60\nin g 40\nin h 300\n"
  expected = "0 100 200 300 400 500 600 700 800 900\n1000 1101 1202 1303 1404\n0 600 660 200\n"
  with_manifest(text, () => expect_run("auto --manifest m.txt --moves best", expected))
}
