// `auto` against the adversary.
import server/scenarios { run_command }
import ../main { expect_run, with_tool }

test "first fit plays the shed" with scenarios {
  expected = """
    Stock limit 8 bytes, 3 rounds, crates of up to 4 bytes.

    round  crate size  arrived  shipped out  floor needed
        1           1        8            4             8
        2           2        2            3            12
        3           4        1            4            16

    All 11 crates left with their bytes intact.
    Floor needed: 16 bytes. Robson's bound: 13 bytes.
    Score: 812 of 1000

    """
  with_tool(() => {
    expect_run("auto shed", expected)
    expect_run("auto --stock 8 --rounds 3", expected)
  })
}

test "first fit plays a level of your own" with scenarios {
  expected = """
    Stock limit 48 bytes, 4 rounds, crates of up to 8 bytes.

    round  crate size  arrived  shipped out  floor needed
        1           1       48           24            48
        2           2       12           18            72
        3           4        6           12            96
        4           8        3           15           120

    All 69 crates left with their bytes intact.
    Floor needed: 120 bytes. Robson's bound: 113 bytes.
    Score: 941 of 1000

    """
  with_tool(() => expect_run("auto --stock 48 --rounds 4", expected))
}

test "first fit needs the stock limit, and half of it again for each doubling" with scenarios {
  rounds = each(1..=6)
  stock = each(1, 2, 3) << rounds
  with_tool(() => {
    output = run_command("auto --stock {stock} --rounds {rounds}").stdout
    expect output.contains("Floor needed: {stock + (rounds - 1) * stock / 2} bytes.")
  })
}
