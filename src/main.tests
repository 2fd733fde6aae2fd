// These tests run the real main on a simulated machine.
import server/scenarios { CommandResult, run_command }

fn with_tool(scene: fn()) { scenarios.run(main, autostart: false, scene) }

test "first fit plays the shed" with scenarios {
  expected = """
    Stock limit 8 bytes, 3 rounds, crates of up to 4 bytes.

    round  crate size  arrived  shipped out  floor needed
        1           1        8            4             8
        2           2        2            3            12
        3           4        1            4            16

    All 11 crates left with their bytes intact.
    Floor needed: 16 bytes. Robson's bound: 13 bytes.
    Score: 812 of 1000

    """
  with_tool(() => {
    expect run_command("auto shed") == CommandResult { stdout: expected }
    expect run_command("auto --stock 8 --rounds 3") == CommandResult { stdout: expected }
  })
}

test "first fit needs the stock limit, and half of it again for each doubling" with scenarios {
  rounds = each(1..=6)
  stock = each(1, 2, 3) << rounds
  with_tool(() => {
    output = run_command("auto --stock {stock} --rounds {rounds}").stdout
    expect output.contains("Floor needed: {stock + (rounds - 1) * stock / 2} bytes.")
  })
}

test "a game that can't be set up is refused" with scenarios {
  with_tool(() => {
    result = run_command("auto --stock 12 --rounds 3")
    expect result.exit_code == 2 and result.stderr.contains("a multiple of 8")
    for arguments in ["auto attic", "auto --stock 0", "auto --rounds 0", "auto --rounds 25"] {
      expect run_command(arguments).exit_code == 2
    }
  })
}
