// These tests run the real main on a simulated machine.
import server/scenarios { CommandResult, becomes_true, run_command, start_command, write_file }
import ./samples

pub fn with_tool(scene: fn()) { scenarios.run(main, autostart: false, scene) }

// The manifest is in m.txt.
pub fn with_manifest(text: Str, scene: fn()) {
  with_tool(() => {
    write_file("m.txt", text)
    scene()
  })
}

// Checks a whole run exactly. Its input is the transcript's lines that follow a prompt.
pub fn expect_run(arguments: Str, transcript: Str = "", exit_code: Int = 0, stderr: Str = "") {
  typed = transcript.lines().filter_map(line => line.strip_prefix("> "))
  expect run_command(arguments, input: typed.join("\n"))
    == CommandResult { exit_code, stdout: transcript, stderr }
}

test "a game that can't be set up is refused" with scenarios {
  with_tool(() => {
    result = run_command("auto --stock 12 --rounds 3")
    expect result.exit_code == 2 and result.stderr.contains("a multiple of 8")
    expect run_command("auto --stock 3 --rounds 1").stderr.contains("for 1 round, --stock")
    for arguments in ["auto attic", "auto --stock 0", "auto --rounds 0", "auto --rounds 25"] {
      expect run_command(arguments).exit_code == 2
    }
  })
}

test "a game is played from standard input, and mistakes cost nothing" with scenarios {
  with_tool(() => {
    result = run_command("play", input: "fit 7\n6\nnonsense\n8\n9\n9\n")
    expect result.exit_code == 0 and result.stderr == ""
    expect result.stdout.contains(
      "> 6\nRefused: a crate of 1 byte at 6 would overlap the one at 6."
    )
    expect result.stdout.lines().last_items(3).join("\n") == """
      Floor needed: 13 bytes. Robson's bound: 13 bytes.
      Score: 1000 of 1000
      Perfect. No allocator could have done it in less.
      """
  })
}

test "moves that are separated by tabs are echoed legibly" with scenarios {
  with_tool(() => {
    expect run_command("play", input: "0\t1\t2\n").stdout
      .contains("> 0 1 2\nRound 1 of 3: 5 crates")
  })
}

test "what's echoed is safe to show, and plays the same game again" with scenarios {
  between = Char(u8(each(0..128)))
  with_tool(() => {
    record = run_command("play", input: "0{between}1\n").stdout
    expect record.chars.all(c => c == '\n' or not c.is_unsafe_to_print())

    echoed = record.lines().filter_map(line => line.strip_prefix("> "))
    expect run_command("play", input: echoed.join("\n")).stdout == record
  })
}

test "the end of the input leaves the game" with scenarios {
  with_tool(() => {
    result = run_command("play depot", input: "0 1")
    expect result.exit_code == 0
    expect result.stdout.ends_with("> quit\nYou left before the end, so there's no score.\n")
  })
}

test "the end of the input reads as `quit`, and the last line needs no newline" with scenarios {
  (arguments, ending) = (each("play", "play --manifest m.txt"), each("", "\n", "\nquit\n"))
  with_manifest(samples.tight_floor, () => {
    expect run_command(arguments, input: "0{ending}") == run_command(arguments, input: "0\nquit")
  })
}

test "on a terminal, each line is answered as it's typed" with scenarios {
  with_tool(() => {
    process = start_command("play", has_terminal: true)
    process.type_text("3\n")
    expect becomes_true(1s, () => process.terminal_output().contains("7 crates of 1 byte to place"))
    process.type_text("quit\n")
    expect process.wait_for_exit(1s) == 0
  })
}

test "a floor that's played by hand fits on a screen" with scenarios {
  with_tool(() => {
    lines = run_command("play --stock 64 --rounds 4").stdout.lines().map(line => line.size)
    expect lines.size <= 24 and lines.all(width => width <= 80)
    expect run_command("play harbor").exit_code == 2
  })
}

test "a faulty manifest is reported before anything is printed" with scenarios {
  command = each("play", "auto", "auto --moves first")
  (text, message) = each(
    ("floor 8\nin a 2\n\nout a\nout a\nin b 0\n", "line 5: no crate named a is on the floor"),
    (
      "floor 8\nin a 5\nin b 3\nout b\n# one byte too many\nin c 4\n",
      "line 6: the stock would be over its limit of 8 bytes",
    ),
    ("floor 8\n", "the manifest has no crates"),
  )

  with_manifest(text, () => {
    expect_run("{command} --manifest m.txt", exit_code: 2, stderr: "warehouse: {message}\n")
    result = run_command("{command} --manifest missing.txt")
    expect result.exit_code == 1 and result.stdout == "" and result.stderr.contains("missing.txt")
  })
}

test "options that don't go together are refused before the manifest is read" with scenarios {
  arguments = each(
    "{each("auto", "play")} {each("shed", "--stock 8", "--rounds 3")} --manifest missing.txt",
    "auto --manifest missing.txt --moves last",
    "play --manifest missing.txt --moves first",
    "{each("auto", "auto shed", "play")} --moves first",
  )

  with_tool(() => {
    result = run_command(arguments)
    expect result.exit_code == 2 and result.stdout == ""
  })
}

test "a manifest is played by hand, and then the allocators' table is shown" with scenarios {
  transcript = """
    THE FRAGMENTED WAREHOUSE
    Floor of 11 bytes, 6 crates, peak stock 9 bytes.
    Type an address to put a crate down, or `help` for the rules.

    Round 1 of 2: list (4), b (1), map (3), B (1) to place. Stock 0. Floor 0, peak 9.
       0 |  0   1   2   3   4   5   6   7   8   9  10 |
    > 0 4 3
    Refused: a crate of 3 bytes at 3 would overlap the one at 0.
    > 0 4 5 8 9
    Refused: this round has only 4 crates left.
    > fit 2
    First fit chose 0 4.
    Round 1 of 2: map (3), B (1) to place. Stock 5. Floor 5, peak 9.
       0 |[li============][b=]  5   6   7   8   9  10 |
    > scout
    Shipping out after this round: map, list.
    > 5 8
    Round 1 is over. Shipped out: map, list.

    Round 2 of 2: x7 (2), list (4) to place. Stock 2. Floor 9, peak 9.
       0 |  0   1   2   3 [b=]  5   6   7 [B=]  9  10 |
    > 5 0
    The last round is over, and everything ships out.
       0 |[li============][b=][x7====]  7 [B=]  9  10 |

    All 6 crates left with their bytes intact.
    Floor needed: 9 bytes. Peak stock: 9 bytes.
    Score: 1000 of 1000


    """
  with_manifest(
    samples.tight_floor,
    () => expect_run("play --manifest m.txt", transcript + samples.tight_table),
  )
}

test "the allocators' table follows a jam too" with scenarios {
  transcript = """
    THE FRAGMENTED WAREHOUSE
    Floor of 11 bytes, 6 crates, peak stock 9 bytes.
    Type an address to put a crate down, or `help` for the rules.

    Round 1 of 2: list (4), b (1), map (3), B (1) to place. Stock 0. Floor 0, peak 9.
       0 |  0   1   2   3   4   5   6   7   8   9  10 |
    > fit all
    First fit chose 0 4 5 8.
    Round 1 is over. Shipped out: map, list.

    Round 2 of 2: x7 (2), list (4) to place. Stock 2. Floor 9, peak 9.
       0 |  0   1   2   3 [b=]  5   6   7 [B=]  9  10 |
    > fit all
    First fit chose 0.
    Round 2 of 2: list (4) to place. Stock 4. Floor 9, peak 9.
       0 |[x7====]  2   3 [b=]  5   6   7 [B=]  9  10 |
    Jammed! No gap on the floor can take a crate of 4 bytes.
    Score: 0 of 1000


    """
  with_manifest(
    samples.tight_floor,
    () => expect_run("play --manifest m.txt", transcript + samples.tight_table),
  )
}

test "a manifest that's played by hand has a floor of up to 256 bytes" with scenarios {
  (floor_size, exit_code) = each((256, 0), (257, 2))
  with_manifest("floor {floor_size}\nin a 1", () => {
    result = run_command("play --manifest m.txt")
    expect result.exit_code == u8(exit_code) and result.stdout.is_empty() == (exit_code == 2)
  })
}
