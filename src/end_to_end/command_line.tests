// Which command lines start a game, and how the others are refused.
import server/scenarios { run_command }
import ../main { expect_run, with_manifest, with_tool }

test "a game that can't be set up is refused" with scenarios {
  with_tool(() => {
    result = run_command("auto --stock 12 --rounds 3")
    expect result.exit_code == 2 and result.stderr.contains("a multiple of 8")
    expect run_command("auto --stock 3 --rounds 1").stderr.contains("for 1 round, --stock")
    for arguments in ["auto attic", "auto --stock 0", "auto --rounds 0", "auto --rounds 25"] {
      expect run_command(arguments).exit_code == 2
    }
  })
}

test "a stock limit has to suit the named level's rounds" with scenarios {
  with_tool(() => {
    result = run_command("play depot --stock 24")
    expect result.exit_code == 2 and result.stdout == ""
    expect result.stderr.contains("multiple of 16")
  })
}

test "options that don't go together are refused before the manifest is read" with scenarios {
  arguments = each(
    "{each("auto", "play")} {each("shed", "--stock 8", "--rounds 3")} --manifest missing.txt",
    "auto --manifest missing.txt --moves last",
    "play --manifest missing.txt --moves first",
    "{each("auto", "auto shed", "play")} --moves first",
  )

  with_tool(() => {
    result = run_command(arguments)
    expect result.exit_code == 2 and result.stdout == ""
  })
}

test "a faulty manifest is reported before anything is printed" with scenarios {
  command = each("play", "auto", "auto --moves first")
  (text, message) = each(
    ("floor 8\nin a 2\n\nout a\nout a\nin b 0\n", "line 5: no crate named a is on the floor"),
    (
      "floor 8\nin a 5\nin b 3\nout b\n# one byte too many\nin c 4\n",
      "line 6: the stock would be over its limit of 8 bytes",
    ),
    ("floor 8\n", "the manifest has no crates"),
  )

  with_manifest(text, () => {
    expect_run("{command} --manifest m.txt", exit_code: 2, stderr: "warehouse: {message}\n")
    result = run_command("{command} --manifest missing.txt")
    expect result.exit_code == 1 and result.stdout == "" and result.stderr.contains("missing.txt")
  })
}

test "a floor that's played by hand fits on a screen" with scenarios {
  with_tool(() => {
    lines = run_command("play --stock 64 --rounds 4").stdout.lines().map(line => line.size)
    expect lines.size <= 24 and lines.all(width => width <= 80)
    expect run_command("play harbor").exit_code == 2
  })
}

test "a manifest that's played by hand has a floor of up to 256 bytes" with scenarios {
  (floor_size, exit_code) = each((256, 0), (257, 2))
  with_manifest("floor {floor_size}\nin a 1", () => {
    result = run_command("play --manifest m.txt")
    expect result.exit_code == u8(exit_code) and result.stdout.is_empty() == (exit_code == 2)
  })
}
