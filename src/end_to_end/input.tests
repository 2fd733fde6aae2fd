// How `play` reads and echoes its lines, from a file or a terminal.
import server/scenarios { becomes_true, run_command, start_command }
import ../main { with_manifest, with_tool }
import ../samples

test "moves that are separated by tabs are echoed legibly" with scenarios {
  with_tool(() => {
    expect run_command("play", input: "0\t1\t2\n").stdout
      .contains("> 0 1 2\nRound 1 of 3: 5 crates")
  })
}

test "what's echoed is safe to show, and plays the same game again" with scenarios {
  between = Char(u8(each(0..128)))
  with_tool(() => {
    record = run_command("play", input: "0{between}1\n").stdout
    expect record.chars.all(c => c == '\n' or not c.is_unsafe_to_print())

    echoed = record.lines().filter_map(line => line.strip_prefix("> "))
    expect run_command("play", input: echoed.join("\n")).stdout == record
  })
}

test "the end of the input leaves the game" with scenarios {
  with_tool(() => {
    result = run_command("play depot", input: "0 1")
    expect result.exit_code == 0
    expect result.stdout.ends_with("> quit\nYou left before the end, so there's no score.\n")
  })
}

test "the end of the input reads as `quit`, and the last line needs no newline" with scenarios {
  (arguments, ending) = (each("play", "play --manifest m.txt"), each("", "\n", "\nquit\n"))
  with_manifest(samples.tight_floor, () => {
    expect run_command(arguments, input: "0{ending}") == run_command(arguments, input: "0\nquit")
  })
}

test "on a terminal, each line is answered as it's typed" with scenarios {
  with_tool(() => {
    process = start_command("play", has_terminal: true)
    process.type_text("3\n")
    expect becomes_true(1s, () => process.terminal_output().contains("7 crates of 1 byte to place"))
    process.type_text("quit\n")
    expect process.wait_for_exit(1s) == 0
  })
}
