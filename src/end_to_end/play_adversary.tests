// `play` against the adversary.
import server/scenarios { run_command }
import ../main { with_tool }

test "a game is played from standard input, and mistakes cost nothing" with scenarios {
  with_tool(() => {
    result = run_command("play", input: "fit 7\n6\nnonsense\n8\n9\n9\n")
    expect result.exit_code == 0 and result.stderr == ""
    expect result.stdout.contains(
      "> 6\nRefused: a crate of 1 byte at 6 would overlap the one at 6."
    )
    expect result.stdout.lines().last_items(3).join("\n") == """
      Floor needed: 13 bytes. Robson's bound: 13 bytes.
      Score: 1000 of 1000
      Perfect. No allocator could have done it in less.
      """
  })
}
