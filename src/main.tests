// Helpers that run the real main on a simulated machine. Its tests are in end_to_end/, by subject.
import server/scenarios { CommandResult, run_command, write_file }

pub fn with_tool(scene: fn()) { scenarios.run(main, autostart: false, scene) }

// The manifest is in m.txt.
pub fn with_manifest(text: Str, scene: fn()) {
  with_tool(() => {
    write_file("m.txt", text)
    scene()
  })
}

// Checks a whole run exactly. Its input is the transcript's lines that follow a prompt.
pub fn expect_run(arguments: Str, transcript: Str = "", exit_code: Int = 0, stderr: Str = "") {
  typed = transcript.lines().filter_map(line => line.strip_prefix("> "))
  expect run_command(arguments, input: typed.join("\n"))
    == CommandResult { exit_code, stdout: transcript, stderr }
}
