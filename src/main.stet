// The command line, and all of the program's input and output.
import cli
import io
import printf
import system
import terminal
import ./level { Level, Preset, Rounds, StockLimit }
import ./picture { Palette }
import ./report
import ./session { Session }

// The Fragmented Warehouse: place crates in a byte heap, while an adversary wastes your space.
type Command =
  | play(Choice)  // play by hand (the shed, unless you name a level)
  | auto(Choice)  // watch first fit play a game (the harbor, unless you name a level)

data Choice {
  level: Preset?,      // shed, depot, hangar or harbor
  stock: StockLimit?,  // a stock limit in bytes, in place of the level's
  rounds: Rounds?,     // a number of rounds, in place of the level's
}

Command is cli.Cli
Choice is cli.Cli { level as "LEVEL" }

fn Choice.to_level(self, usual: Preset) -> Level fails cli.Error {
  preset = (@level else usual).level
  rounds = @rounds else preset.rounds
  length = system.unquoted_line(rounds.with_noun("round", "rounds"))
  Level.of(@stock else preset.stock_limit, rounds) else fail cli.invalid(
    "warehouse",
    "for {length}, --stock has to be a multiple of {1 << rounds}, twice the largest crate",
  )
}

fn output_palette() -> Palette {
  match terminal.palette(:output) {
    :plain | :no_color => :plain
    :ansi16 | :ansi256 | :true_color => :colored
  }
}

fn play(level: Level) {
  if level.floor_size() > picture.largest_floor {
    fail cli.invalid("warehouse", "that floor doesn't fit on a screen, so only `auto` can play it")
  }

  var session = Session.new(level, output_palette()), input = io.stdin()
  io.write_stdout(session.welcome())
  while not session.is_over() {
    // A terminal echoes what's typed. Echoing a file's lines makes its game read the same way.
    io.write_stdout("> ")
    typed = input.read_line()
    line = if typed is some(bytes) { bytes.utf8_lossy() } else { "quit" }
    if typed is none or not Terminal.is_terminal(:input) {
      io.write_stdout("{printf.replace_control_chars(line.words().list().join(" "))}\n")
    }

    io.write_stdout(session.respond(line))
  }
}

fn run() {
  // If cli printed the help, a failure to write it would end the program with 101.
  command = cli.read<Command>("warehouse", prints_help: false) catch e {
    if e.reason is not :help { fail e }
    for line in e.help { io.write_stdout("{line}\n") }
    return
  }

  match command {
    :play(choice) => play(choice.to_level(:shed))
    :auto(choice) => io.write_stdout(report.first_fit_game(choice.to_level(:harbor)))
  }
}

fn main() -> u8 {
  run() catch e {
    return match e {
      cli.Error(mistake) => cli.report(mistake)
      io.Error(problem) => io.report(1, "warehouse: {problem}")
    }
  }

  0
}
