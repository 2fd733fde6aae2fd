// The command line, and all of the program's input and output.
import cli
import io
import printf
import system
import terminal
import ./adversary_game { AdversaryGame }
import ./adversary_wording
import ./allocator { Allocator }
import ./any_game { AnyGame }
import ./first_fit
import ./level { Level, Preset, Rounds, StockLimit }
import ./manifest { Manifest }
import ./manifest_game { ManifestGame }
import ./manifest_wording
import ./picture { Palette }
import ./session { Session }

// The Fragmented Warehouse: place crates in a byte heap, while an adversary wastes your space.
type Command =
  | play(Choice)          // play by hand (the shed, unless you name a level)
  | auto(Choice, Detail)  // watch first fit play a game (the harbor, unless you name a level)

data Choice {
  level: Preset?,       // shed, depot, hangar or harbor
  stock: StockLimit?,   // a stock limit in bytes, in place of the level's
  rounds: Rounds?,      // a number of rounds, in place of the level's
  manifest: cli.File?,  // a file of your own crates, in place of the adversary's
}
  where manifest is none or (level is none and stock is none and rounds is none),
    "--manifest can't be used with a level, --stock or --rounds"

data Detail {
  moves: Allocator?,  // in place of a manifest's table, print this allocator's addresses
}

Command is cli.Cli
Choice is cli.Cli { level as "LEVEL", manifest as "--manifest FILE" }
Detail is cli.Cli { moves as "--moves NAME" }

fn Choice.to_level(self, usual: Preset) -> Level fails cli.Error {
  preset = (@level else usual).level
  rounds = @rounds else preset.rounds
  length = system.unquoted_line(rounds.with_noun("round", "rounds"))
  Level.of(@stock else preset.stock_limit, rounds) else fail cli.invalid(
    "warehouse",
    "for {length}, --stock has to be a multiple of {1 << rounds}, twice the largest crate",
  )
}

fn Choice.read_manifest(self) -> Frozen<Manifest>? {
  file = try @manifest
  Frozen.of(manifest.parse(io.read(file.path())))
}

fn output_palette() -> Palette {
  match terminal.palette(:output) {
    :plain | :no_color => :plain
    :ansi16 | :ansi256 | :true_color => :colored
  }
}

fn check_fits_on_screen(floor_size: Size) fails cli.Error {
  if floor_size > picture.bytes_per_screen {
    fail cli.invalid("warehouse", "that floor doesn't fit on a screen, so only `auto` can play it")
  }
}

fn Choice.to_hand_game(self) -> AnyGame {
  if @read_manifest() is some(workload) {
    check_fits_on_screen(workload.floor_size)
    return :manifest(ManifestGame.new(workload))
  }

  level = @to_level(:shed)
  check_fits_on_screen(level.floor_size())
  :adversary(AdversaryGame.new(level))
}

fn play(choice: Choice) {
  var session = Session.new(choice.to_hand_game(), output_palette()), input = io.stdin()
  io.write_stdout(session.welcome())
  while not session.is_over() {
    // A terminal echoes what's typed. Echoing a file's lines makes its game read the same way.
    io.write_stdout("> ")
    typed = input.read_line()
    line = if typed is some(bytes) { bytes.utf8_lossy() } else { "quit" }
    if typed is none or not Terminal.is_terminal(:input) {
      io.write_stdout("{printf.replace_control_chars(line.words().list().join(" "))}\n")
    }

    io.write_stdout(session.respond(line))
  }
}

fn auto(choice: Choice, moves: Allocator?) -> Text {
  match (choice.read_manifest(), moves) {
    (some(workload), some(allocator)) => manifest_wording.moves_to_type(workload, allocator)
    (some(workload), none) => manifest_wording.report(workload)
    (none, some(_)) => fail cli.invalid("warehouse", "--moves needs --manifest")
    (none, none) => adversary_wording.report(first_fit.play(choice.to_level(:harbor)))
  }
}

fn run() {
  // If cli printed the help, a failure to write it would end the program with 101.
  command = cli.read<Command>("warehouse", prints_help: false) catch e {
    if e.reason is not :help { fail e }
    for line in e.help { io.write_stdout("{line}\n") }
    return
  }

  match command {
    :play(choice) => play(choice)
    :auto(choice, detail) => io.write_stdout(auto(choice, detail.moves))
  }
}

fn main() -> u8 {
  run() catch e {
    return match e {
      cli.Error(mistake) => cli.report(mistake)
      manifest.Fault(fault) => io.report(2, "warehouse: {system.unquoted_line(fault.message())}")
      io.Error(problem) => io.report(1, "warehouse: {problem}")
    }
  }

  0
}
