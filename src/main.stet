// The command line, and all of the program's input and output.
import cli
import io
import ./level { Level, Preset, Rounds, StockLimit }
import ./report

// The Fragmented Warehouse: place crates in a byte heap, while an adversary wastes your space.
type Command =
  | auto(Choice)  // watch first fit play a game (the harbor, unless you name a level)

data Choice {
  level: Preset?,      // shed, depot, hangar or harbor
  stock: StockLimit?,  // a stock limit in bytes, in place of the level's
  rounds: Rounds?,     // a number of rounds, in place of the level's
}

Command is cli.Cli
Choice is cli.Cli { level as "LEVEL" }

fn Choice.to_level(self, usual: Preset) -> Level fails cli.Error {
  preset = (@level else usual).level
  rounds = @rounds else preset.rounds
  Level.of(@stock else preset.stock_limit, rounds) else fail cli.invalid(
    "warehouse",
    "for {rounds} rounds, --stock has to be a multiple of {1 << rounds}, twice the largest crate",
  )
}

fn run() {
  match cli.read<Command>("warehouse") {
    :auto(choice) => io.write_stdout(report.first_fit_game(choice.to_level(:harbor)))
  }
}

fn main() -> u8 {
  run() catch e {
    return match e {
      cli.Error(mistake) => cli.report(mistake)
      io.Error(problem) => io.report(1, "warehouse: {problem}")
    }
  }

  0
}
