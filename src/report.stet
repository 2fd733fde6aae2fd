// Results in words and numbers.
import unicode
import ./adversary { Positions }
import ./allocator { Allocator }
import ./any_game { AnyGame }
import ./first_fit { Playthrough }
import ./floor { PaintRefusal }
import ./level { Level }
import ./manifest { Manifest }
import ./manifest_game { ManifestGame }
import ./moves { LineRefusal }
import ./scoring { perfect_score }

pub fn bytes(count: Int) -> Text { count.with_noun("byte", "bytes") }

pub fn positions(chosen: Positions) -> Text {
  [0, 1, 2].map(i => "{chosen.offset + i * chosen.spacing}").join(", ") + "..."
}

pub fn heading(level: Level) -> Text {
  "Stock limit {bytes(level.stock_limit)}, {level.rounds.with_noun("round", "rounds")}, "
    + "crates of up to {bytes(level.largest_crate())}.\n"
}

pub fn fitted(addresses: [Size]) -> Text {
  "First fit chose {addresses.map(at => "{at}").join(" ")}.\n"
}

pub fn why_not_placed(game: AnyGame, reason: LineRefusal) -> Text {
  refused_because(match reason {
    :too_many => "this round has only {game.waiting().with_noun("crate", "crates")} left"
    :no_gap_left(at, size) => "no gap would be left for {crate_at(at, size)}"
    :misplaced(at, size, :off_the_floor) =>
      "{crate_at(at, size)} would be off the floor, which is {floor_range(game)}"
    :misplaced(at, size, :overlaps(other)) =>
      "{crate_at(at, size)} would overlap the one at {other.at}"
  })
}

pub fn why_not_painted(game: AnyGame, reason: PaintRefusal) -> Text {
  refused_because(match reason {
    :off_the_floor => "the floor is {floor_range(game)}"
    :backwards => "the first address is above the last"
    :covered_by(crate) => "that would paint over the crate at {crate.at}"
  })
}

fn refused_because(problem: Str) -> Text { "Refused: {problem}.\n" }

fn crate_at(at: Int, size: Size) -> Text { "a crate of {bytes(size)} at {at}" }

fn floor_range(game: AnyGame) -> Text { "bytes 0 to {game.floor().bytes.size - 1}" }

// How a game that has ended turned out.
pub fn outcome(game: AnyGame) -> Text {
  score = game.score() else panic("the game has ended")
  story = if game.phase() is :jammed {
    "Jammed! No gap on the floor can take a crate of {bytes(game.crate_size())}.\n"
  } else {
    yardstick = match game {
      :adversary(ended) => "Robson's bound: {bytes(ended.level.bound())}"
      :manifest(ended) => "Peak stock: {bytes(ended.manifest.peak)}"
    }

    "{all_intact(game.floor().arrivals)}Floor needed: {bytes(game.floor().needed)}. {yardstick}.\n"
  }

  "{story}Score: {score} of {perfect_score}\n"
}

fn all_intact(crates: Size) -> Text {
  if crates == 1 { return "The crate left with its bytes intact.\n" }
  "All {crates.with_commas()} crates left with their bytes intact.\n"
}

// Reports on each round of a game that first fit has played.
pub fn first_fit_game(take played: Playthrough) -> Text uses nothing {
  claim terminates

  Playthrough { game, rounds } = take played
  var rows: List<List<Text>> = [["round", "crate size", "arrived", "shipped out", "floor needed"]]
  for tally in rounds {
    numbers = [tally.round, tally.crate_size, tally.arrived, tally.shipped, tally.floor_needed]
    rows.push(numbers.map(n => n.with_commas()))
  }

  level = game.level
  columns = unicode.format_table(rows, [unicode.Align.right; 5])
  "{heading(level)}\n{columns}\n{outcome(:adversary(game))}"
}

pub fn manifest_heading(manifest: Manifest) -> Text {
  "Floor of {bytes(manifest.floor_size)}, {manifest.arrivals.size.with_noun("crate", "crates")}, "
    + "peak stock {bytes(manifest.peak)}.\n"
}

// The names of the crates that ship out after this round.
pub fn leaving(game: ManifestGame) -> Text {
  game.leaving().map(number => game.manifest.arrivals[number].name).join(", ")
}

// Has each allocator play the manifest, and makes a table of how they did.
pub fn comparison(manifest: Frozen<Manifest>) -> Text uses nothing {
  claim terminates

  var rows: List<List<Text>> = [["allocator", "floor needed", "score"]]
  for allocator in Allocator.all {
    game = allocator.play(manifest).game
    score = game.score() else panic("the game has ended")
    needed = if game.phase is :jammed {
      "jammed at line {game.queue()[0].line}"
    } else {
      game.floor.needed.with_commas()
    }

    rows.push([allocator.name, needed, "{score}"])
  }

  unicode.format_table(rows, [unicode.Align.right; 3])
}

// An allocator's addresses, as a player would type them: a line for each round, up to any jam.
pub fn moves_to_type(manifest: Frozen<Manifest>, allocator: Allocator) -> Text uses nothing {
  claim terminates

  addresses = allocator.play(manifest).addresses
  var text = ""
  for round in manifest.rounds {
    if round.first >= addresses.size { break }
    placed = addresses[round.first..min(round.end, addresses.size)]
    text.add("{placed.map(at => "{at}").join(" ")}\n")
  }

  text
}
