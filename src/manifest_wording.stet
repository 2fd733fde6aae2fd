// All the words that are only used on a manifest, by `play` and by `auto`.
import unicode
import ./allocator { Allocator }
import ./manifest { Manifest }
import ./manifest_game { ManifestGame }
import ./picture { Palette }
import ./wording { Topic, bytes }

const rules = """
  Crates arrive and leave as the manifest says, and never move once they're
  down. Each run of arrivals is a round. Use as little floor as you can,
  counting from byte 0. Your score is 1000 times the peak stock, divided by the
  floor that you needed, or 0 if a crate fits nowhere. Not every manifest allows
  1000, so try to beat the four allocators, whose scores follow yours.

  """

pub fn tell(game: ManifestGame, topic: Topic, palette: Palette) -> Text {
  match topic {
    :heading => heading(game.manifest.value)
    :help => wording.help(rules, scout: "see which crates ship out after this round")
    :progress => progress(game)
    :plan => picture.draw(game.floor(), :labeled_plan(game.manifest), palette)
    :scouting => "Shipping out after this round: {leaving(game)}.\n"
    :shipment => "Round {game.round} is over. Shipped out: {leaving(game)}.\n\n"
    :yardstick => "Peak stock: {bytes(game.manifest.peak)}"
    :afterword => "\n{comparison(game.manifest)}"
  }
}

// Reports on how each allocator does.
pub fn report(manifest: Frozen<Manifest>) -> Text {
  "{heading(manifest.value)}\n{comparison(manifest)}"
}

// An allocator's addresses, as a player would type them: a line for each round, up to any jam.
pub fn moves_to_type(manifest: Frozen<Manifest>, allocator: Allocator) -> Text uses nothing {
  claim terminates

  addresses = allocator.play(manifest).addresses
  var text = ""
  for round in manifest.rounds {
    if round.first >= addresses.size { break }
    placed = addresses[round.first..min(round.end, addresses.size)]
    text.add("{placed.map(at => "{at}").join(" ")}\n")
  }

  text
}

fn heading(manifest: Manifest) -> Text {
  "Floor of {bytes(manifest.floor_size)}, {manifest.arrivals.size.with_noun("crate", "crates")}, "
    + "peak stock {bytes(manifest.peak)}.\n"
}

fn progress(game: ManifestGame) -> Text {
  crates = game.queue().map(crate => "{crate.name} ({crate.size})").join(", ")
  "Round {game.round} of {game.manifest.rounds.size}: {crates} to place. "
    + "Stock {game.floor().stock}. Floor {game.floor().needed}, peak {game.manifest.peak}.\n"
}

// The names of the crates that ship out after this round.
fn leaving(game: ManifestGame) -> Text {
  game.leaving().map(number => game.manifest.arrivals[number].name).join(", ")
}

// Has each allocator play the manifest, and makes a table of how they did.
fn comparison(manifest: Frozen<Manifest>) -> Text uses nothing {
  claim terminates

  var rows: List<List<Text>> = [["allocator", "floor needed", "score"]]
  for allocator in Allocator.all {
    game = allocator.play(manifest).game
    score = game.score() else panic("the game has ended")
    needed = if game.phase is :jammed {
      "jammed at line {game.queue()[0].line}"
    } else {
      game.floor().needed.with_commas()
    }

    rows.push([allocator.name, needed, "{score}"])
  }

  unicode.format_table(rows, [unicode.Align.right; 3])
}
