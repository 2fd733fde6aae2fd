// All the words that are only used against the adversary, by `play` and by `auto`.
import unicode
import ./adversary { Positions }
import ./adversary_game { AdversaryGame }
import ./first_fit { Playthrough }
import ./level { Level }
import ./picture { Palette }
import ./scoring { perfect_score }
import ./wording { Topic, bytes }

const rules = """
  Crates arrive in rounds of doubling size, and never move once they're down.
  Between rounds the adversary drops every other one of its positions, keeping
  the half that wastes more of your floor. Crates that cover a position stay,
  and the rest ship out. Use as little floor as you can, counting from byte 0.

  """

pub fn tell(game: AdversaryGame, topic: Topic, palette: Palette) -> Text {
  match topic {
    :heading => heading(game.level)
    :help => wording.help(rules, scout: "see what the adversary would do if the round ended now")
    :progress => progress(game)
    :plan => picture.draw(game.floor, :plan(game.level.bound()), palette)
    :scouting => scouting(game, palette)
    :shipment => shipment(game, palette)
    :yardstick => yardstick(game.level)
    :afterword => afterword(game)
  }
}

// Reports on each round of a game that first fit has played.
pub fn report(take played: Playthrough) -> Text uses nothing {
  claim terminates

  Playthrough { game, rounds } = take played
  var rows: List<List<Text>> = [["round", "crate size", "arrived", "shipped out", "floor needed"]]
  for tally in rounds {
    numbers = [tally.round, tally.crate_size, tally.arrived, tally.shipped, tally.floor_needed]
    rows.push(numbers.map(n => n.with_commas()))
  }

  level = game.level
  columns = unicode.format_table(rows, [unicode.Align.right; 5])
  "{heading(level)}\n{columns}\n{wording.outcome(:adversary(game), yardstick(level))}"
}

fn heading(level: Level) -> Text {
  "Stock limit {bytes(level.stock_limit)}, {level.rounds.with_noun("round", "rounds")}, "
    + "crates of up to {bytes(level.largest_crate())}.\n"
}

fn progress(game: AdversaryGame) -> Text {
  (level, floor) = (game.level, game.floor)
  crates = game.waiting.with_noun("crate", "crates")
  "Round {game.round} of {level.rounds}: {crates} of {bytes(game.crate_size())} to place. "
    + "Stock {floor.stock}/{level.stock_limit}. Floor {floor.needed}, bound {level.bound()}.\n"
}

// Shows how the adversary decides, which is what a player needs to know to beat first fit.
fn scouting(game: AdversaryGame, palette: Palette) -> Text {
  (unshifted, shifted) = game.positions.halves()
  var text = "Each crate that's kept wastes {bytes(shifted.spacing)}, less its own size.\n"
  for half in [unshifted, shifted] {
    text.add("  Picking {first_few(half)} wastes {bytes(half.waste(game.floor.rows))}.\n")
  }

  text
    + "The adversary picks the greater waste, or the second on a tie. So far, that's:\n"
    + picture.draw(game.floor, :shipment(game.next_positions()), palette)
}

fn shipment(game: AdversaryGame, palette: Palette) -> Text {
  positions = game.next_positions()
  kept = game.floor.crates().count(crate => positions.pins(crate))
  "Round {game.round} is over. The adversary picks {first_few(positions)} (*), "
    + "keeps {kept} and ships {game.floor.crate_count() - kept}.\n"
    + "{picture.draw(game.floor, :shipment(positions), palette)}\n"
}

fn yardstick(level: Level) -> Text { "Robson's bound: {bytes(level.bound())}" }

fn afterword(game: AdversaryGame) -> Text {
  if game.phase is :jammed { return "" }
  if game.score() == perfect_score { return "Perfect. No allocator could have done it in less.\n" }
  "The bound can be met. Try again, and `scout` to see how the adversary decides.\n"
}

fn first_few(positions: Positions) -> Text {
  [0, 1, 2].map(i => "{positions.offset + i * positions.spacing}").join(", ") + "..."
}
