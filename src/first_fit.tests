import random
import ./level { Level, Preset }
import ./plain

fn expect_same(game: AdversaryGame, model: plain.Game) {
  expect game.floor.crates() == model.floor.crates
  expect game.floor.bytes == model.floor.bytes
  expect game.floor.stock == model.floor.stock() and game.floor.needed == model.floor.needed
  expect game.floor.arrivals == model.floor.arrivals
  expect game.positions == model.positions and game.waiting == model.waiting
}

// Plays both versions of a game. Each round begins with up to `strays` crates in random places,
// which leaves first fit with gaps of all lengths to fill.
fn compare_games(level: Level, strays: Size, seed: u32) {
  var game = AdversaryGame.new(level), model = plain.Game.new(level), rng = random.new(seed)
  while game.score() is none {
    for _ in 0..min(strays, game.waiting) {
      at = model.floor.find_gap(game.crate_size(), rng.below(level.floor_size())) else continue
      game.place(at)
      model.place(at)
    }

    play_round(edit game)
    model.play_round()
    expect_same(game, model)
    expect (game.phase is :jammed) == (model.waiting > 0)
    if game.phase is :jammed { return }

    game.end_round()
    model.end_round()
    expect_same(game, model)
  }
}

test "first fit plays the hand-played levels as the plain version does" {
  compare_games(each(Preset.shed, Preset.depot, Preset.hangar).level, strays: 0, seed: 0)
}

test "first fit plays a larger game as the plain version does" {
  (stock_limit, rounds) = each((1024, 10), (600, 3), (258, 1))
  compare_games(Level { stock_limit, rounds }, strays: 0, seed: 0)
}

type SmallRounds = Int where 1 <= it <= 5
type Multiple = Int where 1 <= it <= 3
type Strays = Int where 0 <= it <= 12

test "first fit fills a ragged floor as the plain version does" (
  rounds: SmallRounds,
  multiple: Multiple,
  strays: Strays,
  seed: u32,
) {
  compare_games(Level { stock_limit: multiple << rounds, rounds }, strays, seed)
}
