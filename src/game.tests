import ./level { Preset }

fn play(level: Level, moves: [Int]) -> Game {
  var game = Game.new(level)
  for at in moves {
    game.place(at)
    while game.phase is :round_over { game.end_round() }
  }

  game
}

test "the shed, packed from the left" {
  after_first = play(Preset.shed.level, [0, 1, 2, 3, 4, 5, 6, 7])
  expect after_first.floor.crates.map(crate => crate.at) == [1, 3, 5, 7]
  expect after_first.waiting == 2 and after_first.crate_size() == 2
  expect after_first.phase == :placing(8) and after_first.score() is none

  game = play(Preset.shed.level, [0, 1, 2, 3, 4, 5, 6, 7, 8, 10, 12])
  expect game.floor.needed == 16 and game.floor.stock == 0 and game.score() == 812
}

test "a round has no arrivals if the adversary kept everything" {
  game = play(Preset.shed.level, [0, 2, 4, 6, 8, 10, 12, 14])
  expect game.round == 3 and game.crate_size() == 4 and game.waiting == 1
}

test "a player who leaves no gap is jammed" {
  // These eight crates are pinned to the end, with only seven bytes between them.
  spread = [7, 15, 23, 31, 39, 47, 55, 63]
  game = play(Preset.depot.level, spread + [0, 2, 4, 6, 8, 10, 12, 14, 0, 4, 8, 12, 0, 8])
  expect game.phase is :jammed and game.score() == 0
}

// The least floor that any way of playing on needs, if that's at most `most`. A round's crates are
// alike, so it's enough to try placing them from left to right.
fn least_floor(game: Game, from: Int, most: Int) -> Int? {
  match game.phase {
    :finished => game.floor.needed
    :jammed => none
    :round_over => {
      var next = copy game
      next.end_round()
      least_floor(next, 0, most)
    }
    :placing(_) => {
      var results = List<Int>()
      for at in from..=most - game.waiting * game.crate_size() {
        var next = copy game
        next.place(at) catch _ { continue }
        if least_floor(next, at + 1, most) is some(needed) { results.push(needed) }
      }

      results.min()
    }
  }
}

test "in small games, the best of all plays needs exactly the bound" {
  (stock_limit, rounds) = each((2, 1), (4, 2), (8, 2), (8, 3))
  level = Level { stock_limit, rounds }
  expect least_floor(Game.new(level), 0, level.bound()) == level.bound()
}
