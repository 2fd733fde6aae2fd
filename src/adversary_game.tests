import random
import ./level { Preset }

fn play(level: Level, moves: [Int]) -> AdversaryGame {
  var game = AdversaryGame.new(level)
  for at in moves {
    game.place(at)
    while game.phase is :round_over { game.end_round() }
  }

  game
}

test "the shed, packed from the left" {
  after_first = play(Preset.shed.level, [0, 1, 2, 3, 4, 5, 6, 7])
  expect after_first.floor.crates().map(crate => crate.at) == [1, 3, 5, 7]
  expect after_first.waiting == 2 and after_first.crate_size() == 2
  expect after_first.phase == :placing(8) and after_first.score() is none

  game = play(Preset.shed.level, [0, 1, 2, 3, 4, 5, 6, 7, 8, 10, 12])
  expect game.floor.needed == 16 and game.floor.stock == 0 and game.score() == 812
}

test "a round has no arrivals if the adversary kept everything" {
  game = play(Preset.shed.level, [0, 2, 4, 6, 8, 10, 12, 14])
  expect game.round == 3 and game.crate_size() == 4 and game.waiting == 1
}

test "a player who leaves no gap is jammed" {
  // These eight crates are pinned to the end, with only seven bytes between them.
  spread = [7, 15, 23, 31, 39, 47, 55, 63]
  game = play(Preset.depot.level, spread + [0, 2, 4, 6, 8, 10, 12, 14, 0, 4, 8, 12, 0, 8])
  expect game.phase is :jammed and game.score() == 0
}

// The least floor that any way of playing on needs, if that's at most `most`. A round's crates are
// alike, so it's enough to try placing them from left to right.
fn least_floor(game: AdversaryGame, from: Int, most: Int) -> Int? {
  match game.phase {
    :finished => game.floor.needed
    :jammed => none
    :round_over => {
      var next = copy game
      next.end_round()
      least_floor(next, 0, most)
    }
    :placing(_) => {
      var results = List<Int>()
      for at in from..=most - game.waiting * game.crate_size() {
        var next = copy game
        next.place(at) catch _ { continue }
        if least_floor(next, at + 1, most) is some(needed) { results.push(needed) }
      }

      results.min()
    }
  }
}

test "in small games, the best of all plays needs exactly the bound" {
  (stock_limit, rounds) = each((2, 1), (4, 2), (8, 2), (8, 3))
  level = Level { stock_limit, rounds }
  expect least_floor(AdversaryGame.new(level), 0, level.bound()) == level.bound()
}

// A slow, plain game, written from the rules. It calls none of the real code.
data Model {
  stock_limit: Int,
  rounds_left: Int,
  floor_size: Int,
  crates: List<(Int, Int)> = [],  // Each is an address and a size.
  size: Int = 1,
  offset: Int = 0,
  needed: Int = 0,
}

fn Model.fits(self, at: Int) -> Bool {
  0 <= at <= @floor_size - @size
    and @crates.all(((start, size)) => start + size <= at or at + @size <= start)
}

fn Model.gaps(self) -> List<Int> {
  List.filled_by(@floor_size, at => at).filter(at => @fits(at))
}

fn Model.kept(self, offset: Int) -> List<(Int, Int)> {
  @crates.filter(((at, size)) => List.filled_by(size, i => (at + i) % (2 * @size)).has(offset))
}

fn Model.waste(self, offset: Int) -> Int { @kept(offset).sum(crate => 2 * @size - crate.1) }

fn Model.place(edit self, at: Int) {
  @crates.push((at, @size))
  @needed = max(@needed, at + @size)
  while @rounds_left > 0 and @crates.sum(crate => crate.1) + @size > @stock_limit {
    @rounds_left -= 1
    if @waste(@offset + @size) >= @waste(@offset) { @offset += @size }
    @crates = if @rounds_left == 0 { [] } else { @kept(@offset) }
    @size *= 2
  }
}

type SmallRounds = Int where 1 <= it <= 4
type Multiple = Int where 1 <= it <= 3

// A tidy player stays near the bound. A reckless one heads for the addresses that stay pinned the
// longest, and often jams.
type Player = tidy | wild | reckless

fn Player.choose(self, gaps: [Int], edit rng: random.Rng) -> Int? {
  match self {
    :tidy => rng.choice(gaps.first_items(2))
    :wild => rng.choice(gaps)
    :reckless => gaps.first_where(at => at % 8 == 7)
      else gaps.first_where(at => at % 2 == 0)
      else rng.choice(gaps)
  }
}

test "a whole game, with illegal moves in it, agrees with the model and replays the same" (
  rounds: SmallRounds,
  multiple: Multiple,
  player: Player,
  seed: u32,
) {
  stock_limit = multiple << rounds
  level = Level { stock_limit, rounds }
  var game = AdversaryGame.new(level), rng = random.new(seed), moves = List<Int>()
  var model = Model { stock_limit, rounds_left: rounds, floor_size: stock_limit * rounds }
  while model.rounds_left > 0 {
    gaps = model.gaps()
    at = player.choose(gaps, edit rng) else break
    expect game.phase == :placing(gaps[0])

    stray = rng.between(-2, model.floor_size + 2)
    if not model.fits(stray) {
      before = game
      expect game.place(stray) fails _
      expect game == before
    }

    moves.push(at)
    model.place(at)
    game.place(at)
    expect game.floor.crates().sum(crate => crate.size()) <= stock_limit
    while game.phase is :round_over { game.end_round() }
    expect game.floor.crates().map(crate => (Int(crate.at), Int(crate.size()))) == model.crates
  }

  if model.rounds_left > 0 {
    expect game.phase is :jammed and game.score() == 0
  } else {
    bound = stock_limit * (rounds + 1) / 2 - 2.pow(rounds - 1) + 1
    expect model.needed >= bound
    expect game.score() == 1000 * bound / model.needed
  }

  expect play(level, moves) == game
}
