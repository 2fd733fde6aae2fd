// How large a game is, and what counts as a good result in it.
import ./scoring { perfect_score, score_against }

// The largest game has about 25 million crates.
pub type StockLimit = Int where 2 <= it <= 1 << 24
pub type Rounds = Int where 1 <= it <= 24

// Robson's bound holds exactly when the stock limit is a multiple of twice the largest crate.
pub data Level { stock_limit: StockLimit, rounds: Rounds } where stock_limit % (1 << rounds) == 0

pub table Preset | level: Level {
  shed           | Level { stock_limit: 8, rounds: 3 }
  depot          | Level { stock_limit: 16, rounds: 4 }
  hangar         | Level { stock_limit: 32, rounds: 5 }
  harbor         | Level { stock_limit: 1 << 18, rounds: 18 }
}

pub fn Level.of(stock_limit: StockLimit, rounds: Rounds) -> Level? {
  if stock_limit % (1 << rounds) == 0 { Level { stock_limit, rounds } } else { none }
}

pub fn Level.largest_crate(self) -> Size { 1 << (@rounds - 1) }

// There's enough floor to give each round fresh ground, so a player who packs tightly never jams.
pub fn Level.floor_size(self) -> Size { @stock_limit * @rounds }

// Robson's bound: however the crates are placed, the game needs at least this much floor.
pub fn Level.bound(self) -> Size {
  claim 2 * result == @stock_limit * (@rounds + 1) - (1 << @rounds) + 2

  doublings = @rounds - 1
  @stock_limit + doublings * (@stock_limit / 2) - @largest_crate() + 1
}

// The score for a finished game.
pub fn Level.score(self, floor_needed: Size) -> Int {
  require floor_needed > 0
  claim result * floor_needed <= perfect_score * @bound() < (result + 1) * floor_needed

  score_against(@bound(), floor_needed)
}

expect Preset.all.map(preset => preset.level.bound()) == [13, 33, 81, 2_359_297]
expect Level.of(12, 2) is not none and Level.of(12, 3) is none
expect [13, 14, 16].map(needed => Preset.shed.level.score(needed)) == [1000, 928, 812]
expect Preset.harbor.level.score(2_359_298) == 999
