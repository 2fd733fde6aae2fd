import ./cargo { cargo_byte }
import ./samples { parsed }

fn after_first_round() -> ManifestGame {
  var game = ManifestGame.new(parsed(samples.tight_floor))
  for at in [0, 4, 5, 8] { game.place(at) }
  game.end_round()
  game
}

test "between rounds, just the crates that are named leave" {
  game = after_first_round()
  crates = game.floor().crates().map(crate => "{crate.number} at {crate.at}")
  expect crates.sorted() == ["1 at 4", "3 at 8"]
  expect game.floor().bytes[4] == cargo_byte(1, 0) and game.floor().bytes[8] == cargo_byte(3, 0)
  expect game.round == 2 and game.queue().map(crate => crate.name) == ["x7", "list"]
  expect game.phase == :placing(0) and game.score() is none
}

test "an illegal placement is refused, and changes nothing" {
  var game = after_first_round()
  expect game.place(each(3, 4, 7, 8)) fails :overlaps(_)
  expect game.place(each(-1, 10, Int.max_value())) fails :off_the_floor
  expect game == after_first_round()
}

test "the score is the peak stock over the floor needed, rounded down" {
  (at, score) = each((5, 1000), (9, 818))
  var game = after_first_round()
  game.place(at)
  game.place(0)
  game.end_round()
  expect game.score() == score and game.floor().stock == 0
}

test "a crate that fits nowhere jams the game" {
  var game = after_first_round()
  game.place(0)
  expect game.phase is :jammed and game.score() == 0
}

test "a round's first crate can jam the game" {
  var game = ManifestGame.new(parsed("floor 3\nin a 1\nin b 1\nout a\nin c 2"))
  for at in [0, 1] { game.place(at) }
  game.end_round()
  expect game.phase is :jammed
}
