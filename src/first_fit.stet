// The built-in player.
import ./game { Game }

// Puts the waiting crate in the lowest gap that it fits, and returns that address.
pub fn place(edit game: Game) -> Size uses nothing {
  require game.phase is :placing(_)
  claim (old game).floor.is_lowest_gap(result, (old game).crate_size())
  claim game.floor.is_after_placing((old game).floor, result, (old game).crate_size())

  :placing(gap) = game.phase else panic("a crate is waiting")
  game.place(gap) catch _ { panic("the lowest gap has room") }
  gap
}

// Places crates until the round is over or the floor is jammed.
pub fn play_round(edit game: Game) {
  while game.phase is :placing(_) { _ = place(edit game) }
}
