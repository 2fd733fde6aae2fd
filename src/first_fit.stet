// The built-in player.
import ./game { Game }

// Puts the waiting crate in the lowest gap that it fits, and returns that address.
pub fn place(edit game: Game) -> Size uses nothing {
  require game.phase is :placing(_)
  claim (old game).floor.is_lowest_gap(result, (old game).crate_size())
  claim game.floor.is_after_placing((old game).floor, result, (old game).crate_size(), 1)

  :placing(gap) = game.phase else panic("a crate is waiting")
  game.place(gap) catch _ { panic("the lowest gap has room") }
  gap
}

// Places crates until the round is over or the floor is jammed. The lowest gap stays the lowest
// until it's full, so it's filled in one move.
pub fn play_round(edit game: Game) {
  while game.phase is :placing(gap) {
    fitting = (game.floor.gap_end(gap) - gap) / game.crate_size()
    game.place(gap, min(fitting, game.waiting)) catch _ { panic("the lowest gap has room") }
  }
}
