// First fit, for the `fit` command and for `auto` against the adversary. The four allocators that
// `auto` compares on a manifest are in allocator.stet.
import ./adversary_game { AdversaryGame }
import ./any_game { AnyGame }
import ./crate { Crate }
import ./floor { Floor, is_clear, placing_adds_crates, room_is_between_crates }
import ./level { Level }

// A game that first fit has played against the adversary, and what happened in each round.
pub data Playthrough { game: AdversaryGame, rounds: List<RoundTally> }

pub data RoundTally {
  round: Size,
  crate_size: Size,
  arrived: Size,
  shipped: Size,
  floor_needed: Size,
}

// Puts the waiting crate in the lowest gap that it fits, and returns that address.
pub fn place(edit game: AnyGame) -> Size uses nothing {
  require game.phase() is :placing(_)
  claim (old game).floor().is_lowest_gap(result, (old game).waiting_size(0))
  claim game.floor().is_after_placing((old game).floor(), result, (old game).waiting_size(0), 1)

  :placing(gap) = game.phase() else panic("a crate is waiting")
  game.place(gap) catch _ { panic("the lowest gap has room") }
  gap
}

pub fn play(level: Level) -> Playthrough uses nothing {
  claim terminates
  claim result.game.level == level and result.game.phase is :finished

  // First fit is never jammed, and makes all of the moves.
  claim before AdversaryGame.end_round(game) { game.phase is :round_over }
  claim before AdversaryGame.place(game, at, _) { game.floor.is_lowest_gap(at, game.crate_size()) }

  var game = AdversaryGame.new(level), rounds = List<RoundTally>()
  while game.score() is none {
    // Each round begins with a stock limit's worth of fresh floor.
    invariant game.phase is :finished or game.floor.needed <= level.stock_limit * (game.round - 1)
    decreases game.rounds_left()

    (round, crate_size, arrived) = (game.round, game.crate_size(), game.waiting)
    play_round(edit game)
    crates_before = game.floor.crate_count()
    game.end_round()
    shipped = crates_before - game.floor.crate_count()
    rounds.push(RoundTally { round, crate_size, arrived, shipped, floor_needed: game.floor.needed })
  }

  proof fresh_floor_has_room(game.floor, game.crate_size())
  Playthrough { game, rounds }
}

// Places crates until the round is over or the floor is jammed. The lowest gap stays the lowest
// until it's full, so it's filled in one move.
fn play_round(edit game: AdversaryGame) uses nothing {
  spec before = (old game).floor.crate_list()
  spec size = (old game).crate_size()
  claim game.phase is not :placing(_) and AdversaryGame.place never failed
  claim before.is_prefix_of(game.floor.crate_list())
  claim game.floor.crate_list().size + game.waiting == before.size + (old game).waiting
  claim took_lowest_gaps(game.floor.crate_list(), before.size, size)
  claim game.level == (old game).level
    and game.round == (old game).round
    and game.positions == (old game).positions

  // It does no worse than putting the whole round on fresh floor, so with that it isn't jammed.
  spec fresh_end = (old game).floor.needed + (old game).waiting * size
  claim if (old game).phase is not :finished and fresh_end <= game.floor.bytes.size {
    game.phase is :round_over and game.floor.needed <= fresh_end
  }

  while game.phase is :placing(gap) {
    invariant game.level == (old game).level
      and game.round == (old game).round
      and game.positions == (old game).positions
    invariant before.is_prefix_of(game.floor.crate_list())
    invariant game.floor.crate_list().size + game.waiting == before.size + (old game).waiting
    invariant took_lowest_gaps(game.floor.crate_list(), before.size, size)
    invariant game.floor.needed + game.waiting * size <= fresh_end
    invariant (old game).phase is :finished or game.phase is not :finished
    invariant AdversaryGame.place never failed

    spec earlier = game.floor
    prove gap <= earlier.needed by { fresh_floor_has_room(earlier, size) }
    fitting = (game.floor.gap_end(gap) - gap) / game.crate_size()
    count = min(fitting, game.waiting)
    prove 0 < count and count * size <= fitting * size and earlier.has_room(gap, count * size)
    game.place(gap, count) catch _ { panic("the lowest gap has room") }
    proof placing_adds_crates(game.floor, earlier, gap, size, count)
    proof filling_takes_lowest_gaps(game.floor, earlier, gap, size, count, before.size)
  }

  proof fresh_floor_has_room(game.floor, size)
}

// Whether each crate from `first` on has this size, and would have overlapped one that came before
// it at any lower address. That's what placing them one at a time does.
spec fn took_lowest_gaps(crates: [Crate], first: Int, size: Int) -> Bool {
  every n in max(first, 0)..crates.size {
    crates[n].size() == size and every at in 0..crates[n].at { not is_clear(crates[..n], at, size) }
  }
}

proof fn fresh_floor_has_room(floor: Floor, size: Int) {
  claim floor.needed + size > floor.bytes.size or floor.has_room(floor.needed, size)
}

proof fn filling_takes_lowest_gaps(
  floor: Floor,
  before: Floor,
  gap: Int,
  size: Int,
  count: Int,
  first: Int,
) {
  require size > 0,
    before.is_lowest_gap(gap, size),
    floor.is_after_placing(before, gap, size, count)
  require took_lowest_gaps(before.crate_list(), first, size)
  claim took_lowest_gaps(floor.crate_list(), first, size)

  placing_adds_crates(floor, before, gap, size, count)
  (crates, earlier) = (floor.crate_list(), before.crate_list())
  prove every n in earlier.size..crates.size {
    every at in 0..crates[n].at { not is_clear(crates[..n], at, size) }
  } by {
    if at < gap {
      room_is_between_crates(before, at, size)
    } else {
      // One of the crates that went into this gap before it is in the way.
      index = earlier.size + (at - gap) / size
      prove earlier.size <= index < n and crates[index].at <= at < crates[index].end
    }
  }
}
