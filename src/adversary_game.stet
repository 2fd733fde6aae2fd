// One game against the adversary, from its first crate to its score. It's a plain value, which only
// moves can change.
part proofs/adversary_game

import ./adversary { Positions }
import ./crate { Crate }
import ./floor {
  Floor, PaintRefusal, PlaceRefusal, crates_hold_their_cargo, no_crates_overlap,
  placing_adds_crates, stock_is_the_crates,
}
import ./level { Level }
import ./phase { Phase, describes }
import ./row { divides }

pub type AdversaryGame {
  pub readonly level: Level,
  pub readonly floor: Floor,
  pub readonly round: Size,           // The first is 1.
  pub readonly positions: Positions,  // the ones that the adversary chose before this round
  pub readonly waiting: Size,         // this round's crates that haven't been placed
  pub readonly phase: Phase,
}
  // The adversary keeps to its limit, even counting the crates that are still to be placed.
  claim @floor.stock + @waiting * @positions.spacing <= @level.stock_limit
  claim @floor.stock <= @level.stock_limit

  // It sends as many as it can, so one more would be over the limit.
  claim @phase is :finished
    or @floor.stock + (@waiting + 1) * @positions.spacing > @level.stock_limit

  // The first round's crates are one byte long, and each round's are twice the last's.
  claim 1 <= @round <= @level.rounds and @positions.spacing == 1 << (@round - 1)
  claim if @phase is :finished { @round == @level.rounds and @floor.rows.is_empty() }
  claim @floor.bytes.size == @level.stock_limit * @level.rounds
  claim describes(@phase, @floor, @waiting, @positions.spacing)

  // A row's crates are on consecutive positions, so the adversary keeps every other one.
  claim every row in @floor.rows { row.count == 1 or row.stride() == @positions.spacing }

  // Nobody can beat the bound. Each crate takes up a position, and by the end of a round there are
  // enough of them to span the stock limit, and half of it again for each doubling.
  claim if @phase is :finished { @floor.needed >= @level.bound() }
  claim are_pinned(@floor.crate_list(), @positions)
  claim @phase is :finished
    or 2 * (@floor.crate_list().size + @waiting) * @positions.spacing
      >= @level.stock_limit * (@round + 1)

pub fn AdversaryGame.new(level: Level) -> AdversaryGame uses nothing {
  claim result.level == level and result.round == 1 and result.waiting == level.stock_limit
  claim result.floor.rows.is_empty() and result.floor.needed == 0 and result.floor.arrivals == 0

  floor = Floor.new(level.floor_size())
  waiting = adversary.crates_to_send(level.stock_limit, floor.stock, 1)
  phase = phase_of(floor, waiting, 1, 0)
  AdversaryGame { level, floor, round: 1, positions: adversary.every_address, waiting, phase }
}

pub fn AdversaryGame.crate_size(self) -> Size { @positions.spacing }

pub fn AdversaryGame.is_last_round(self) -> Bool { @round == @level.rounds }

// Puts the next waiting crate down, or the next `count` of them end to end.
pub fn AdversaryGame.place(edit self, at: Int, count: Size = 1) fails PlaceRefusal uses nothing {
  require @phase is :placing(_), 0 < count <= @waiting
  claim succeeds == (old @floor).has_room(at, count * old @crate_size())
  claim if fails { identical(self, old self) }
  claim if succeeds {
    @floor.is_after_placing(old @floor, at, old @crate_size(), count)
  }

  claim if succeeds { @waiting == old @waiting - count }
  claim @level == old @level and @round == old @round and @positions == old @positions
  claim @phase is not :finished

  :placing(lowest_gap) = @phase else panic("a crate is waiting")
  @floor.place(at, @positions.spacing, count)
  @waiting -= count
  proof placing_adds_crates(@floor, old @floor, at, @positions.spacing, count)
  prove every crate in @floor.crate_list() {
    if crate.size() == @positions.spacing { @positions.pins(crate) }
  }

  // Nothing leaves during a round, so no lower gap can have opened.
  @phase = phase_of(@floor, @waiting, @positions.spacing, lowest_gap)
}

pub fn AdversaryGame.paint(edit self, first: Int, last: Int, byte: u8) fails PaintRefusal
    uses nothing {
  @floor.paint(first, last, byte)
}

// The positions that the adversary would choose if the round ended now.
pub fn AdversaryGame.next_positions(self) -> Positions {
  claim result.is_chosen_after(@positions, @floor.crate_list())

  adversary.next_positions(@positions, @floor.rows)
}

// Takes the adversary's turn. After the last round, every crate ships out.
pub fn AdversaryGame.end_round(edit self) uses nothing {
  require @phase is :round_over
  claim @level == old @level
  claim @floor.bytes == old @floor.bytes and @floor.needed == old @floor.needed
  claim if old @is_last_round() {
    @phase is :finished and @floor.rows.is_empty()
  } else {
    @phase is not :finished and @crate_size() == 2 * old @crate_size()
  }

  claim if not old @is_last_round() {
    @round == old @round + 1
      and @positions.is_chosen_after(old @positions, (old @floor).crate_list())
  }

  claim if not old @is_last_round() {
    @floor.crate_list() == (old @floor).crate_list().filter(crate => @positions.pins(crate))
  }

  if @is_last_round() {
    proof pinned_crates_need_floor(@floor, @positions)
    @floor.keep_only(_ => false)
    @phase = :finished
    return
  }

  positions = @next_positions()
  prove every row in @floor.rows {
    row.alternates(crate => positions.pins(crate))
      and (row.count == 1
        or not (positions.pins(row.crate_list()[0]) and positions.pins(row.crate_list()[1])))
  } by {
    adversary.pins_alternate(positions, row)
  }

  proof chosen_half_wastes_enough(positions, @positions, @floor.crate_list())
  proof stock_is_the_crates(@floor)

  // The waste so far is at least half the stock limit for each round, and new crates can't use it.
  prove 2 * positions.wasted_by(@floor.crate_list()) >= @level.stock_limit * @round
  @floor.keep_only(crate => positions.pins(crate))
  proof waste_is_the_rest(positions, @floor.crate_list())
  @round += 1
  @positions = positions
  @waiting = adversary.crates_to_send(@level.stock_limit, @floor.stock, positions.spacing)
  proof nothing_is_lost_to_rounding(
    @level,
    @round,
    positions.spacing,
    @floor.crate_list().size + @waiting,
  )
  @phase = phase_of(@floor, @waiting, positions.spacing, 0)
}

// A game that hasn't ended has no score yet.
pub fn AdversaryGame.score(self) -> Int? uses nothing {
  claim (result is none) == (@phase is :placing(_) | :round_over)
  claim if result is some(score) { 0 <= score <= 1000 }
  claim if @phase is :jammed { result == 0 }
  claim if @phase is :finished {
    result is some(score)
      and score * @floor.needed <= 1000 * @level.bound() < (score + 1) * @floor.needed
  }

  match @phase {
    :finished => @level.score(@floor.needed)
    :jammed => 0
    :placing(_) | :round_over => none
  }
}

fn phase_of(floor: Floor, waiting: Size, size: Size, search_from: Size) -> Phase {
  proved require every at in 0..search_from { not floor.has_room(at, size) }
  claim describes(result, floor, waiting, size) and result is not :finished

  if waiting == 0 { return :round_over }
  if floor.find_gap(size, search_from) is some(gap) { :placing(gap) } else { :jammed }
}

// This counts the round that's being played.
pub spec fn AdversaryGame.rounds_left(self) -> Int {
  if @phase is :finished { 0 } else { @level.rounds - @round + 1 }
}

spec fn are_pinned(crates: [Crate], positions: Positions) -> Bool {
  every crate in crates { positions.pins(crate) and crate.size() <= positions.spacing }
}
