// Why nobody can beat Robson's bound. Each crate on the floor has one of the adversary's positions
// to itself, and each round leaves enough of them to reach half a stock limit further.
part of adversary_game

// The better half of the positions wastes at least the average of the two.
proof fn chosen_half_wastes_enough(chosen: Positions, last: Positions, crates: [Crate]) {
  require chosen.is_chosen_after(last, crates), are_pinned(crates, last)
  claim 2 * chosen.wasted_by(crates)
    >= crates.size * chosen.spacing - crates.sum(crate => crate.size())

  unshifted = Positions { spacing: chosen.spacing, offset: last.offset }
  shifted = Positions { spacing: chosen.spacing, offset: last.offset + last.spacing }
  halves_share_the_waste(unshifted, shifted, last, crates)
}

proof fn halves_share_the_waste(
  unshifted: Positions,
  shifted: Positions,
  last: Positions,
  crates: [Crate],
) {
  require are_halves(unshifted, shifted, last), are_pinned(crates, last)
  claim unshifted.wasted_by(crates) + shifted.wasted_by(crates)
    >= crates.size * shifted.spacing - crates.sum(crate => crate.size())

  crate = crates.last() else return
  halves_share_the_waste(unshifted, shifted, last, crates[..crates.size - 1])
  one_half_pins(unshifted, shifted, last, crate)
}

spec fn are_halves(unshifted: Positions, shifted: Positions, last: Positions) -> Bool {
  unshifted.spacing == 2 * last.spacing
    and shifted.spacing == 2 * last.spacing
    and unshifted.offset == last.offset
    and shifted.offset == last.offset + last.spacing
}

proof fn one_half_pins(unshifted: Positions, shifted: Positions, last: Positions, crate: Crate) {
  require are_halves(unshifted, shifted, last), last.pins(crate)
  claim unshifted.pins(crate) or shifted.pins(crate)

  prove every address in crate.at..crate.end {
    if last.has(address) { unshifted.has(address) or shifted.has(address) }
  } by {
    index = address / last.spacing
    divides(address, shifted.spacing, index / 2, index % 2 * last.spacing + address % last.spacing)
  }
}

proof fn waste_is_the_rest(positions: Positions, kept: [Crate]) {
  claim kept.sum(crate => positions.spacing - crate.size())
    == kept.size * positions.spacing - kept.sum(crate => crate.size())
}

// Half the stock limit is a whole number of crates in every round, so rounding down loses nothing.
proof fn nothing_is_lost_to_rounding(level: Level, round: Int, size: Int, crates: Int) {
  require 1 <= round <= level.rounds, size == 1 << (round - 1)
  require 2 * (crates + 1) * size > level.stock_limit * (round + 1)
  claim 2 * crates * size >= level.stock_limit * (round + 1)
}

// No two crates share a position, so the floor reaches as many positions as there are crates.
proof fn pinned_crates_need_floor(floor: Floor, positions: Positions) {
  require are_pinned(floor.crate_list(), positions)
  claim floor.needed > (floor.crate_list().size - 1) * positions.spacing

  crates = floor.crate_list()
  no_crates_overlap(floor)
  crates_hold_their_cargo(floor)
  below = (floor.needed + positions.spacing - 1) / positions.spacing
  pigeonhole_in_range(crates, crate => index_from(positions, crate.at), 0, below)
}

// Which position, counting from 0, is the first at or beyond this address.
spec fn index_from(positions: Positions, address: Int) -> Int {
  address / positions.spacing + if address % positions.spacing > positions.offset { 1 } else { 0 }
}
