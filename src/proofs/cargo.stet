// Lemmas about cargo.
part of cargo

// Folding twice gives a word back, and so does multiplying by an odd number and its inverse.
proof fn scramble_loses_nothing(a: u64, b: u64) {
  claim if scramble(a) == scramble(b) { a == b }

  unmix(fold(a))
  unmix(fold(b))
  folds_back(a)
  folds_back(b)
}

proof fn unmix(seed: u64) {
  claim fold(fold(fold(mix(seed))) *% 0x3196_42b2_d24d_8ec3) *% 0x96de_1b17_3f11_9089 == seed

  folds_back(mix(seed))
  folds_back(seed *% 0xbf58_476d_1ce4_e5b9)
  multiplies_back(seed, 0xbf58_476d_1ce4_e5b9, 0x96de_1b17_3f11_9089)
  multiplies_back(fold(seed *% 0xbf58_476d_1ce4_e5b9), 0x94d0_49bb_1331_11eb, 0x3196_42b2_d24d_8ec3)
}

proof fn folds_back(word: u64) { claim fold(fold(word)) == word }

proof fn multiplies_back(word: u64, factor: u64, inverse: u64) {
  require factor * inverse % (1 << 64) == 1
  claim word *% factor *% inverse == word

  (carry, excess) = (word * factor / (1 << 64), factor * inverse / (1 << 64))
  prove (word *% factor) == word * factor - carry * (1 << 64)
  prove (word *% factor) * inverse == word + (word * excess - carry * inverse) * (1 << 64)
}

proof fn same_tile(number: Size, offset: Size, i: Size) {
  require offset % side + i < side, offset + i <= 1 << 56
  claim (offset + i) % side == offset % side + i
  claim salt(number, offset + i) == salt(number, offset)

  prove (offset + i) / side == offset / side
}

// Whether a part of this size lies between a row's two ends.
spec fn is_under(row: Row, start: Int, size: Int) -> Bool {
  row.first.at <= start and start + size <= row.end()
}

spec fn holds_part(part: [u8], start: Int, row: Row) -> Bool {
  every i in 0..part.size { is_right(part[i], row, start + i) }
}

// The first tile's byte for this number and offset.
spec fn tile_byte(number: Int, offset: Int) -> u8 {
  opaque
  if 0 <= number < side and 0 <= offset < side { hash(number + 1, offset) } else { 0 }
}

proof fn tile_entry(number: Int, offset: Int) {
  require 0 <= number < side, 0 <= offset < side
  claim first_tile.cargo[number * side + offset] == tile_byte(number, offset)
  claim first_tile.lanes[number * side + offset] == (number + offset) % 8

  divides(number * side + offset, side, number, offset)
}

proof fn numbers_fit(row: Row, address: Int) {
  require row.first.at <= address < row.end()
  claim 0 <= row.number_at(address) <= 1 << 56

  index = (address - row.first.at) / row.stride()
  prove row.first.size() <= row.stride()
  prove 0 <= index <= row.count - 1
  mul_monotonic(index, row.count - 1, row.step)
}

spec fn Stretch.is_placed(self, start: Int, row: Row) -> Bool {
  row.first.at <= start
    and @number == row.number_at(start + @at)
    and @offset == row.offset_at(start + @at)
    and @offset < row.first.size()
}

// Whether a stretch can be this long.
spec fn Stretch.has_length(self, size: Int, start: Int, row: Row) -> Bool {
  @offset % side + size <= side
    and @offset + size <= row.first.size()
    and start + @at + size <= row.end()
}

// What a stretch's bytes have to be, in terms of the tables.
proof fn stretch_cargo(stretch: Stretch, size: Int, start: Int, row: Row) {
  require stretch.is_placed(start, row), stretch.has_length(size, start, row)

  spec from = stretch.place_in_tile()
  claim every i in 0..size {
    every byte: u8 {
      is_right(byte, row, start + stretch.at + i)
        == (byte == salted(
          first_tile.cargo[from + i],
          first_tile.lanes[from + i],
          salt(stretch.number, stretch.offset),
        ))
    }
  } by {
    same_crate(row, start + stretch.at, i)
    tile_entry(stretch.number % side, stretch.offset % side + i)
    same_tile(stretch.number, stretch.offset, i)
    prove row.covers(start + stretch.at + i)
    prove first_tile.lanes[from + i] == lane(stretch.number, stretch.offset + i)
    prove first_tile.cargo[from + i] == hash(stretch.number % side + 1, (stretch.offset + i) % side)
    prove cargo_at(stretch.number, stretch.offset + i) == salted(
      first_tile.cargo[from + i],
      first_tile.lanes[from + i],
      salt(stretch.number, stretch.offset),
    )
  }
}

spec fn suits(stencil: Stencil?, row: Row) -> Bool {
  if stencil is some(shape) { shape.is_for(row) } else { true }
}

spec fn Stencil.is_for(self, row: Row) -> Bool {
  opaque
  size = row.first.size()
  size <= side
    and side % row.step == 0
    and @cargo.size == side * size
    and @lanes.size == side * size
    and @mask.size == side * size
    and every j in 0..side * size {
      @cargo[j] == tile_byte(j / size, j % size)
        and @lanes[j] == (j / size + j % size) % 8
        and @mask[j] == mask_byte(row, j / size)
    }
}

spec fn mask_byte(row: Row, number: Int) -> u8 {
  if number % row.step == row.first.number % row.step { 0xff } else { 0 }
}

// Both sides are how far the group would be from crate 0, if every crate had been laid end to end.
spec fn Group.is_placed(self, start: Int, row: Row) -> Bool {
  size = row.first.size()
  row.first.at <= start
    and @number % side == 0
    and @from < side * size
    and @number * size + @from == row.first.number * size + start + @at - row.first.at
}

spec fn Group.has_length(self, size: Int, start: Int, row: Row) -> Bool {
  @from + size <= side * row.first.size() and start + @at + size <= row.end()
}

// What a group's bytes have to be, in terms of the stencil.
proof fn group_cargo(group: Group, size: Int, start: Int, row: Row, stencil: Stencil) {
  require stencil.is_for(row), group.is_placed(start, row), group.has_length(size, start, row)
  claim stencil.cargo.size == side * row.first.size()
  claim stencil.lanes.size == stencil.cargo.size and stencil.mask.size == stencil.cargo.size
  claim every i in 0..size {
    (stencil.mask[group.from + i] == 0 or stencil.mask[group.from + i] == 0xff) and every byte: u8 {
      is_right(byte, row, start + group.at + i)
        == (stencil.mask[group.from + i] == 0
          or byte == salted(
            stencil.cargo[group.from + i],
            stencil.lanes[group.from + i],
            salt(group.number, 0),
          ))
    }
  } by {
    (j, address) = (group.from + i, start + group.at + i)
    (nth, offset) = (j / row.first.size(), j % row.first.size())
    prove 0 <= nth < side
      and 0 <= offset < row.first.size()
      and j == nth * row.first.size() + offset
    end_to_end(row, address, group.number + nth, offset)
    same_remainder(group.number, nth, row.step)
    numbers_fit(row, address)
    if row.covers(address) { group_entry(group.number, nth, offset) }
  }
}

// A row covers the places that its crates would have among all the crates, laid end to end.
proof fn end_to_end(row: Row, address: Int, number: Int, offset: Int) {
  require row.first.at <= address < row.end(), 0 <= offset < row.first.size()
  require (number - row.first.number) * row.first.size() + offset == address - row.first.at
  claim row.covers(address) == (number % row.step == row.first.number % row.step)
  claim if row.covers(address) {
    row.number_at(address) == number and row.offset_at(address) == offset
  }

  (later, size) = (number - row.first.number, row.first.size())
  prove later >= 0
  (index, skipped) = (later / row.step, later % row.step)
  prove later * size == index * row.stride() + skipped * size
  mul_monotonic(skipped + 1, row.step, size)
  divides(address - row.first.at, row.stride(), index, skipped * size + offset)
  prove row.covers(address) == (skipped == 0)
  remainders_agree(row.first.number, later, row.step)
}

proof fn remainders_agree(a: Int, distance: Int, step: Int) {
  require a >= 0, distance >= 0, step > 0
  claim ((a + distance) % step == a % step) == (distance % step == 0)

  sum = a % step + distance % step
  if sum < step {
    divides(a + distance, step, a / step + distance / step, sum)
  } else {
    divides(a + distance, step, a / step + distance / step + 1, sum - step)
  }
}

proof fn same_remainder(number: Int, nth: Int, step: Int) {
  require number >= 0, nth >= 0, step > 0, number % side == 0, side % step == 0
  claim (number + nth) % step == nth % step

  prove number == number / side * (side / step) * step

  divides(number + nth, step, number / side * (side / step) + nth / step, nth % step)
}

proof fn group_entry(number: Size, nth: Int, offset: Int) {
  require number % side == 0, 0 <= nth < side, 0 <= offset < side, number + nth <= 1 << 56
  claim cargo_at(number + nth, offset)
    == salted(tile_byte(nth, offset), u8((nth + offset) % 8), salt(number, 0))

  prove (number + nth) % side == nth and (number + nth) / side == number / side
  prove tile_id(number + nth, offset) == tile_id(number, 0)
  prove lane(number + nth, offset) == (nth + offset) % 8
}

spec fn Part.is_in(self, rows: [Row]) -> Bool {
  @index < rows.size and rows[@index].first.at <= @start <= @end <= rows[@index].end()
}

spec fn Part.holds(self, bytes: [u8], rows: [Row]) -> Bool {
  @index < rows.size
    and @end <= bytes.size
    and every address in @start..@end { is_right(bytes[address], rows[@index], address) }
}

// Whether each of these addresses is in some part of the row that has this index.
spec fn spans(parts: [Part], index: Int, from: Int, to: Int) -> Bool {
  every address in from..to {
    any part in parts { part.index == index and part.start <= address < part.end }
  }
}

proof fn parts_add_up(bytes: [u8], rows: [Row], parts: [Part]) {
  require every row in rows { row.end() <= bytes.size }
  require every part in parts { part.is_in(rows) }
  require every index in 0..rows.size {
    spans(parts, index, rows[index].first.at, rows[index].end())
  }

  claim (every part in parts { part.holds(bytes, rows) })
    == every row in rows { holds_cargo(bytes, row) }
}
