// Writes and inspects a row of small crates, many at a time.
part of cargo

// A row of small crates that are close together is done 256 numbers at a time. `cargo` is the first
// tile's crates laid end to end, and `mask` is all ones under those that are in the row.
data Stencil { cargo: List<u8>, lanes: List<u8>, mask: List<u8> }

const widest_stencil_stride = 128

fn Stencil.of(row: Row) -> Stencil? {
  claim suits(result, row)

  if row.count < side or row.stride() > widest_stencil_stride or side % row.step != 0 {
    return none
  }

  size = row.first.size()
  var cargo = List<u8>(), lanes = List<u8>(), mask = List<u8>()
  for number in 0..side {
    // Entry j is for byte j % size of crate j / size.
    invariant cargo.size == number * size and lanes.size == cargo.size and mask.size == cargo.size
    invariant every j in 0..cargo.size { cargo[j] == tile_byte(j / size, j % size) }
    invariant every j in 0..cargo.size { lanes[j] == (j / size + j % size) % 8 }
    invariant every j in 0..cargo.size { mask[j] == mask_byte(row, j / size) }

    prove every j in number * size..number * size + size {
      j / size == number and j % size == j - number * size
    }

    prove every offset in 0..size {
      first_tile.cargo[number * side + offset] == tile_byte(number, offset)
        and first_tile.lanes[number * side + offset] == (number + offset) % 8
    } by {
      tile_entry(number, offset)
    }

    cargo.extend(first_tile.cargo[number * side..][..size])
    lanes.extend(first_tile.lanes[number * side..][..size])
    mask.grow_by(size, if number % row.step == row.first.number % row.step { 0xff } else { 0 })
  }

  Stencil { cargo, lanes, mask }
}

// A group is a stencil's worth of a row: the 256 numbers from `number` on, with any holes. It
// begins `at` bytes into a part, and `from` bytes into the stencil.
data Group { at: Size, number: Size, from: Size }

inline fn Group.first(start: Size, row: Row) -> Group {
  proved require row.first.at <= start
  claim result.at == 0 and result.is_placed(start, row)

  group_size = side * row.first.size()
  position = row.first.number * row.first.size() + start - row.first.at
  Group { at: 0, number: position / group_size * side, from: position % group_size }
}

inline fn Group.size(self, row: Row, part_size: Size) -> Size {
  min(side * row.first.size() - @from, part_size - @at)
}

inline fn Group.next(self, start: Size, row: Row) -> Group {
  proved require @is_placed(start, row)
  claim result.is_placed(start, row) and result.at == @at + side * row.first.size() - @from

  Group { at: @at + side * row.first.size() - @from, number: @number + side, from: 0 }
}

simd fn pack_groups(edit part: [u8], start: Size, row: Row, stencil: Stencil) {
  proved require is_under(row, start, part.size) and stencil.is_for(row)
  claim holds_part(part, start, row)

  var group = Group.first(start, row)
  while group.at < part.size {
    invariant every i in 0..min(group.at, part.size) { is_right(part[i], row, start + i) }

    size = group.size(row, part.size)
    pack_group(edit part[group.at..group.at + size], start, row, stencil, group)
    group = group.next(start, row)
  }
}

inline fn pack_group(edit out: [u8], start: Size, row: Row, stencil: Stencil, group: Group) {
  proved require stencil.is_for(row) and group.is_placed(start, row)
  proved require group.has_length(out.size, start, row)
  claim holds_part(out, start + group.at, row)

  (from, to) = (group.from, group.from + out.size)
  proof group_cargo(group, out.size, start, row, stencil)
  write(edit out, stencil.cargo[from..to], stencil.lanes[from..to], salt(group.number, 0))
}

simd fn are_groups_intact(part: [u8], start: Size, row: Row, stencil: Stencil) -> Bool {
  proved require is_under(row, start, part.size) and stencil.is_for(row)
  claim result == holds_part(part, start, row)

  var group = Group.first(start, row)
  while group.at < part.size {
    invariant every i in 0..min(group.at, part.size) { is_right(part[i], row, start + i) }

    (at, size) = (group.at, group.size(row, part.size))
    prefetch(part, at + page, size)
    if not is_group_intact(part[at..at + size], start, row, stencil, group) { return false }
    group = group.next(start, row)
  }

  true
}

inline fn is_group_intact(
  found: [u8],
  start: Size,
  row: Row,
  stencil: Stencil,
  group: Group,
) -> Bool {
  proved require stencil.is_for(row) and group.is_placed(start, row)
  proved require group.has_length(found.size, start, row)
  claim result == holds_part(found, start + group.at, row)

  (from, to) = (group.from, group.from + found.size)
  proof group_cargo(group, found.size, start, row, stencil)
  matches_under(
    stencil.mask[from..to],
    found,
    stencil.cargo[from..to],
    stencil.lanes[from..to],
    salt(group.number, 0),
  )
}

// Whether the bytes that were found are the salted cargo, apart from those where the mask is 0.
inline fn matches_under(mask: [u8], found: [u8], cargo: [u8], lanes: [u8], salt: Salt) -> Bool {
  require found.size == cargo.size, found.size == lanes.size, found.size == mask.size
  proved require every i in 0..mask.size { mask[i] == 0 or mask[i] == 0xff }
  claim result
    == every i in 0..found.size { mask[i] == 0 or found[i] == salted(cargo[i], lanes[i], salt) }

  var damage: u8 = 0
  for i in 0..found.size {
    invariant (damage == 0)
      == every k in 0..i { mask[k] == 0 or found[k] == salted(cargo[k], lanes[k], salt) }

    damage |= (found[i] ^ salted(cargo[i], lanes[i], salt)) & mask[i]
  }

  damage == 0
}

// The rest is for proofs.

spec fn suits(stencil: Stencil?, row: Row) -> Bool {
  if stencil is some(shape) { shape.is_for(row) } else { true }
}

spec fn Stencil.is_for(self, row: Row) -> Bool {
  opaque
  size = row.first.size()
  size <= side
    and side % row.step == 0
    and @cargo.size == side * size
    and @lanes.size == side * size
    and @mask.size == side * size
    and every j in 0..side * size {
      @cargo[j] == tile_byte(j / size, j % size)
        and @lanes[j] == (j / size + j % size) % 8
        and @mask[j] == mask_byte(row, j / size)
    }
}

spec fn mask_byte(row: Row, number: Int) -> u8 {
  if number % row.step == row.first.number % row.step { 0xff } else { 0 }
}

// Both sides are how far the group would be from crate 0, if every crate had been laid end to end.
spec fn Group.is_placed(self, start: Int, row: Row) -> Bool {
  size = row.first.size()
  row.first.at <= start
    and @number % side == 0
    and @from < side * size
    and @number * size + @from == row.first.number * size + start + @at - row.first.at
}

spec fn Group.has_length(self, size: Int, start: Int, row: Row) -> Bool {
  @from + size <= side * row.first.size() and start + @at + size <= row.end()
}

// What a group's bytes have to be, in terms of the stencil.
proof fn group_cargo(group: Group, size: Int, start: Int, row: Row, stencil: Stencil) {
  require stencil.is_for(row), group.is_placed(start, row), group.has_length(size, start, row)
  claim stencil.cargo.size == side * row.first.size()
  claim stencil.lanes.size == stencil.cargo.size and stencil.mask.size == stencil.cargo.size
  claim every i in 0..size {
    (stencil.mask[group.from + i] == 0 or stencil.mask[group.from + i] == 0xff) and every byte: u8 {
      is_right(byte, row, start + group.at + i)
        == (stencil.mask[group.from + i] == 0
          or byte == salted(
            stencil.cargo[group.from + i],
            stencil.lanes[group.from + i],
            salt(group.number, 0),
          ))
    }
  } by {
    (j, address) = (group.from + i, start + group.at + i)
    (nth, offset) = (j / row.first.size(), j % row.first.size())
    end_to_end(row, address, group.number + nth, offset)
    same_remainder(group.number, nth, row.step)
    if row.covers(address) { group_entry(group.number, nth, offset) }
  }
}

// A row covers the places that its crates would have among all the crates, laid end to end.
proof fn end_to_end(row: Row, address: Int, number: Int, offset: Int) {
  require row.first.at <= address < row.end(), 0 <= offset < row.first.size()
  require (number - row.first.number) * row.first.size() + offset == address - row.first.at
  claim row.covers(address) == (number % row.step == row.first.number % row.step)
  claim if row.covers(address) {
    row.number_at(address) == number and row.offset_at(address) == offset
  }

  (later, size) = (number - row.first.number, row.first.size())
  (index, skipped) = (later / row.step, later % row.step)
  divides(address - row.first.at, row.stride(), index, skipped * size + offset)
  remainders_agree(row.first.number, later, row.step)
}

proof fn remainders_agree(a: Int, distance: Int, step: Int) {
  require a >= 0, distance >= 0, step > 0
  claim ((a + distance) % step == a % step) == (distance % step == 0)

  sum = a % step + distance % step
  if sum < step { divides(a + distance, step, a / step + distance / step, sum) }
}

proof fn same_remainder(number: Int, nth: Int, step: Int) {
  require number >= 0, nth >= 0, step > 0, number % side == 0, side % step == 0
  claim (number + nth) % step == nth % step
}

proof fn group_entry(number: Size, nth: Int, offset: Int) {
  require number % side == 0, 0 <= nth < side, 0 <= offset < side, number + nth <= 1 << 56
  claim cargo_at(number + nth, offset)
    == salted(tile_byte(nth, offset), u8((nth + offset) % 8), salt(number, 0))

  prove (number + nth) % side == nth and (number + nth) / side == number / side
  prove tile_id(number + nth, offset) == tile_id(number, 0)
  prove lane(number + nth, offset) == (nth + offset) % 8
}
