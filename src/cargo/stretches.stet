// Writes and inspects a row a crate at a time, which suits all but small crates that are close.
part of cargo

// A stretch is some bytes that are in one crate and one tile. It begins `at` bytes into a part, and
// `offset` bytes into the crate that has this number.
data Stretch { at: Size, number: Size, offset: Size }

inline fn Stretch.first(start: Size, row: Row) -> Stretch {
  proved require row.first.at <= start <= row.end()
  claim result.is_placed(start, row)
  claim every i in 0..result.at { not row.covers(start + i) }

  (index, offset) = ((start - row.first.at) / row.stride(), (start - row.first.at) % row.stride())
  Stretch { at: 0, number: row.first.number + index * row.step, offset }.next(0, start, row)
}

// A stretch runs to the end of its tile, its crate or the part.
inline fn Stretch.size(self, row: Row, part_size: Size) -> Size {
  min(side - @offset % side, min(row.first.size() - @offset, part_size - @at))
}

// The stretch that follows `size` bytes of this one, beyond any hole.
inline fn Stretch.next(self, size: Size, start: Size, row: Row) -> Stretch {
  proved require row.first.at <= start
    and @number == row.number_at(start + @at)
    and @offset == row.offset_at(start + @at)
  proved require @offset + size <= row.stride() and start + @at <= row.end()
  claim result.is_placed(start, row) and result.at >= @at + size
  claim every i in @at + size..result.at { not row.covers(start + i) }

  if @offset + size < row.first.size() {
    return Stretch { at: @at + size, number: @number, offset: @offset + size }
  }

  proof following_crate(row, start + @at)

  Stretch { at: @at + row.stride() - @offset, number: @number + row.step, offset: 0 }
}

inline fn Stretch.place_in_tile(self) -> Size { @number % side * side + @offset % side }

simd fn pack_stretches(edit part: [u8], start: Size, row: Row) {
  proved require is_under(row, start, part.size)
  claim holds_part(part, start, row)

  var stretch = Stretch.first(start, row)
  while stretch.at < part.size {
    // Everything before the stretch is right.
    invariant every i in 0..min(stretch.at, part.size) { is_right(part[i], row, start + i) }

    (at, size) = (stretch.at, stretch.size(row, part.size))

    // The first call is inlined with a constant size, so its loop is unrolled.
    if size == side {
      pack_stretch(edit part[at..at + side], start, row, stretch)
    } else {
      pack_stretch(edit part[at..at + size], start, row, stretch)
    }

    stretch = stretch.next(size, start, row)
  }
}

inline fn pack_stretch(edit out: [u8], start: Size, row: Row, stretch: Stretch) {
  proved require stretch.is_placed(start, row) and stretch.has_length(out.size, start, row)
  claim holds_part(out, start + stretch.at, row)

  from = stretch.place_in_tile()
  proof stretch_cargo(stretch, out.size, start, row)
  write(
    edit out,
    first_tile.cargo[from..from + out.size],
    first_tile.lanes[from..from + out.size],
    salt(stretch.number, stretch.offset),
  )
}

simd fn are_stretches_intact(part: [u8], start: Size, row: Row) -> Bool {
  proved require is_under(row, start, part.size)
  claim result == holds_part(part, start, row)

  // This is about a page's worth of reading ahead, and leaves out the holes.
  crates_ahead = page / max(row.first.size(), 2 * cache_line)
  ahead = if crates_ahead > 0 { crates_ahead * row.stride() } else { page }

  var stretch = Stretch.first(start, row)
  while stretch.at < part.size {
    // Everything before the stretch is right.
    invariant every i in 0..min(stretch.at, part.size) { is_right(part[i], row, start + i) }

    (at, size) = (stretch.at, stretch.size(row, part.size))
    is_intact = if size == side {
      prefetch(part, at + ahead, side)
      is_stretch_intact(part[at..at + side], start, row, stretch)
    } else {
      prefetch(part, at + ahead, size)
      is_stretch_intact(part[at..at + size], start, row, stretch)
    }

    if not is_intact { return false }
    stretch = stretch.next(size, start, row)
  }

  true
}

inline fn is_stretch_intact(found: [u8], start: Size, row: Row, stretch: Stretch) -> Bool {
  proved require stretch.is_placed(start, row) and stretch.has_length(found.size, start, row)
  claim result == holds_part(found, start + stretch.at, row)

  (from, to) = (stretch.place_in_tile(), stretch.place_in_tile() + found.size)
  proof stretch_cargo(stretch, found.size, start, row)
  matches(
    found,
    first_tile.cargo[from..to],
    first_tile.lanes[from..to],
    salt(stretch.number, stretch.offset),
  )
}

inline fn matches(found: [u8], cargo: [u8], lanes: [u8], salt: Salt) -> Bool {
  require found.size == cargo.size, found.size == lanes.size
  claim result == every i in 0..found.size { found[i] == salted(cargo[i], lanes[i], salt) }

  var damage: u8 = 0
  for i in 0..found.size {
    invariant (damage == 0) == every k in 0..i { found[k] == salted(cargo[k], lanes[k], salt) }

    damage |= found[i] ^ salted(cargo[i], lanes[i], salt)
  }

  damage == 0
}

// The rest is for proofs.

spec fn Stretch.is_placed(self, start: Int, row: Row) -> Bool {
  row.first.at <= start
    and @number == row.number_at(start + @at)
    and @offset == row.offset_at(start + @at)
    and @offset < row.first.size()
}

// Whether a stretch can be this long.
spec fn Stretch.has_length(self, size: Int, start: Int, row: Row) -> Bool {
  @offset % side + size <= side
    and @offset + size <= row.first.size()
    and start + @at + size <= row.end()
}

// What a stretch's bytes have to be, in terms of the tables.
proof fn stretch_cargo(stretch: Stretch, size: Int, start: Int, row: Row) {
  require stretch.is_placed(start, row), stretch.has_length(size, start, row)

  spec from = stretch.place_in_tile()
  claim every i in 0..size {
    every byte: u8 {
      is_right(byte, row, start + stretch.at + i)
        == (byte == salted(
          first_tile.cargo[from + i],
          first_tile.lanes[from + i],
          salt(stretch.number, stretch.offset),
        ))
    }
  } by {
    same_crate(row, start + stretch.at, i)
    same_tile(stretch.number, stretch.offset, i)
    prove cargo_at(stretch.number, stretch.offset + i) == salted(
      first_tile.cargo[from + i],
      first_tile.lanes[from + i],
      salt(stretch.number, stretch.offset),
    )
  }
}
