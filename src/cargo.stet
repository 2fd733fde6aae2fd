// The bytes that are packed in crates, and how a row of them is written and inspected.
part proofs/cargo

import parallel
import ./row { Row, divides, following_crate, same_crate }

// Cargo is made in tiles, each of which has 256 bytes for each of 256 crates. Every tile is the
// first one XORed with eight bytes of its own, its salt, so whole stretches can be done with
// vectors. A byte's lane says which of the eight it takes.
const side = 256
const first_tile: Tile = Tile.first()

type Tile { cargo: List<u8>, lanes: List<u8> }
  claim @cargo.size == side * side and @lanes.size == side * side
  claim every i in 0..@cargo.size { @cargo[i] == hash(i / side + 1, i % side) }
  claim every i in 0..@lanes.size { @lanes[i] == lane(i / side, i % side) }

fn Tile.first() -> Tile {
  Tile {
    cargo: List.filled_by(side * side, i => hash(i / side + 1, i % side)),
    lanes: List.filled_by(side * side, i => lane(i / side, i % side)),
  }
}

type Salt = [u8; 8]

// The byte that a crate arrives with at this offset. It's made from hashes, so that a write to the
// wrong place is unlikely to put the right bytes there.
pub fn cargo_byte(number: Size, offset: Size) -> u8 {
  salted(hash(number % side + 1, offset % side), lane(number, offset), salt(number, offset))
}

inline fn salted(byte: u8, lane: u8, salt: Salt) -> u8 { byte ^ salt[lane & 7] }

// The lanes take turns along a crate, and also along a row of one-byte crates.
fn lane(number: Size, offset: Size) -> u8 { u8((number + offset) % 8) }

// The first tile's salt is 0. That tile has all the cargo of any game that's played by hand.
inline fn salt(number: Size, offset: Size) -> Salt {
  claim result.load_le64(0) == scramble(tile_id(number, offset))

  // `le_bytes` would be stored a byte at a time, and the vector load that follows would stall.
  var bytes: Salt = [0; 8]
  bytes.store_le64(0, scramble(tile_id(number, offset)))
  bytes
}

fn tile_id(number: Size, offset: Size) -> u64 {
  u64(number / side) *% (1 << 32) +% u64(offset / side)
}

fn hash(a: Size, b: Size) -> u8 { u8(mix(u64(a) *% 0x9e37_79b9_7f4a_7c15 +% u64(b)) >> 56) }

// Each step can be undone, so no two tiles have the same salt. The folds carry the high bits down.
fn scramble(id: u64) -> u64 { fold(mix(fold(id))) }

fn mix(seed: u64) -> u64 { fold(seed *% 0xbf58_476d_1ce4_e5b9) *% 0x94d0_49bb_1331_11eb }

fn fold(word: u64) -> u64 { word ^ (word >> 32) }

// Eight bytes in a row, from one tile, are never the same as those at that place in another.
pub proof fn tiles_differ(number: Size, offset: Size, other_number: Size, other_offset: Size) {
  require number < 1 << 40, offset < 1 << 40, other_number < 1 << 40, other_offset < 1 << 40
  require number % side == other_number % side, offset % side == other_offset % side
  require number != other_number or offset != other_offset
  require offset % side + 8 <= side
  claim any i in 0..8 {
    cargo_byte(number, offset + i) != cargo_byte(other_number, other_offset + i)
  }

  // The salts differ in some lane, and one of the eight bytes is in it.
  scramble_loses_nothing(tile_id(number, offset), tile_id(other_number, other_offset))
  prove tile_id(number, offset) != tile_id(other_number, other_offset)
  prove salt(number, offset) != salt(other_number, other_offset)
  k = range_list(0, 8)
      .first_where(k => salt(number, offset)[k] != salt(other_number, other_offset)[k])
    else 0
  prove salt(number, offset)[k] != salt(other_number, other_offset)[k]
  i = (k + 8 - (number + offset) % 8) % 8
  prove lane(number, offset + i) == k and lane(other_number, other_offset + i) == k
  same_tile(number, offset, i)
  same_tile(other_number, other_offset, i)
  prove cargo_byte(number, offset + i) != cargo_byte(other_number, other_offset + i)
}

const cache_line = 64
const page = 4096

// Large jobs are divided into parts, which the cores share. Tests ask for smaller parts.
const huge_page = 1 << 21
type PartSize = Int where 32 <= it <= huge_page

// Writes the cargo of a row that has just arrived.
pub fn pack(edit bytes: [u8], row: Row, part_size: PartSize = huge_page) {
  require row.end() <= bytes.size, row.step == 1
  claim holds_cargo(bytes, row)
  claim every address in 0..bytes.size {
    row.first.at <= address < row.end() or bytes[address] == (old bytes)[address]
  }

  stencil = Stencil.of(row)
  edit span = bytes[row.first.at..row.end()]
  span.parallel_chunks(part_size, (offset, edit part) => {
    invariant every i in 0..min(offset, span.size) { is_right(span[i], row, row.first.at + i) }

    pack_part(edit part, row.first.at + offset, row, stencil, part_size / 32)
  })
}

// Whether every byte of every crate in these rows is the one that it arrived with. With parts of
// less than a megabyte, the runtime leaves some rounds to one core.
pub fn are_intact(bytes: [u8], rows: [Row], part_size: PartSize = 1 << 20) -> Bool {
  require rows.all(row => row.end() <= bytes.size)
  tested claim result == every row in rows { holds_cargo(bytes, row) }

  // The newest row goes first, while it's still in the cache.
  var parts = List<Part>()
  for index, row in reverse rows {
    length = part_size * row.stride() / cost_per_crate(row)
    for start in row.first.at..row.end() by length {
      parts.push(Part { index, start, end: min(start + length, row.end()) })
    }
  }

  stencils = rows.map(row => Stencil.of(row))
  if rows.sum(row => row.count * cost_per_crate(row)) <= part_size {
    parts.all(part => part.is_intact(bytes, rows, stencils))  // It isn't worth starting threads.
  } else {
    not parallel.map(parts, part => part.is_intact(bytes, rows, stencils)).has(false)
  }
}

// Roughly how many bytes the processor fetches to inspect one of a row's crates.
fn cost_per_crate(row: Row) -> Size { min(row.stride(), row.first.size() + 2 * cache_line) }

// The addresses `start..end` of the row that has this index.
data Part { index: Size, start: Size, end: Size }

fn Part.is_intact(self, bytes: [u8], rows: [Row], stencils: [Stencil?]) -> Bool {
  is_part_intact(bytes[@start..@end], @start, rows[@index], stencils[@index])
}

// Here and below, `part` is some of the floor under a row, and `start` is its address.
//
// Most of the time goes to the kernel, which clears each page as it's first touched. A part may
// begin in the page where its neighbor ends, so it's written in blocks from the back. From the
// front, both cores would clear that page, and it would take half as long again.
fn pack_part(edit part: [u8], start: Size, row: Row, stencil: Stencil?, block_size: Size) {
  proved require is_under(row, start, part.size) and suits(stencil, row) and block_size > 0
  claim holds_part(part, start, row)

  var end = part.size
  while end > 0 {
    invariant end <= part.size
    invariant every i in end..part.size { is_right(part[i], row, start + i) }

    at = (end - 1) / block_size * block_size
    if stencil is some(shape) {
      pack_groups(edit part[at..end], start + at, row, shape)
    } else {
      pack_stretches(edit part[at..end], start + at, row)
    }

    end = at
  }
}

simd fn pack_stretches(edit part: [u8], start: Size, row: Row) {
  proved require is_under(row, start, part.size)
  claim holds_part(part, start, row)

  var stretch = Stretch.first(start, row)
  while stretch.at < part.size {
    invariant stretch.is_placed(start, row)
    invariant every i in 0..min(stretch.at, part.size) { is_right(part[i], row, start + i) }

    (at, size) = (stretch.at, stretch.size(row, part.size))

    // The first call is inlined with a constant size, so its loop is unrolled.
    if size == side {
      pack_stretch(edit part[at..at + side], start, row, stretch)
    } else {
      pack_stretch(edit part[at..at + size], start, row, stretch)
    }

    stretch = stretch.next(size, start, row)
  }
}

inline fn pack_stretch(edit out: [u8], start: Size, row: Row, stretch: Stretch) {
  proved require stretch.is_placed(start, row) and stretch.has_length(out.size, start, row)
  claim holds_part(out, start + stretch.at, row)

  from = stretch.place_in_tile()
  proof stretch_cargo(stretch, out.size, start, row)
  write(
    edit out,
    first_tile.cargo[from..from + out.size],
    first_tile.lanes[from..from + out.size],
    salt(stretch.number, stretch.offset),
  )
}

simd fn pack_groups(edit part: [u8], start: Size, row: Row, stencil: Stencil) {
  proved require is_under(row, start, part.size) and stencil.is_for(row)
  claim holds_part(part, start, row)

  var group = Group.first(start, row)
  while group.at < part.size {
    invariant group.is_placed(start, row)
    invariant every i in 0..min(group.at, part.size) { is_right(part[i], row, start + i) }

    size = group.size(row, part.size)
    pack_group(edit part[group.at..group.at + size], start, row, stencil, group)
    group = group.next(start, row)
  }
}

inline fn pack_group(edit out: [u8], start: Size, row: Row, stencil: Stencil, group: Group) {
  proved require stencil.is_for(row) and group.is_placed(start, row)
  proved require group.has_length(out.size, start, row)
  claim holds_part(out, start + group.at, row)

  (from, to) = (group.from, group.from + out.size)
  proof group_cargo(group, out.size, start, row, stencil)
  write(edit out, stencil.cargo[from..to], stencil.lanes[from..to], salt(group.number, 0))
}

// A stretch is some bytes that are in one crate and one tile. It begins `at` bytes into a part, and
// `offset` bytes into the crate that has this number.
data Stretch { at: Size, number: Size, offset: Size }

inline fn Stretch.first(start: Size, row: Row) -> Stretch {
  proved require row.first.at <= start
  claim result.is_placed(start, row)
  claim every i in 0..result.at { not row.covers(start + i) }

  (index, offset) = ((start - row.first.at) / row.stride(), (start - row.first.at) % row.stride())
  Stretch { at: 0, number: row.first.number + index * row.step, offset }.next(0, start, row)
}

// A stretch runs to the end of its tile, its crate or the part.
inline fn Stretch.size(self, row: Row, part_size: Size) -> Size {
  min(side - @offset % side, min(row.first.size() - @offset, part_size - @at))
}

// The stretch that follows `size` bytes of this one, beyond any hole.
inline fn Stretch.next(self, size: Size, start: Size, row: Row) -> Stretch {
  proved require row.first.at <= start
    and @number == row.number_at(start + @at)
    and @offset == row.offset_at(start + @at)
  proved require @offset + size <= row.stride()
  claim result.is_placed(start, row) and result.at >= @at + size
  claim every i in @at + size..result.at { not row.covers(start + i) }

  if @offset + size < row.first.size() {
    proof same_crate(row, start + @at, size)
    return Stretch { at: @at + size, number: @number, offset: @offset + size }
  }

  proof following_crate(row, start + @at)
  prove every i in @at + size..@at + row.stride() - @offset { not row.covers(start + i) } by {
    same_crate(row, start + @at, i - @at)
  }

  Stretch { at: @at + row.stride() - @offset, number: @number + row.step, offset: 0 }
}

inline fn Stretch.place_in_tile(self) -> Size { @number % side * side + @offset % side }

// A group is a stencil's worth of a row: the 256 numbers from `number` on, with any holes. It
// begins `at` bytes into a part, and `from` bytes into the stencil.
data Group { at: Size, number: Size, from: Size }

inline fn Group.first(start: Size, row: Row) -> Group {
  proved require row.first.at <= start
  claim result.at == 0 and result.is_placed(start, row)

  group_size = side * row.first.size()
  position = row.first.number * row.first.size() + start - row.first.at
  Group { at: 0, number: position / group_size * side, from: position % group_size }
}

inline fn Group.size(self, row: Row, part_size: Size) -> Size {
  min(side * row.first.size() - @from, part_size - @at)
}

inline fn Group.next(self, start: Size, row: Row) -> Group {
  proved require @is_placed(start, row)
  claim result.is_placed(start, row) and result.at == @at + side * row.first.size() - @from

  Group { at: @at + side * row.first.size() - @from, number: @number + side, from: 0 }
}

simd fn is_part_intact(part: [u8], start: Size, row: Row, stencil: Stencil?) -> Bool {
  var damage: u8 = 0
  if stencil is some(shape) {
    each_group(start, part.size, row, (at, from, size, salt) => {
      prefetch(part, at + page, size)
      (found, cargo, mask) =
        (part[at..at + size], shape.cargo[from..from + size], shape.mask[from..from + size])
      lanes = shape.lanes[from..from + size]
      for i in 0..size {
        damage |= (found[i] ^ salted(cargo[i], lanes[i], salt)) & mask[i]
      }
    })
  } else {
    // This is about a page's worth of reading ahead, and leaves out the holes.
    crates_ahead = page / max(row.first.size(), 2 * cache_line)
    ahead = if crates_ahead > 0 { crates_ahead * row.stride() } else { page }
    each_stretch(start, part.size, row, (at, from, size, salt) => {
      prefetch(part, at + ahead, size)
      (found, cargo) = (part[at..at + size], first_tile.cargo[from..from + size])
      lanes = first_tile.lanes[from..from + size]
      for i in 0..size { damage |= found[i] ^ salted(cargo[i], lanes[i], salt) }
    })
  }

  damage == 0
}

inline fn prefetch(part: [u8], at: Size, size: Size) {
  for line in 0..size by cache_line { part.prefetch(at + line) }
}

inline fn write(edit out: [u8], cargo: [u8], lanes: [u8], salt: Salt) {
  require out.size == cargo.size, out.size == lanes.size
  claim every i in 0..out.size { out[i] == salted(cargo[i], lanes[i], salt) }

  for i in 0..out.size { out[i] = salted(cargo[i], lanes[i], salt) }
}

// Visits the crates' bytes in a part, in stretches that are each in one crate and one tile. `visit`
// gets a stretch's place in the part, its place in the first tile, its size and its salt.
inline fn each_stretch(start: Size, length: Size, row: Row, visit: fn(Size, Size, Size, Salt)) {
  (size, stride, end) = (row.first.size(), row.stride(), start + length)
  index = (start - row.first.at) / stride
  var number = row.first.number + index * row.step, at = row.first.at + index * stride
  while at < end {
    var offset = max(start - at, 0)
    last = min(size, end - at)
    while offset < last {
      count = min(side - offset % side, last - offset)
      (place, from) = (at + offset - start, number % side * side + offset % side)

      // The first call is inlined with a constant size, so its loops are unrolled.
      if count == side {
        visit(place, from, side, salt(number, offset))
      } else {
        visit(place, from, count, salt(number, offset))
      }

      offset += count
    }

    number += row.step
    at += stride
  }
}

// A row of small crates that are close together is done 256 numbers at a time. `cargo` is the first
// tile's crates laid end to end, and `mask` is all ones under those that are in the row.
data Stencil { cargo: List<u8>, lanes: List<u8>, mask: List<u8> }

const widest_stencil_stride = 128

fn Stencil.of(row: Row) -> Stencil? {
  claim suits(result, row)

  if row.count < side or row.stride() > widest_stencil_stride or side % row.step != 0 {
    return none
  }

  size = row.first.size()
  var cargo = List<u8>(), lanes = List<u8>(), mask = List<u8>()
  for number in 0..side {
    invariant cargo.size == number * size and lanes.size == cargo.size and mask.size == cargo.size
    invariant every j in 0..cargo.size { cargo[j] == tile_byte(j / size, j % size) }
    invariant every j in 0..cargo.size { lanes[j] == (j / size + j % size) % 8 }
    invariant every j in 0..cargo.size { mask[j] == mask_byte(row, j / size) }

    prove every j in number * size..number * size + size {
      j / size == number and j % size == j - number * size
    } by {
      divides(j, size, number, j - number * size)
    }

    prove every offset in 0..size {
      first_tile.cargo[number * side + offset] == tile_byte(number, offset)
        and first_tile.lanes[number * side + offset] == (number + offset) % 8
    } by {
      tile_entry(number, offset)
    }

    cargo.extend(first_tile.cargo[number * side..][..size])
    lanes.extend(first_tile.lanes[number * side..][..size])
    mask.grow_by(size, if number % row.step == row.first.number % row.step { 0xff } else { 0 })
  }

  Stencil { cargo, lanes, mask }
}

// The same for a row that has a stencil. Here a stretch has all the crates from one tile, with the
// holes between them, and its second place is in the stencil.
inline fn each_group(start: Size, length: Size, row: Row, visit: fn(Size, Size, Size, Salt)) {
  group_size = side * row.first.size()
  position = row.first.number * row.first.size() + start - row.first.at
  var number = position / group_size * side, from = position % group_size, at = 0
  while at < length {
    count = min(group_size - from, length - at)
    visit(at, from, count, salt(number, 0))
    (number, from, at) = (number + side, 0, at + count)
  }
}

// Whether each byte that a row's crates cover is the one that its crate arrived with.
pub spec fn holds_cargo(bytes: [u8], row: Row) -> Bool {
  row.end() <= bytes.size
    and every address in row.first.at..row.end() { is_right(bytes[address], row, address) }
}

// Whether this byte may be at this address. In a hole, any may.
pub spec fn is_right(byte: u8, row: Row, address: Int) -> Bool {
  opaque
  not row.covers(address) or byte == cargo_at(row.number_at(address), row.offset_at(address))
}

// This is `cargo_byte`, for a proof's numbers.
pub spec fn cargo_at(number: Int, offset: Int) -> u8 {
  opaque
  if 0 <= number <= 1 << 56 and 0 <= offset <= 1 << 56 { cargo_byte(number, offset) } else { 0 }
}
