// The bytes that are packed in crates, and how a row of them is written and inspected.
part proofs/cargo

import parallel
import ./row { Row, divides, following_crate, same_crate }

// Cargo is made in tiles, each of which has 256 bytes for each of 256 crates. Every tile is the
// first one XORed with eight bytes of its own, its salt, so whole stretches can be done with
// vectors. A byte's lane says which of the eight it takes.
const side = 256
const first_tile: Tile = Tile.first()

type Tile { cargo: List<u8>, lanes: List<u8> }
  claim @cargo.size == side * side and @lanes.size == side * side
  claim every i in 0..@cargo.size { @cargo[i] == hash(i / side + 1, i % side) }
  claim every i in 0..@lanes.size { @lanes[i] == lane(i / side, i % side) }

fn Tile.first() -> Tile {
  Tile {
    cargo: List.filled_by(side * side, i => hash(i / side + 1, i % side)),
    lanes: List.filled_by(side * side, i => lane(i / side, i % side)),
  }
}

type Salt = [u8; 8]

// The byte that a crate arrives with at this offset. It's made from hashes, so that a write to the
// wrong place is unlikely to put the right bytes there.
pub fn cargo_byte(number: Size, offset: Size) -> u8 {
  salted(hash(number % side + 1, offset % side), lane(number, offset), salt(number, offset))
}

inline fn salted(byte: u8, lane: u8, salt: Salt) -> u8 { byte ^ salt[lane & 7] }

// The lanes take turns along a crate, and also along a row of one-byte crates.
fn lane(number: Size, offset: Size) -> u8 { u8((number + offset) % 8) }

// The first tile's salt is 0. That tile has all the cargo of any game that's played by hand.
inline fn salt(number: Size, offset: Size) -> Salt {
  claim result.load_le64(0) == scramble(tile_id(number, offset))

  // `le_bytes` would be stored a byte at a time, and the vector load that follows would stall.
  var bytes: Salt = [0; 8]
  bytes.store_le64(0, scramble(tile_id(number, offset)))
  bytes
}

fn tile_id(number: Size, offset: Size) -> u64 {
  u64(number / side) *% (1 << 32) +% u64(offset / side)
}

fn hash(a: Size, b: Size) -> u8 { u8(mix(u64(a) *% 0x9e37_79b9_7f4a_7c15 +% u64(b)) >> 56) }

// Each step can be undone, so no two tiles have the same salt. The folds carry the high bits down.
fn scramble(id: u64) -> u64 { fold(mix(fold(id))) }

fn mix(seed: u64) -> u64 { fold(seed *% 0xbf58_476d_1ce4_e5b9) *% 0x94d0_49bb_1331_11eb }

fn fold(word: u64) -> u64 { word ^ (word >> 32) }

// Eight bytes in a row, from one tile, are never the same as those at that place in another.
pub proof fn tiles_differ(number: Size, offset: Size, other_number: Size, other_offset: Size) {
  require number < 1 << 40, offset < 1 << 40, other_number < 1 << 40, other_offset < 1 << 40
  require number % side == other_number % side, offset % side == other_offset % side
  require number != other_number or offset != other_offset
  require offset % side + 8 <= side
  claim any i in 0..8 {
    cargo_byte(number, offset + i) != cargo_byte(other_number, other_offset + i)
  }

  // The salts differ in some lane, and one of the eight bytes is in it.
  scramble_loses_nothing(tile_id(number, offset), tile_id(other_number, other_offset))
  prove tile_id(number, offset) != tile_id(other_number, other_offset)
  prove salt(number, offset) != salt(other_number, other_offset)
  k = range_list(0, 8)
      .first_where(k => salt(number, offset)[k] != salt(other_number, other_offset)[k])
    else 0
  prove salt(number, offset)[k] != salt(other_number, other_offset)[k]
  i = (k + 8 - (number + offset) % 8) % 8
  prove lane(number, offset + i) == k and lane(other_number, other_offset + i) == k
  same_tile(number, offset, i)
  same_tile(other_number, other_offset, i)
  prove cargo_byte(number, offset + i) != cargo_byte(other_number, other_offset + i)
}

const cache_line = 64
const page = 4096

// Large jobs are divided into parts, which the cores share. Tests ask for smaller parts.
const huge_page = 1 << 21
type PartSize = Int where 32 <= it <= huge_page

// Writes the cargo of a row that has just arrived.
pub fn pack(edit bytes: [u8], row: Row, part_size: PartSize = huge_page) {
  require row.end() <= bytes.size, row.step == 1
  claim holds_cargo(bytes, row)
  claim every address in 0..bytes.size {
    row.first.at <= address < row.end() or bytes[address] == (old bytes)[address]
  }

  stencil = Stencil.of(row)
  edit span = bytes[row.first.at..row.end()]
  span.parallel_chunks(part_size, (offset, edit part) => {
    invariant every i in 0..min(offset, span.size) { is_right(span[i], row, row.first.at + i) }

    pack_part(edit part, row.first.at + offset, row, stencil, part_size / 32)
  })
}

// Whether every byte of every crate in these rows is the one that it arrived with. With parts of
// less than a megabyte, the runtime leaves some rounds to one core.
pub fn are_intact(bytes: [u8], rows: [Row], part_size: PartSize = 1 << 20) -> Bool {
  require rows.all(row => row.end() <= bytes.size)
  claim result == every row in rows { holds_cargo(bytes, row) }

  parts = parts_of(rows, part_size)
  stencils = rows.map(row => Stencil.of(row))
  proof parts_add_up(bytes, rows, parts)
  if rows.sum(row => row.count * cost_per_crate(row)) <= part_size {
    parts.all(part => part.is_intact(bytes, rows, stencils))  // It isn't worth starting threads.
  } else {
    not parallel.map(parts, part => part.is_intact(bytes, rows, stencils)).has(false)
  }
}

// The newest row goes first, while it's still in the cache.
fn parts_of(rows: [Row], part_size: PartSize) -> List<Part> {
  claim every part in result { part.is_in(rows) }
  claim every index in 0..rows.size {
    spans(result, index, rows[index].first.at, rows[index].end())
  }

  var parts = List<Part>()
  for index, row in reverse rows {
    invariant every part in parts { part.is_in(rows) }
    invariant every done in index..rows.size {
      spans(parts, done, rows[done].first.at, rows[done].end())
    }

    length = part_size * row.stride() / cost_per_crate(row)
    var start = row.first.at
    while start < row.end() {
      invariant row.first.at <= start and every part in parts { part.is_in(rows) }
      invariant every done in index + 1..rows.size {
        spans(parts, done, rows[done].first.at, rows[done].end())
      }

      invariant spans(parts, index, row.first.at, start)

      end = min(start + length, row.end())
      parts.push(Part { index, start, end })
      start = end
    }
  }

  parts
}

// Roughly how many bytes the processor fetches to inspect one of a row's crates.
fn cost_per_crate(row: Row) -> Size { min(row.stride(), row.first.size() + 2 * cache_line) }

// The addresses `start..end` of the row that has this index.
data Part { index: Size, start: Size, end: Size }

fn Part.is_intact(self, bytes: [u8], rows: [Row], stencils: [Stencil?]) -> Bool {
  proved require @is_in(rows)
    and stencils.size == rows.size
    and suits(stencils[@index], rows[@index])
  claim result == @holds(bytes, rows)

  (part, row) = (bytes[@start..@end], rows[@index])
  if stencils[@index] is some(stencil) {
    are_groups_intact(part, @start, row, stencil)
  } else {
    are_stretches_intact(part, @start, row)
  }
}

// Here and below, `part` is some of the floor under a row, and `start` is its address.
//
// Most of the time goes to the kernel, which clears each page as it's first touched. A part may
// begin in the page where its neighbor ends, so it's written in blocks from the back. From the
// front, both cores would clear that page, and it would take half as long again.
fn pack_part(edit part: [u8], start: Size, row: Row, stencil: Stencil?, block_size: Size) {
  proved require is_under(row, start, part.size) and suits(stencil, row) and block_size > 0
  claim holds_part(part, start, row)

  var end = part.size
  while end > 0 {
    invariant end <= part.size
    invariant every i in end..part.size { is_right(part[i], row, start + i) }

    at = (end - 1) / block_size * block_size
    if stencil is some(shape) {
      pack_groups(edit part[at..end], start + at, row, shape)
    } else {
      pack_stretches(edit part[at..end], start + at, row)
    }

    end = at
  }
}

simd fn pack_stretches(edit part: [u8], start: Size, row: Row) {
  proved require is_under(row, start, part.size)
  claim holds_part(part, start, row)

  var stretch = Stretch.first(start, row)
  while stretch.at < part.size {
    invariant stretch.is_placed(start, row)
    invariant every i in 0..min(stretch.at, part.size) { is_right(part[i], row, start + i) }

    (at, size) = (stretch.at, stretch.size(row, part.size))

    // The first call is inlined with a constant size, so its loop is unrolled.
    if size == side {
      pack_stretch(edit part[at..at + side], start, row, stretch)
    } else {
      pack_stretch(edit part[at..at + size], start, row, stretch)
    }

    stretch = stretch.next(size, start, row)
  }
}

inline fn pack_stretch(edit out: [u8], start: Size, row: Row, stretch: Stretch) {
  proved require stretch.is_placed(start, row) and stretch.has_length(out.size, start, row)
  claim holds_part(out, start + stretch.at, row)

  from = stretch.place_in_tile()
  proof stretch_cargo(stretch, out.size, start, row)
  write(
    edit out,
    first_tile.cargo[from..from + out.size],
    first_tile.lanes[from..from + out.size],
    salt(stretch.number, stretch.offset),
  )
}

simd fn pack_groups(edit part: [u8], start: Size, row: Row, stencil: Stencil) {
  proved require is_under(row, start, part.size) and stencil.is_for(row)
  claim holds_part(part, start, row)

  var group = Group.first(start, row)
  while group.at < part.size {
    invariant group.is_placed(start, row)
    invariant every i in 0..min(group.at, part.size) { is_right(part[i], row, start + i) }

    size = group.size(row, part.size)
    pack_group(edit part[group.at..group.at + size], start, row, stencil, group)
    group = group.next(start, row)
  }
}

inline fn pack_group(edit out: [u8], start: Size, row: Row, stencil: Stencil, group: Group) {
  proved require stencil.is_for(row) and group.is_placed(start, row)
  proved require group.has_length(out.size, start, row)
  claim holds_part(out, start + group.at, row)

  (from, to) = (group.from, group.from + out.size)
  proof group_cargo(group, out.size, start, row, stencil)
  write(edit out, stencil.cargo[from..to], stencil.lanes[from..to], salt(group.number, 0))
}

simd fn are_stretches_intact(part: [u8], start: Size, row: Row) -> Bool {
  proved require is_under(row, start, part.size)
  claim result == holds_part(part, start, row)

  // This is about a page's worth of reading ahead, and leaves out the holes.
  crates_ahead = page / max(row.first.size(), 2 * cache_line)
  ahead = if crates_ahead > 0 { crates_ahead * row.stride() } else { page }

  var stretch = Stretch.first(start, row)
  while stretch.at < part.size {
    invariant stretch.is_placed(start, row)
    invariant every i in 0..min(stretch.at, part.size) { is_right(part[i], row, start + i) }

    (at, size) = (stretch.at, stretch.size(row, part.size))
    is_intact = if size == side {
      prefetch(part, at + ahead, side)
      is_stretch_intact(part[at..at + side], start, row, stretch)
    } else {
      prefetch(part, at + ahead, size)
      is_stretch_intact(part[at..at + size], start, row, stretch)
    }

    if not is_intact { return false }
    stretch = stretch.next(size, start, row)
  }

  true
}

inline fn is_stretch_intact(found: [u8], start: Size, row: Row, stretch: Stretch) -> Bool {
  proved require stretch.is_placed(start, row) and stretch.has_length(found.size, start, row)
  claim result == holds_part(found, start + stretch.at, row)

  (from, to) = (stretch.place_in_tile(), stretch.place_in_tile() + found.size)
  proof stretch_cargo(stretch, found.size, start, row)
  matches(
    found,
    first_tile.cargo[from..to],
    first_tile.lanes[from..to],
    salt(stretch.number, stretch.offset),
  )
}

simd fn are_groups_intact(part: [u8], start: Size, row: Row, stencil: Stencil) -> Bool {
  proved require is_under(row, start, part.size) and stencil.is_for(row)
  claim result == holds_part(part, start, row)

  var group = Group.first(start, row)
  while group.at < part.size {
    invariant group.is_placed(start, row)
    invariant every i in 0..min(group.at, part.size) { is_right(part[i], row, start + i) }

    (at, size) = (group.at, group.size(row, part.size))
    prefetch(part, at + page, size)
    if not is_group_intact(part[at..at + size], start, row, stencil, group) { return false }
    group = group.next(start, row)
  }

  true
}

inline fn is_group_intact(
  found: [u8],
  start: Size,
  row: Row,
  stencil: Stencil,
  group: Group,
) -> Bool {
  proved require stencil.is_for(row) and group.is_placed(start, row)
  proved require group.has_length(found.size, start, row)
  claim result == holds_part(found, start + group.at, row)

  (from, to) = (group.from, group.from + found.size)
  proof group_cargo(group, found.size, start, row, stencil)
  matches_under(
    stencil.mask[from..to],
    found,
    stencil.cargo[from..to],
    stencil.lanes[from..to],
    salt(group.number, 0),
  )
}

// A stretch is some bytes that are in one crate and one tile. It begins `at` bytes into a part, and
// `offset` bytes into the crate that has this number.
data Stretch { at: Size, number: Size, offset: Size }

inline fn Stretch.first(start: Size, row: Row) -> Stretch {
  proved require row.first.at <= start
  claim result.is_placed(start, row)
  claim every i in 0..result.at { not row.covers(start + i) }

  (index, offset) = ((start - row.first.at) / row.stride(), (start - row.first.at) % row.stride())
  Stretch { at: 0, number: row.first.number + index * row.step, offset }.next(0, start, row)
}

// A stretch runs to the end of its tile, its crate or the part.
inline fn Stretch.size(self, row: Row, part_size: Size) -> Size {
  min(side - @offset % side, min(row.first.size() - @offset, part_size - @at))
}

// The stretch that follows `size` bytes of this one, beyond any hole.
inline fn Stretch.next(self, size: Size, start: Size, row: Row) -> Stretch {
  proved require row.first.at <= start
    and @number == row.number_at(start + @at)
    and @offset == row.offset_at(start + @at)
  proved require @offset + size <= row.stride()
  claim result.is_placed(start, row) and result.at >= @at + size
  claim every i in @at + size..result.at { not row.covers(start + i) }

  if @offset + size < row.first.size() {
    proof same_crate(row, start + @at, size)
    return Stretch { at: @at + size, number: @number, offset: @offset + size }
  }

  proof following_crate(row, start + @at)
  prove every i in @at + size..@at + row.stride() - @offset { not row.covers(start + i) } by {
    same_crate(row, start + @at, i - @at)
  }

  Stretch { at: @at + row.stride() - @offset, number: @number + row.step, offset: 0 }
}

inline fn Stretch.place_in_tile(self) -> Size { @number % side * side + @offset % side }

// A group is a stencil's worth of a row: the 256 numbers from `number` on, with any holes. It
// begins `at` bytes into a part, and `from` bytes into the stencil.
data Group { at: Size, number: Size, from: Size }

inline fn Group.first(start: Size, row: Row) -> Group {
  proved require row.first.at <= start
  claim result.at == 0 and result.is_placed(start, row)

  group_size = side * row.first.size()
  position = row.first.number * row.first.size() + start - row.first.at
  Group { at: 0, number: position / group_size * side, from: position % group_size }
}

inline fn Group.size(self, row: Row, part_size: Size) -> Size {
  min(side * row.first.size() - @from, part_size - @at)
}

inline fn Group.next(self, start: Size, row: Row) -> Group {
  proved require @is_placed(start, row)
  claim result.is_placed(start, row) and result.at == @at + side * row.first.size() - @from

  Group { at: @at + side * row.first.size() - @from, number: @number + side, from: 0 }
}

inline fn prefetch(part: [u8], at: Size, size: Size) {
  for line in 0..size by cache_line { part.prefetch(at + line) }
}

inline fn write(edit out: [u8], cargo: [u8], lanes: [u8], salt: Salt) {
  require out.size == cargo.size, out.size == lanes.size
  claim every i in 0..out.size { out[i] == salted(cargo[i], lanes[i], salt) }

  for i in 0..out.size { out[i] = salted(cargo[i], lanes[i], salt) }
}

inline fn matches(found: [u8], cargo: [u8], lanes: [u8], salt: Salt) -> Bool {
  require found.size == cargo.size, found.size == lanes.size
  claim result == every i in 0..found.size { found[i] == salted(cargo[i], lanes[i], salt) }

  var damage: u8 = 0
  for i in 0..found.size {
    invariant (damage == 0) == every k in 0..i { found[k] == salted(cargo[k], lanes[k], salt) }

    damage |= found[i] ^ salted(cargo[i], lanes[i], salt)
  }

  damage == 0
}

// The same, leaving out the bytes where the mask is 0.
inline fn matches_under(mask: [u8], found: [u8], cargo: [u8], lanes: [u8], salt: Salt) -> Bool {
  require found.size == cargo.size, found.size == lanes.size, found.size == mask.size
  proved require every i in 0..mask.size { mask[i] == 0 or mask[i] == 0xff }
  claim result
    == every i in 0..found.size { mask[i] == 0 or found[i] == salted(cargo[i], lanes[i], salt) }

  var damage: u8 = 0
  for i in 0..found.size {
    invariant (damage == 0)
      == every k in 0..i { mask[k] == 0 or found[k] == salted(cargo[k], lanes[k], salt) }

    damage |= (found[i] ^ salted(cargo[i], lanes[i], salt)) & mask[i]
  }

  damage == 0
}

// A row of small crates that are close together is done 256 numbers at a time. `cargo` is the first
// tile's crates laid end to end, and `mask` is all ones under those that are in the row.
data Stencil { cargo: List<u8>, lanes: List<u8>, mask: List<u8> }

const widest_stencil_stride = 128

fn Stencil.of(row: Row) -> Stencil? {
  claim suits(result, row)

  if row.count < side or row.stride() > widest_stencil_stride or side % row.step != 0 {
    return none
  }

  size = row.first.size()
  var cargo = List<u8>(), lanes = List<u8>(), mask = List<u8>()
  for number in 0..side {
    invariant cargo.size == number * size and lanes.size == cargo.size and mask.size == cargo.size
    invariant every j in 0..cargo.size { cargo[j] == tile_byte(j / size, j % size) }
    invariant every j in 0..cargo.size { lanes[j] == (j / size + j % size) % 8 }
    invariant every j in 0..cargo.size { mask[j] == mask_byte(row, j / size) }

    prove every j in number * size..number * size + size {
      j / size == number and j % size == j - number * size
    } by {
      divides(j, size, number, j - number * size)
    }

    prove every offset in 0..size {
      first_tile.cargo[number * side + offset] == tile_byte(number, offset)
        and first_tile.lanes[number * side + offset] == (number + offset) % 8
    } by {
      tile_entry(number, offset)
    }

    cargo.extend(first_tile.cargo[number * side..][..size])
    lanes.extend(first_tile.lanes[number * side..][..size])
    mask.grow_by(size, if number % row.step == row.first.number % row.step { 0xff } else { 0 })
  }

  Stencil { cargo, lanes, mask }
}

// Whether each byte that a row's crates cover is the one that its crate arrived with.
pub spec fn holds_cargo(bytes: [u8], row: Row) -> Bool {
  row.end() <= bytes.size
    and every address in row.first.at..row.end() { is_right(bytes[address], row, address) }
}

// Whether this byte may be at this address. In a hole, any may.
pub spec fn is_right(byte: u8, row: Row, address: Int) -> Bool {
  opaque
  not row.covers(address) or byte == cargo_at(row.number_at(address), row.offset_at(address))
}

// This is `cargo_byte`, for a proof's numbers.
pub spec fn cargo_at(number: Int, offset: Int) -> u8 {
  opaque
  if 0 <= number <= 1 << 56 and 0 <= offset <= 1 << 56 { cargo_byte(number, offset) } else { 0 }
}
