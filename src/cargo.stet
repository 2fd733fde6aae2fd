// The bytes that are packed in crates, and how a row of them is written and inspected.
part proofs/cargo

import parallel
import ./row { Row }

// Cargo is made in tiles, each of which has 256 bytes for each of 256 crates. Every tile is the
// first one XORed with eight bytes of its own, its salt, so whole stretches can be done with
// vectors. A byte's lane says which of the eight it takes.
const side = 256
const first_tile: List<u8> = List.filled_by(side * side, i => hash(i / side + 1, i % side))
const tile_lanes: List<u8> = List.filled_by(side * side, i => lane(i / side, i % side))

type Salt = [u8; 8]

// The byte that a crate arrives with at this offset. It's made from hashes, so that a write to the
// wrong place is unlikely to put the right bytes there.
pub fn cargo_byte(number: Size, offset: Size) -> u8 {
  salted(hash(number % side + 1, offset % side), lane(number, offset), salt(number, offset))
}

inline fn salted(byte: u8, lane: u8, salt: Salt) -> u8 { byte ^ salt[lane & 7] }

// The lanes take turns along a crate, and also along a row of one-byte crates.
fn lane(number: Size, offset: Size) -> u8 { u8((number + offset) % 8) }

// The first tile's salt is 0. That tile has all the cargo of any game that's played by hand.
inline fn salt(number: Size, offset: Size) -> Salt {
  claim result.load_le64(0) == scramble(tile_id(number, offset))

  // `le_bytes` would be stored a byte at a time, and the vector load that follows would stall.
  var bytes: Salt = [0; 8]
  bytes.store_le64(0, scramble(tile_id(number, offset)))
  bytes
}

fn tile_id(number: Size, offset: Size) -> u64 {
  u64(number / side) *% (1 << 32) +% u64(offset / side)
}

fn hash(a: Size, b: Size) -> u8 { u8(mix(u64(a) *% 0x9e37_79b9_7f4a_7c15 +% u64(b)) >> 56) }

// Each step can be undone, so no two tiles have the same salt. The folds carry the high bits down.
fn scramble(id: u64) -> u64 { fold(mix(fold(id))) }

fn mix(seed: u64) -> u64 { fold(seed *% 0xbf58_476d_1ce4_e5b9) *% 0x94d0_49bb_1331_11eb }

fn fold(word: u64) -> u64 { word ^ (word >> 32) }

// Eight bytes in a row, from one tile, are never the same as those at that place in another.
pub proof fn tiles_differ(number: Size, offset: Size, other_number: Size, other_offset: Size) {
  require number < 1 << 40, offset < 1 << 40, other_number < 1 << 40, other_offset < 1 << 40
  require number % side == other_number % side, offset % side == other_offset % side
  require number != other_number or offset != other_offset
  require offset % side + 8 <= side
  claim any i in 0..8 {
    cargo_byte(number, offset + i) != cargo_byte(other_number, other_offset + i)
  }

  // The salts differ in some lane, and one of the eight bytes is in it.
  scramble_loses_nothing(tile_id(number, offset), tile_id(other_number, other_offset))
  prove tile_id(number, offset) != tile_id(other_number, other_offset)
  prove salt(number, offset) != salt(other_number, other_offset)
  k = range_list(0, 8)
      .first_where(k => salt(number, offset)[k] != salt(other_number, other_offset)[k])
    else 0
  prove salt(number, offset)[k] != salt(other_number, other_offset)[k]
  i = (k + 8 - (number + offset) % 8) % 8
  prove lane(number, offset + i) == k and lane(other_number, other_offset + i) == k
  same_tile(number, offset, i)
  same_tile(other_number, other_offset, i)
  prove cargo_byte(number, offset + i) != cargo_byte(other_number, other_offset + i)
}

const cache_line = 64
const page = 4096

// Large jobs are divided into parts, which the cores share. Tests ask for smaller parts.
const huge_page = 1 << 21
type PartSize = Int where 32 <= it <= huge_page

// Writes the cargo of a row that has just arrived.
pub fn pack(edit bytes: [u8], row: Row, part_size: PartSize = huge_page) {
  require row.end() <= bytes.size, row.step == 1
  tested claim holds_cargo(bytes, row)
  tested claim every address in 0..bytes.size {
    row.first.at <= address < row.end() or bytes[address] == (old bytes)[address]
  }

  // Most of the time goes to the kernel, which clears each page as it's first touched. A part may
  // begin in the page where its neighbor ends, so it's written in blocks from the back. From the
  // front, both cores would clear that page, and it would take half as long again.
  (stencil, block_size) = (Stencil.of(row), part_size / 32)
  bytes[row.first.at..row.end()].parallel_chunks(part_size, (offset, edit part) => {
    for k in reverse 0..part.size.ceil_div(block_size) {
      start = row.first.at + offset + k * block_size
      pack_part(edit part.chunk_up_to(k, block_size), start, row, stencil)
    }
  })
}

// Whether every byte of every crate in these rows is the one that it arrived with. With parts of
// less than a megabyte, the runtime leaves some rounds to one core.
pub fn are_intact(bytes: [u8], rows: [Row], part_size: PartSize = 1 << 20) -> Bool {
  require rows.all(row => row.end() <= bytes.size)
  tested claim result == every row in rows { holds_cargo(bytes, row) }

  // The newest row goes first, while it's still in the cache.
  var parts = List<Part>()
  for index, row in reverse rows {
    length = part_size * row.stride() / cost_per_crate(row)
    for start in row.first.at..row.end() by length {
      parts.push(Part { index, start, end: min(start + length, row.end()) })
    }
  }

  stencils = rows.map(row => Stencil.of(row))
  if rows.sum(row => row.count * cost_per_crate(row)) <= part_size {
    parts.all(part => part.is_intact(bytes, rows, stencils))  // It isn't worth starting threads.
  } else {
    not parallel.map(parts, part => part.is_intact(bytes, rows, stencils)).has(false)
  }
}

// Roughly how many bytes the processor fetches to inspect one of a row's crates.
fn cost_per_crate(row: Row) -> Size { min(row.stride(), row.first.size() + 2 * cache_line) }

// The addresses `start..end` of the row that has this index.
data Part { index: Size, start: Size, end: Size }

fn Part.is_intact(self, bytes: [u8], rows: [Row], stencils: [Stencil?]) -> Bool {
  is_part_intact(bytes[@start..@end], @start, rows[@index], stencils[@index])
}

// Here and below, `part` is some of the floor under a row, and `start` is its address.
simd fn pack_part(edit part: [u8], start: Size, row: Row, stencil: Stencil?) {
  if stencil is some(shape) {
    each_group(start, part.size, row, (at, from, size, salt) => {
      write(
        edit part[at..at + size],
        shape.cargo[from..from + size],
        shape.lanes[from..from + size],
        salt,
      )
    })
  } else {
    each_stretch(start, part.size, row, (at, from, size, salt) => {
      write(
        edit part[at..at + size],
        first_tile[from..from + size],
        tile_lanes[from..from + size],
        salt,
      )
    })
  }
}

simd fn is_part_intact(part: [u8], start: Size, row: Row, stencil: Stencil?) -> Bool {
  var damage: u8 = 0
  if stencil is some(shape) {
    each_group(start, part.size, row, (at, from, size, salt) => {
      prefetch(part, at + page, size)
      (found, cargo, mask) =
        (part[at..at + size], shape.cargo[from..from + size], shape.mask[from..from + size])
      lanes = shape.lanes[from..from + size]
      for i in 0..size {
        damage |= (found[i] ^ salted(cargo[i], lanes[i], salt)) & mask[i]
      }
    })
  } else {
    // This is about a page's worth of reading ahead, and leaves out the holes.
    crates_ahead = page / max(row.first.size(), 2 * cache_line)
    ahead = if crates_ahead > 0 { crates_ahead * row.stride() } else { page }
    each_stretch(start, part.size, row, (at, from, size, salt) => {
      prefetch(part, at + ahead, size)
      (found, cargo) = (part[at..at + size], first_tile[from..from + size])
      lanes = tile_lanes[from..from + size]
      for i in 0..size { damage |= found[i] ^ salted(cargo[i], lanes[i], salt) }
    })
  }

  damage == 0
}

inline fn prefetch(part: [u8], at: Size, size: Size) {
  for line in 0..size by cache_line { part.prefetch(at + line) }
}

inline fn write(edit out: [u8], cargo: [u8], lanes: [u8], salt: Salt) {
  require out.size == cargo.size, out.size == lanes.size

  for i in 0..out.size { out[i] = salted(cargo[i], lanes[i], salt) }
}

// Visits the crates' bytes in a part, in stretches that are each in one crate and one tile. `visit`
// gets a stretch's place in the part, its place in the first tile, its size and its salt.
inline fn each_stretch(start: Size, length: Size, row: Row, visit: fn(Size, Size, Size, Salt)) {
  (size, stride, end) = (row.first.size(), row.stride(), start + length)
  index = (start - row.first.at) / stride
  var number = row.first.number + index * row.step, at = row.first.at + index * stride
  while at < end {
    var offset = max(start - at, 0)
    last = min(size, end - at)
    while offset < last {
      count = min(side - offset % side, last - offset)
      (place, from) = (at + offset - start, number % side * side + offset % side)

      // The first call is inlined with a constant size, so its loops are unrolled.
      if count == side {
        visit(place, from, side, salt(number, offset))
      } else {
        visit(place, from, count, salt(number, offset))
      }

      offset += count
    }

    number += row.step
    at += stride
  }
}

// A row of small crates that are close together is done 256 numbers at a time. `cargo` is the first
// tile's crates laid end to end, and `mask` is all ones under those that are in the row.
data Stencil { cargo: List<u8>, lanes: List<u8>, mask: List<u8> }

const widest_stencil_stride = 128

fn Stencil.of(row: Row) -> Stencil? {
  if row.count < side or row.stride() > widest_stencil_stride or side % row.step != 0 {
    return none
  }

  size = row.first.size()
  var cargo = List<u8>(), lanes = List<u8>(), mask = List<u8>()
  for number in 0..side {
    cargo.extend(first_tile[number * side..][..size])
    lanes.extend(tile_lanes[number * side..][..size])
    mask.grow_by(size, if number % row.step == row.first.number % row.step { 0xff } else { 0 })
  }

  Stencil { cargo, lanes, mask }
}

// The same for a row that has a stencil. Here a stretch has all the crates from one tile, with the
// holes between them, and its second place is in the stencil.
inline fn each_group(start: Size, length: Size, row: Row, visit: fn(Size, Size, Size, Salt)) {
  group_size = side * row.first.size()
  position = row.first.number * row.first.size() + start - row.first.at
  var number = position / group_size * side, from = position % group_size, at = 0
  while at < length {
    count = min(group_size - from, length - at)
    visit(at, from, count, salt(number, 0))
    (number, from, at) = (number + side, 0, at + count)
  }
}

pub spec fn holds_cargo(bytes: [u8], row: Row) -> Bool {
  row.end() <= bytes.size and every crate in row.crates() {
    every address in crate.at..crate.end {
      bytes[address] == cargo_byte(crate.number, address - crate.at)
    }
  }
}
