// What the cargo is.
part of cargo

// Cargo is made in tiles, each of which has 256 bytes for each of 256 crates. Every tile is the
// first one XORed with eight bytes of its own, its salt, so whole stretches can be done with
// vectors. A byte's lane says which of the eight it takes.
const side = 256
const first_tile: Tile = Tile.first()

type Tile { cargo: List<u8>, lanes: List<u8> }
  claim @cargo.size == side * side and @lanes.size == side * side
  claim every i in 0..@cargo.size { @cargo[i] == hash(i / side + 1, i % side) }
  claim every i in 0..@lanes.size { @lanes[i] == lane(i / side, i % side) }

fn Tile.first() -> Tile {
  Tile {
    cargo: List.filled_by(side * side, i => hash(i / side + 1, i % side)),
    lanes: List.filled_by(side * side, i => lane(i / side, i % side)),
  }
}

type Salt = [u8; 8]

// The byte that a crate arrives with at this offset. It's made from hashes, so that a write to the
// wrong place is unlikely to put the right bytes there.
pub fn cargo_byte(number: Size, offset: Size) -> u8 {
  salted(hash(number % side + 1, offset % side), lane(number, offset), salt(number, offset))
}

inline fn salted(byte: u8, lane: u8, salt: Salt) -> u8 { byte ^ salt[lane & 7] }

// The lanes take turns along a crate, and also along a row of one-byte crates.
fn lane(number: Size, offset: Size) -> u8 { u8((number + offset) % 8) }

// The first tile's salt is 0. That tile has all the cargo of any level that's played by hand.
inline fn salt(number: Size, offset: Size) -> Salt {
  claim result.load_le64(0) == scramble(tile_id(number, offset))

  // `le_bytes` would be stored a byte at a time, and the vector load that follows would stall.
  var bytes: Salt = [0; 8]
  bytes.store_le64(0, scramble(tile_id(number, offset)))
  bytes
}

fn tile_id(number: Size, offset: Size) -> u64 {
  u64(number / side) *% (1 << 32) +% u64(offset / side)
}

fn hash(a: Size, b: Size) -> u8 { u8(mix(u64(a) *% 0x9e37_79b9_7f4a_7c15 +% u64(b)) >> 56) }

// Each step can be undone, so no two tiles have the same salt. The folds carry the high bits down.
fn scramble(id: u64) -> u64 { fold(mix(fold(id))) }

fn mix(seed: u64) -> u64 { fold(seed *% 0xbf58_476d_1ce4_e5b9) *% 0x94d0_49bb_1331_11eb }

fn fold(word: u64) -> u64 { word ^ (word >> 32) }

// Eight bytes in a row, from one tile, are never the same as those at that place in another.
pub proof fn tiles_differ(number: Size, offset: Size, other_number: Size, other_offset: Size) {
  require number < 1 << 40, offset < 1 << 40, other_number < 1 << 40, other_offset < 1 << 40
  require number % side == other_number % side, offset % side == other_offset % side
  require number != other_number or offset != other_offset
  require offset % side + 8 <= side
  claim any i in 0..8 {
    cargo_byte(number, offset + i) != cargo_byte(other_number, other_offset + i)
  }

  // The salts differ in some lane, and one of the eight bytes is in it.
  scramble_loses_nothing(tile_id(number, offset), tile_id(other_number, other_offset))
  (ours, theirs) = (salt(number, offset), salt(other_number, other_offset))
  k = range_list(0, 8).first_where(k => ours[k] != theirs[k]) else 0
  prove ours[k] != theirs[k]
  i = (k + 8 - (number + offset) % 8) % 8
  prove lane(number, offset + i) == k and lane(other_number, other_offset + i) == k
  same_tile(number, offset, i)
  same_tile(other_number, other_offset, i)
  prove cargo_byte(number, offset + i) != cargo_byte(other_number, other_offset + i)
}

// The rest is for proofs.

// Folding twice gives a word back, and so does multiplying by an odd number and its inverse.
proof fn scramble_loses_nothing(a: u64, b: u64) {
  claim if scramble(a) == scramble(b) { a == b }

  // Each can be worked out from its scrambled form.
  unmix(fold(a))
  folds_back(a)
  unmix(fold(b))
  folds_back(b)
}

proof fn unmix(seed: u64) {
  claim fold(fold(fold(mix(seed))) *% 0x3196_42b2_d24d_8ec3) *% 0x96de_1b17_3f11_9089 == seed

  folds_back(mix(seed))
  multiplies_back(seed, 0xbf58_476d_1ce4_e5b9, 0x96de_1b17_3f11_9089)
  multiplies_back(fold(seed *% 0xbf58_476d_1ce4_e5b9), 0x94d0_49bb_1331_11eb, 0x3196_42b2_d24d_8ec3)
}

proof fn folds_back(word: u64) { claim fold(fold(word)) == word }

proof fn multiplies_back(word: u64, factor: u64, inverse: u64) {
  require factor * inverse % (1 << 64) == 1
  claim word *% factor *% inverse == word
}

proof fn same_tile(number: Size, offset: Size, i: Size) {
  require offset % side + i < side, offset + i <= 1 << 56
  claim (offset + i) % side == offset % side + i
  claim salt(number, offset + i) == salt(number, offset)
}

// The first tile's byte for this number and offset.
spec fn tile_byte(number: Int, offset: Int) -> u8 {
  opaque
  if 0 <= number < side and 0 <= offset < side { hash(number + 1, offset) } else { 0 }
}

proof fn tile_entry(number: Int, offset: Int) {
  require 0 <= number < side, 0 <= offset < side
  claim first_tile.cargo[number * side + offset] == tile_byte(number, offset)
  claim first_tile.lanes[number * side + offset] == (number + offset) % 8
}
