// A crate, and the bytes that are packed in it.

// Crates are numbered in the order that they arrive. A crate covers the bytes `at..end`.
pub data Crate { number: Size, at: Size, end: Size } where at < end

pub fn Crate.size(self) -> Size { @end - @at }

pub fn Crate.covers(self, address: Int) -> Bool { @at <= address < @end }

// The byte that a crate arrives with at this offset. It's a hash, so that a write to the wrong
// place is very unlikely to put the right bytes there.
pub fn cargo_byte(number: Size, offset: Size) -> u8 {
  seed = (u64(number) +% 1) *% 0x9e37_79b9_7f4a_7c15 +% u64(offset)
  mixed = seed *% 0xbf58_476d_1ce4_e5b9
  u8(((mixed ^ (mixed >> 32)) *% 0x94d0_49bb_1331_11eb) >> 56)
}

test "cargo differs from crate to crate, and along a crate" {
  expect Set.of(List.filled_by(256, number => cargo_byte(number, 0))).size > 128
  expect Set.of(List.filled_by(256, offset => cargo_byte(0, offset))).size > 128
}
