import ./crate { Crate }
import ./plain

fn variety(byte_at: fn(Size) -> u8) -> Int { Set.of(List.filled_by(256, byte_at)).size }

test "cargo differs from crate to crate, and along a crate" {
  (number, offset) = each((0, 0), (25_000_000, 0), (1000, 8_000_000))
  apart = each(1, side, side * side)
  expect variety(i => cargo_byte(number + i * apart, offset)) > 128
  expect variety(i => cargo_byte(number, offset + i * apart)) > 128
}

fn new_row(number: Size, at: Size, size: Size, count: Size) -> Row {
  Row { first: Crate { number, at, end: at + size }, count, step: 1 }
}

// The plain version's floor, with just this row on it and three bytes to spare.
fn plain_bytes(row: Row) -> List<u8> {
  var floor = plain.Floor.new(row.end() + 3)
  for crate in row.crates() {
    floor.arrivals = crate.number
    floor.place(crate.at, crate.size())
  }

  floor.bytes
}

test "the inspection notices any damaged byte" {
  row = new_row(number: 7, at: 1, size: 4, count: 1)
  var bytes = List.filled(6, u8(0))
  pack(edit bytes, row)
  expect are_intact(bytes, [row])
  bytes[each(1..5)] ^= 1
  expect not are_intact(bytes, [row])
}

// These sizes and counts are on both sides of a vector's, a stencil's and a tile's limits.
table Shape | size: Size | count: Size {
  one_byte  | 1          | 1
  few       | 3          | 255
  bytes     | 1          | 700
  pairs     | 2          | 256
  odd       | 7          | 300
  vectors   | 32         | 260
  wide      | 129        | 9
  tiles     | 256        | 5
  long      | 1000       | 3
  pages     | 4100       | 2
}

type SmallPart = Int where 32 <= it <= 20_000
type Number = Int where 0 <= it < 1 << 25

test "a row is packed as the plain version packs it" (
  shape: Shape,
  number: Number,
  at: u8,
  part_size: SmallPart,
) {
  row = new_row(number, at, shape.size, shape.count)
  var bytes = List.filled(row.end() + 3, u8(0))
  pack(edit bytes, row, part_size)
  expect bytes == plain_bytes(row)
}

type Step = Int where 1 <= it <= 4

test "the inspection notices damage to a row's crates, and ignores its holes" (
  shape: Shape,
  number: Number,
  step: Step,
  spots: [u16; 3],
  flip: u8,
  part_size: SmallPart,
) {
  row = Row { ..new_row(number, 5, shape.size, shape.count), step }
  var bytes = plain_bytes(row)
  expect are_intact(bytes, [row], part_size)
  for address in [4, 5, row.end() - 1, row.end()].list() + spots.map(spot => spot % bytes.size) {
    bytes[address] ^= max(flip, 1)
    expect are_intact(bytes, [row], part_size)
      == not row.crates().any(crate => crate.covers(address))
    bytes[address] ^= max(flip, 1)
  }
}

test "an inspection that's shared among the cores misses no byte of any row" {
  arrived = [new_row(0, 0, 1, 512), new_row(512, 512, 70, 4), new_row(516, 792, 300, 1)]
  var bytes = List.filled(1092, u8(0))
  for row in arrived { pack(edit bytes, row, part_size: 100) }
  leaving = [
    Row { ..arrived[0], count: 256, step: 2 },
    Row { ..arrived[1], count: 2, step: 2 },
    arrived[2],
  ]
  expect are_intact(bytes, leaving, part_size: 100)

  crates = leaving.flat_map(row => row.crates())
  for address in 0..bytes.size {
    bytes[address] ^= 0x10
    expect are_intact(bytes, leaving, part_size: 100)
      == not crates.any(crate => crate.covers(address))
    bytes[address] ^= 0x10
  }
}

// Counts the 2,000 other tiles whose cargo passes for a row's own, in the `size` bytes from `at`.
fn tiles_that_pass(row: Row, at: Size, size: Size, other_byte: fn(Size, Size) -> u8) -> Int {
  var bytes = plain_bytes(row), passed = 0
  for tile in 1..=2000 {
    for address in at..at + size { bytes[address] = other_byte(tile * side, address) }
    if are_intact(bytes, [row]) { passed += 1 }
  }

  passed
}

// Tiles differ only by their salts, so these bytes are the likeliest to pass for the right ones.
test "the inspection notices bytes that came from the same place in another tile" {
  (at, size) = each((0, 256), (101, 8), (250, 3))
  long = new_row(number: 300, at: 0, size: 256, count: 1)
  expect tiles_that_pass(long, at, size, (shift, offset) => cargo_byte(300 + shift, offset)) == 0
  expect tiles_that_pass(long, at, size, (shift, offset) => cargo_byte(300, offset + shift)) == 0

  small = new_row(number: 512, at: 0, size: 1, count: 255)
  expect tiles_that_pass(small, at, size, (shift, i) => cargo_byte(512 + shift + i, 0)) == 0
}
