// A row of crates, which lets the game treat millions of them as one value.
import ./crate { Crate }

// A row arrives as crates of one size that are put down end to end, and so have consecutive
// numbers. Each shipment takes every other one, and `step` is then how far apart their numbers are.
// All of its addresses and numbers fit in a Size.
pub data Row { first: Crate, count: Size, step: Size }
  where count > 0
    and step > 0
    and step * (first.end - first.at) <= 1 << 56
    and first.at + count * (step * (first.end - first.at)) <= 1 << 56
    and first.number + (count - 1) * step <= 1 << 56

pub fn Row.of(crate: Crate) -> Row { Row { first: crate, count: 1, step: 1 } }

// The distance from the start of one crate to the start of the next.
pub fn Row.stride(self) -> Size { @step * @first.size() }

// The end of the last crate.
pub fn Row.end(self) -> Size { @first.end + (@count - 1) * @stride() }

// The bytes that the crates cover.
pub fn Row.stock(self) -> Size { @count * @first.size() }

// The length of each hole between two crates.
pub fn Row.hole_size(self) -> Size { @stride() - @first.size() }

pub fn Row.crate(self, index: Size) -> Crate {
  require index < @count
  claim result.at == @first.at + index * @stride() and result.size() == @first.size()
  claim every address in result.at..result.end { @covers(address) }

  shift = index * @stride()
  Crate { number: @first.number + index * @step, at: @first.at + shift, end: @first.end + shift }
}

// This makes a record for each crate, so it's for small floors, claims and tests.
pub fn Row.crates(self) -> List<Crate> { List.filled_by(@count, index => @crate(index)) }

// The first crate that covers this address or lies beyond it.
pub fn Row.next_crate(self, address: Int) -> Crate? {
  claim (result is none) == (address >= @end())
  claim if result is some(crate) {
    crate.end > address
      and (every inside in crate.at..crate.end { @covers(inside) })
      and every before in address..crate.at { not @covers(before) }
  }

  if address < @first.end { return @first }
  if address >= @end() { return none }
  @crate((address - @first.end) / @stride() + 1)
}

// The crates that are wanted, if there are any. Only the first two are asked about, so `wanted` has
// to treat every other crate of the row alike, as the adversary does.
pub fn Row.select(self, wanted: fn(Crate) -> Bool) -> Row? {
  claim if result is some(row) { row.end() <= @end() and row.stock() <= @stock() }
  claim if result is some(row) {
    every address: Int {
      if row.covers(address) { @covers(address) }
    }
  }

  if @count == 1 {
    return if wanted(@first) { self } else { none }
  }

  match (wanted(@first), wanted(@crate(1))) {
    (true, true) => self
    (true, false) => Row { first: @first, count: (@count + 1) / 2, step: 2 * @step }
    (false, true) => Row { first: @crate(1), count: @count / 2, step: 2 * @step }
    (false, false) => none
  }
}

// Whether one of the row's crates is on this byte.
pub spec fn Row.covers(self, address: Int) -> Bool {
  @first.at <= address < @end() and @offset_at(address) < @first.size()
}

// The number of the last crate that starts at or before this address, and how far before.
pub spec fn Row.number_at(self, address: Int) -> Int {
  @first.number + (address - @first.at) / @stride() * @step
}

pub spec fn Row.offset_at(self, address: Int) -> Int { (address - @first.at) % @stride() }

// An address is in the same crate, or the hole after it, until the next crate starts.
pub proof fn same_crate(row: Row, address: Int, distance: Int) {
  require row.first.at <= address, 0 <= distance, row.offset_at(address) + distance < row.stride()
  claim row.number_at(address + distance) == row.number_at(address)
  claim row.offset_at(address + distance) == row.offset_at(address) + distance

  index = (address - row.first.at) / row.stride()
  divides(address + distance - row.first.at, row.stride(), index, row.offset_at(address) + distance)
}

pub proof fn following_crate(row: Row, address: Int) {
  require row.first.at <= address

  spec next = address - row.offset_at(address) + row.stride()
  claim row.number_at(next) == row.number_at(address) + row.step and row.offset_at(next) == 0

  divides(next - row.first.at, row.stride(), (address - row.first.at) / row.stride() + 1, 0)
}

// A division has only one quotient and remainder.
pub proof fn divides(n: Int, divisor: Int, quotient: Int, rest: Int) {
  require n >= 0, 0 <= rest < divisor, n == quotient * divisor + rest
  claim n / divisor == quotient and n % divisor == rest
}

// A crate that's longer than a row's holes can't stand anywhere along it.
pub proof fn no_hole_fits(row: Row, at: Int, size: Int) {
  require row.first.at < at + size, at < row.end(), row.hole_size() < size
  claim any address in at..at + size { row.covers(address) }

  // The next crate starts within a hole's length, and the two would share this byte.
  from = max(at, row.first.at)
  past = (from - row.first.at) % row.stride()
  index = (from - row.first.at) / row.stride()
  shared = if past < row.first.size() { from } else { from - past + row.stride() }
  if past >= row.first.size() { prove index < row.count - 1 }

  prove row.covers(shared)
}
