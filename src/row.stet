// A row of crates, which lets the game treat millions of them as one value.
part proofs/row

import ./crate { Crate }

// A row arrives as crates of one size that are put down end to end, and so have consecutive
// numbers. Each shipment takes every other one, and `step` is then how far apart their numbers are.
// Its addresses and numbers are no larger than a list can be, so a walk along it can't overflow.
pub data Row { first: Crate, count: Size, step: Size }
  where count > 0
    and step > 0
    and step * (first.end - first.at) <= 1 << 48
    and first.at + count * (step * (first.end - first.at)) <= 1 << 48
    and first.number + (count - 1) * step <= 1 << 48

// The distance from the start of one crate to the start of the next.
pub fn Row.stride(self) -> Size { @step * @first.size() }

// The end of the last crate.
pub fn Row.end(self) -> Size { @first.end + (@count - 1) * @stride() }

// The bytes that the crates cover.
pub fn Row.stock(self) -> Size { @count * @first.size() }

// The length of each hole between two crates.
pub fn Row.hole_size(self) -> Size { @stride() - @first.size() }

pub fn Row.crate(self, index: Size) -> Crate {
  require index < @count
  claim result.at == @first.at + index * @stride() and result.size() == @first.size()
  claim every address in result.at..result.end { @covers(address) }

  shift = index * @stride()
  Crate { number: @first.number + index * @step, at: @first.at + shift, end: @first.end + shift }
}

// This makes a record for each crate, so it's for small floors, claims and tests.
pub fn Row.crates(self) -> List<Crate> {
  claim result == @crate_list()

  List.filled_by(@count, index => @crate(index))
}

// The first crate that covers this address or lies beyond it.
pub fn Row.next_crate(self, address: Int) -> Crate? {
  claim (result is none) == (address >= @end())
  claim if result is some(crate) {
    crate.end > address
      and (every inside in crate.at..crate.end { @covers(inside) })
      and every before in address..crate.at { not @covers(before) }
  }

  if address < @first.end { return @first }
  if address >= @end() { return none }
  @crate((address - @first.end) / @stride() + 1)
}

// The crates that are wanted, if there are any. Only the first two are asked about, so `wanted` has
// to treat every other crate of the row alike, as the adversary does.
pub fn Row.select(self, wanted: fn(Crate) -> Bool) -> Row? {
  proved require @alternates(wanted)
  claim if result is some(row) {
    row.crate_list() == @crate_list().filter(wanted)
  } else {
    @crate_list().filter(wanted).is_empty()
  }

  claim if result is some(row) { row.is_within(self) and row.is_spaced_after(self, wanted) }

  proof first_two_decide(self, wanted)
  if @count == 1 {
    return if wanted(@first) { self } else { none }
  }

  match (wanted(@first), wanted(@crate(1))) {
    (true, true) => self
    (true, false) => @every_other(0)
    (false, true) => @every_other(1)
    (false, false) => none
  }
}

// Every other crate, starting with the one that has this index.
fn Row.every_other(self, from: Size) -> Row {
  require from <= 1, from < @count
  claim result.count == (@count + 1 - from) / 2 and result.stride() == 2 * @stride()
  claim every i in 0..result.count { result.crate_list()[i] == @crate_list()[2 * i + from] }
  claim result.is_within(self)

  half = Row { first: @crate(from), count: (@count + 1 - from) / 2, step: 2 * @step }
  prove every address: Int {
    if half.covers(address) { half.agrees_at(self, address) }
  } by {
    half_agrees(self, half, from, address)
  }

  half
}

// The claims are written in these terms.

// The row's crates, for a proof, where a list can be of any length.
pub spec fn Row.crate_list(self) -> List<Crate> {
  opaque

  claim result.size == @count
  claim every i in 0..result.size {
    result[i].number == @first.number + i * @step
      and result[i].at == @first.at + i * @stride()
      and result[i].end == @first.end + i * @stride()
  }

  range_list(0, @count).map(index => @nth(index))
}

pub spec fn crates_in(rows: [Row]) -> List<Crate> { rows.flat_map(row => row.crate_list()) }

spec fn Row.nth(self, index: Int) -> Crate {
  claim if 0 <= index < @count {
    result.number == @first.number + index * @step
      and result.at == @first.at + index * @stride()
      and result.end == @first.end + index * @stride()
  }

  if index < 0 or index >= @count { return @first }
  proof mul_monotonic(index, @count - 1, @step)
  proof mul_monotonic(index, @count - 1, @stride())
  shift = index * @stride()
  Crate { number: @first.number + index * @step, at: @first.at + shift, end: @first.end + shift }
}

// Whether a test treats every other crate of the row alike.
pub spec fn Row.alternates(self, wanted: fn(Crate) -> Bool) -> Bool {
  every i in 2..@count { wanted(@crate_list()[i]) == wanted(@crate_list()[i - 2]) }
}

// Whether each byte of this row is the same byte of the same crate in the whole one.
pub spec fn Row.is_within(self, whole: Row) -> Bool {
  @end() <= whole.end() and @stock() <= whole.stock() and every address: Int {
    if @covers(address) { @agrees_at(whole, address) }
  }
}

pub spec fn Row.agrees_at(self, whole: Row, address: Int) -> Bool {
  whole.covers(address)
    and @number_at(address) == whole.number_at(address)
    and @offset_at(address) == whole.offset_at(address)
}

// What's selected from a row is twice as far apart, unless two neighbors were wanted.
pub spec fn Row.is_spaced_after(self, whole: Row, wanted: fn(Crate) -> Bool) -> Bool {
  @count == 1
    or whole.count > 1
      and (@stride() == 2 * whole.stride()
        or (wanted(whole.crate_list()[0]) and wanted(whole.crate_list()[1])))
}

// Whether one of the row's crates is on this byte.
pub spec fn Row.covers(self, address: Int) -> Bool {
  @first.at <= address < @end() and @offset_at(address) < @first.size()
}

// The number of the last crate that starts at or before this address, and how far before.
pub spec fn Row.number_at(self, address: Int) -> Int {
  @first.number + (address - @first.at) / @stride() * @step
}

pub spec fn Row.offset_at(self, address: Int) -> Int { (address - @first.at) % @stride() }
