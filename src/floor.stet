// The warehouse floor: a heap of real bytes, and the crates that stand on it.
part proofs/floor

import ./cargo
import ./crate { Crate }
import ./row { Row, cover_their_crates, covers_its_crates, crates_in, no_hole_fits, stock_of_rows }

pub type Floor {
  pub readonly bytes: List<u8>,
  pub readonly rows: List<Row>,  // in the order that they arrived, until `ship` is called
  pub readonly stock: Size,      // the bytes that crates cover now
  pub readonly needed: Size,     // the end of the furthest crate that there has ever been
  pub readonly arrivals: Size,
  pub readonly painted_end: Size,  // just beyond the furthest byte that has ever been painted
}
  claim @needed <= @bytes.size and @painted_end <= @bytes.size
  claim every row in @rows { row.end() <= @needed }
  claim are_apart(@rows)
  claim every row in @rows { cargo.holds_cargo(@bytes, row) }
  claim @stock == @rows.sum(row => row.stock())

  // No crate moves, and the only way out is through the inspection.
  claim every method except [keep_only, ship] {
    (old self).crate_list().is_prefix_of(@crate_list())
  }

pub type PlaceRefusal = off_the_floor | overlaps(Crate)
pub type PaintRefusal = off_the_floor | backwards | covered_by(Crate)

pub fn Floor.new(size: Size) -> Floor {
  claim result.bytes.size == size and result.rows.is_empty()
  claim result.needed == 0 and result.arrivals == 0

  Floor {
    bytes: List.filled(size, u8(0)),
    rows: [],
    stock: 0,
    needed: 0,
    arrivals: 0,
    painted_end: 0,
  }
}

// Puts the next crate down, or the next `count` of them end to end, and writes their cargo into
// the floor.
pub fn Floor.place(edit self, at: Int, size: Size, count: Size = 1) fails PlaceRefusal {
  require size > 0, count > 0
  claim succeeds == (old self).has_room(at, count * size)
  claim if fails { identical(self, old self) }
  claim if succeeds { @is_after_placing(old self, at, size, count) }

  if @obstacle(at, count * size) is some(reason) { fail reason }
  @place_in_gap(at, size, count)
}

// This is `place`, for a caller that knows that there's room.
pub fn Floor.place_in_gap(edit self, at: Size, size: Size, count: Size = 1) {
  require size > 0, count > 0
  proved require @has_room(at, count * size)
  claim @is_after_placing(old self, at, size, count)

  length = count * size
  row = Row { first: Crate { number: @arrivals, at, end: at + size }, count, step: 1 }
  cargo.pack(edit @bytes, row)
  @rows.push(row)
  @stock += length
  @needed = max(@needed, at + length)
  @arrivals += count
  prove crates_in(@rows) == crates_in(old @rows) + row.crate_list()
}

// The reason that `place` would give, for a caller that knows that there's no room.
pub fn Floor.why_no_room(self, at: Int, length: Size) -> PlaceRefusal {
  require length > 0
  proved require not @has_room(at, length)

  @obstacle(at, length) else panic("there's no room")
}

// What keeps these bytes from taking a crate, if anything does. It looks at every row.
fn Floor.obstacle(self, at: Int, length: Size) -> PlaceRefusal? {
  require length > 0
  claim (result is none) == @has_room(at, length)

  if at < 0 or at > @bytes.size - length { return :off_the_floor }
  if @next_crate(at) is some(other) and other.at < at + length { :overlaps(other) } else { none }
}

// Sets the bytes from `first` to `last`, both included. They all have to be free, since a crate has
// to leave with the bytes that it arrived with.
pub fn Floor.paint(edit self, first: Int, last: Int, byte: u8) fails PaintRefusal {
  claim succeeds == (old self).can_paint(first, last)
  claim if fails { identical(self, old self) }
  claim if succeeds { @is_after_painting(old self, first, last, byte) }

  // No crate gains or loses a place that it could go.
  claim every at: Int {
    every size: Int { @has_room(at, size) == (old self).has_room(at, size) }
  }

  if not (0 <= first < @bytes.size and 0 <= last < @bytes.size) { fail PaintRefusal.off_the_floor }
  if first > last { fail PaintRefusal.backwards }
  if @next_crate(first) is some(crate) and crate.at <= last { fail PaintRefusal.covered_by(crate) }

  @bytes[first..last + 1].fill(byte)
  @painted_end = max(@painted_end, last + 1)
}

// Ships out the crates that don't stay, and inspects each at the door. As in a real heap, their
// bytes are left behind until something overwrites them. `stays` has to suit `Row.select`.
pub fn Floor.keep_only(edit self, stays: fn(Crate) -> Bool) {
  proved require every row in @rows { row.alternates(stays) }
  claim @crate_list() == (old self).crate_list().filter(stays)

  // Each crate that leaves was inspected, and passed.
  claim any cargo.are_intact(bytes, leaving, _) returned true {
    bytes == old @bytes
      and crates_in(leaving) == (old self).crate_list().filter(crate => not stays(crate))
  }

  claim every kept in @rows {
    any row in old @rows { kept.is_spaced_after(row, stays) }
  }

  claim @bytes == old @bytes and @needed == old @needed and @arrivals == old @arrivals
  claim @stock <= old @stock

  @inspect(select(@rows, crate => not stays(crate)))
  staying = select(@rows, stays)
  prove every kept in staying { cargo.holds_cargo(@bytes, kept) and kept.end() <= @needed }
  @rows = staying
  @stock = @rows.sum(row => row.stock())
}

// Ships out one row, as `keep_only` would, but without a look at each of the others. The last row
// takes its place in the list, so that the rest needn't shift.
pub fn Floor.ship(edit self, index: Size) {
  require index < @rows.size
  claim @rows == (old @rows).swap_removed(index)

  // It was inspected, and passed.
  claim any cargo.are_intact(bytes, leaving, _) returned true {
    bytes == old @bytes and leaving == [(old @rows)[index]]
  }

  claim @bytes == old @bytes and @needed == old @needed and @arrivals == old @arrivals

  row = @rows[index]
  @inspect([row])
  @stock -= row.stock()
  _ = @rows.swap_remove(index)
}

// Stops the program if any byte of these crates has changed.
fn Floor.inspect(self, leaving: [Row]) {
  if not cargo.are_intact(@bytes, leaving) { panic("a crate was damaged") }
}

// The crates of these rows that are wanted.
fn select(rows: [Row], wanted: fn(Crate) -> Bool) -> List<Row> {
  proved require are_apart(rows) and every row in rows { row.alternates(wanted) }
  claim crates_in(result) == crates_in(rows).filter(wanted)
  claim are_apart(result) and result.sum(row => row.stock()) <= rows.sum(row => row.stock())
  claim every kept in result {
    any row in rows { kept.is_within(row) and kept.is_spaced_after(row, wanted) }
  }

  var selected = List<Row>()
  for done, row in rows {
    // What's selected is part of the rows that are done, so it can't meet any of the rest.
    invariant crates_in(selected) == crates_in(rows[..done]).filter(wanted)
    invariant are_apart(selected)
    invariant selected.sum(kept => kept.stock()) <= rows[..done].sum(earlier => earlier.stock())
    invariant every kept in selected {
      any earlier in 0..done {
        kept.is_within(rows[earlier]) and kept.is_spaced_after(rows[earlier], wanted)
      }
    }

    if row.select(wanted) is some(kept) { selected.push(kept) }
  }

  selected
}

// Returns the lowest address, from `start` on, that has room for a crate of this size.
pub fn Floor.find_gap(self, size: Size, start: Size) -> Size? {
  require size > 0, start <= @bytes.size
  claim if result is some(gap) { gap >= start and @has_room(gap, size) }
  claim every at in start..(result else @bytes.size) { not @has_room(at, size) }

  var gap = start
  while gap <= @bytes.size - size {
    tried = gap
    for done, row in @rows {
      // No earlier address has room, and if the gap hasn't moved, no earlier row is in its way.
      invariant gap >= tried and every at in start..gap { not @has_room(at, size) }
      invariant if gap == tried {
        every earlier in @rows[..done] {
          every address in gap..gap + size { not earlier.covers(address) }
        }
      }

      if row.next_crate(gap) is some(other) and other.at < gap + size {
        prove every at in gap..other.end { not @has_room(at, size) }

        prove if row.hole_size() < size {
          every at in gap..row.end() { not @has_room(at, size) }
        } by {
          prove every at in gap..row.end() { not @has_room(at, size) } by {
            no_hole_fits(row, at, size)
          }
        }

        gap = if row.hole_size() < size { row.end() } else { other.end }
      }
    }

    if gap == tried { return gap }
  }

  none
}

// Where the free bytes that start at this address end.
pub fn Floor.gap_end(self, gap: Size) -> Size {
  proved require @has_room(gap, 1)
  claim every size in 1..@bytes.size + 2 { @has_room(gap, size) == (gap + size <= result) }

  @next_crate(gap)?.at else @bytes.size
}

pub fn Floor.crate_at(self, address: Int) -> Crate? {
  crate = try @next_crate(address)
  if crate.covers(address) { crate } else { none }
}

pub fn Floor.crate_count(self) -> Size { @rows.sum(row => row.count) }

// The crates, in the order of their rows. Like `Row.crates`, it isn't for large floors.
pub fn Floor.crates(self) -> List<Crate> {
  claim result == @crate_list()

  @rows.flat_map(row => row.crates())
}

// The lowest crate that covers this address or lies beyond it.
fn Floor.next_crate(self, address: Int) -> Crate? {
  claim if result is some(crate) {
    crate.end > address and any row in @rows {
      every inside in crate.at..crate.end { row.covers(inside) }
    }
  }

  claim every row in @rows {
    every free in address..(result?.at else @bytes.size) { not row.covers(free) }
  }

  @rows.filter_map(row => row.next_crate(address)).min_by(crate => crate.at)
}

// The other claims are about rows. These say what that means for each crate, on any floor.

pub proof fn no_crates_overlap(floor: Floor) {
  claim never_overlap(floor.crate_list())

  crates_are_apart(floor.rows)
}

// Each crate is on the floor that was needed, and holds the bytes that it arrived with.
pub proof fn crates_hold_their_cargo(floor: Floor) {
  claim every crate in floor.crate_list() {
    crate.end <= floor.needed and cargo.is_intact(floor.bytes, crate)
  }

  prove every row in floor.rows {
    every crate in row.crate_list() {
      crate.end <= floor.needed and cargo.is_intact(floor.bytes, crate)
    }
  } by {
    cargo.holds_each_crate(floor.bytes, row)
  }
}

pub proof fn stock_is_the_crates(floor: Floor) {
  claim floor.stock == floor.crate_list().sum(crate => crate.size())

  stock_of_rows(floor.rows)
}

pub proof fn room_is_between_crates(floor: Floor, at: Int, size: Int) {
  require size > 0
  claim floor.has_room(at, size)
    == (0 <= at <= floor.bytes.size - size and is_clear(floor.crate_list(), at, size))

  clear_of_rows(floor.rows, at, size)
}

// Placing a row adds its crates, end to end and numbered in order, and leaves the others alone.
pub proof fn placing_adds_crates(floor: Floor, before: Floor, at: Int, size: Int, count: Int) {
  require floor.is_after_placing(before, at, size, count)

  spec crates = floor.crate_list()
  spec first = before.crate_list().size
  claim crates.size == first + count and before.crate_list().is_prefix_of(crates)
  claim every n in first..crates.size {
    crates[n].number == before.arrivals + n - first
      and crates[n].at == at + (n - first) * size
      and crates[n].size() == size
  }

  prove crates == before.crate_list() + floor.rows[floor.rows.size - 1].crate_list()
}

// Placing a crate takes away only the room that it overlaps.
pub proof fn placing_takes_room(floor: Floor, before: Floor, at: Int, size: Int, length: Int) {
  require floor.is_after_placing(before, at, size, 1), length > 0
  claim every other: Int {
    floor.has_room(other, length)
      == (before.has_room(other, length) and (at + size <= other or other + length <= at))
  } by {
    placing_adds_crates(floor, before, at, size, 1)
    room_is_between_crates(floor, other, length)
    room_is_between_crates(before, other, length)
  }
}

// The claims are written in these terms.

// Whether these bytes are outside all of the crates.
pub spec fn is_clear(crates: [Crate], at: Int, size: Int) -> Bool {
  every crate in crates { crate.end <= at or at + size <= crate.at }
}

pub spec fn never_overlap(crates: [Crate]) -> Bool {
  every j in 0..crates.size {
    every i in 0..j {
      crates[i].end <= crates[j].at or crates[j].end <= crates[i].at
    }
  }
}

// Every crate on the floor, in the order of their rows.
pub spec fn Floor.crate_list(self) -> List<Crate> { crates_in(@rows) }

// Whether a crate of this size may be put down here.
pub spec fn Floor.has_room(self, at: Int, size: Int) -> Bool {
  0 <= at and at + size <= @bytes.size and every row in @rows {
    every address in at..at + size { not row.covers(address) }
  }
}

pub spec fn Floor.is_lowest_gap(self, gap: Int, size: Int) -> Bool {
  @has_room(gap, size) and every at in 0..gap { not @has_room(at, size) }
}

// Whether this floor is the earlier one with just `count` more crates of this size, which stand end
// to end from this address.
pub spec fn Floor.is_after_placing(self, before: Floor, at: Int, size: Int, count: Int) -> Bool {
  @rows.last() is some(row)
    and @rows == before.rows + [row]
    and row.first.number == before.arrivals
    and row.first.at == at
    and row.first.end == at + size
    and row.count == count
    and row.step == 1
    and @bytes.size == before.bytes.size
    and @stock == before.stock + count * size
    and @needed == max(before.needed, at + count * size)
    and @arrivals == before.arrivals + count
    and every address in 0..@bytes.size {
      at <= address < at + count * size or @bytes[address] == before.bytes[address]
    }
}

// Whether each byte that's free has the value that it had on the earlier floor.
pub spec fn Floor.keeps_free_bytes(self, before: Floor) -> Bool {
  @bytes.size == before.bytes.size and every address in 0..@bytes.size {
    if @has_room(address, 1) { @bytes[address] == before.bytes[address] }
  }
}

pub spec fn Floor.can_paint(self, first: Int, last: Int) -> Bool {
  first <= last and @has_room(first, last - first + 1)
}

// Whether this floor is the earlier one with just these bytes set, and the same crates on it.
pub spec fn Floor.is_after_painting(self, before: Floor, first: Int, last: Int, byte: u8) -> Bool {
  @differs_only_in_paint(before)
    and @painted_end == max(before.painted_end, last + 1)
    and every address in 0..@bytes.size {
      @bytes[address] == if first <= address <= last { byte } else { before.bytes[address] }
    }
}

// The same rows hold the same cargo, so only free bytes can differ.
pub spec fn Floor.differs_only_in_paint(self, other: Floor) -> Bool {
  @bytes.size == other.bytes.size
    and @rows == other.rows
    and @stock == other.stock
    and @needed == other.needed
    and @arrivals == other.arrivals
}

// The crates of one row are apart already, since its stride is at least their size.
spec fn are_apart(rows: [Row]) -> Bool {
  every i in 0..rows.size {
    every address in rows[i].first.at..rows[i].end() {
      if rows[i].covers(address) {
        every j in 0..i { not rows[j].covers(address) }
      }
    }
  }
}
