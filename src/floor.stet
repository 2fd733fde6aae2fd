// The warehouse floor: a heap of real bytes, and the crates that stand on it.
import ./cargo
import ./crate { Crate }
import ./row { Row }

pub type Floor {
  pub readonly bytes: List<u8>,
  pub readonly rows: List<Row>,  // These are in the order that they arrived.
  pub readonly stock: Size,      // the bytes that crates cover now
  pub readonly needed: Size,     // the end of the furthest crate that there has ever been
  pub readonly arrivals: Size,
}
  tested claim @needed <= @bytes.size
  tested claim every row in @rows { row.end() <= @needed }
  tested claim are_apart(crates_in(@rows))
  tested claim every row in @rows { cargo.holds_cargo(@bytes, row) }
  tested claim @stock == @rows.sum(row => row.stock())

pub type Refusal = off_the_floor | overlaps(Crate)

pub fn Floor.new(size: Size) -> Floor {
  tested claim result.bytes.size == size and result.rows.is_empty()
  tested claim result.needed == 0 and result.arrivals == 0

  Floor { bytes: List.filled(size, u8(0)), rows: [], stock: 0, needed: 0, arrivals: 0 }
}

// Puts the next crate down, or the next `count` of them end to end, and writes their cargo into
// the floor.
pub fn Floor.place(edit self, at: Int, size: Size, count: Size = 1) fails Refusal {
  require size > 0, count > 0
  tested claim succeeds == (old self).has_room(at, count * size)
  tested claim if fails { identical(self, old self) }
  tested claim if succeeds { @is_after_placing(old self, at, size, count) }

  length = count * size
  if at < 0 or at > @bytes.size - length { fail Refusal.off_the_floor }
  if @next_crate(at) is some(other) and other.at < at + length { fail Refusal.overlaps(other) }

  row = Row { first: Crate { number: @arrivals, at, end: at + size }, count, step: 1 }
  cargo.pack(edit @bytes, row)
  @rows.push(row)
  @stock += length
  @needed = max(@needed, at + length)
  @arrivals += count
}

// Ships out the crates that don't stay, and inspects each at the door. As in a real heap, their
// bytes are left behind until something overwrites them. `stays` has to suit `Row.select`.
pub fn Floor.keep_only(edit self, stays: fn(Crate) -> Bool) {
  tested claim @crates() == (old self).crates().filter(stays)
  tested claim @bytes == old @bytes and @needed == old @needed and @arrivals == old @arrivals
  tested claim @stock <= old @stock

  leaving = @rows.filter_map(row => row.select(crate => not stays(crate)))
  if not cargo.are_intact(@bytes, leaving) { panic("a crate was damaged") }

  @rows = @rows.filter_map(row => row.select(stays))
  @stock = @rows.sum(row => row.stock())
}

// Returns the lowest address, from `start` on, that has room for a crate of this size.
pub fn Floor.find_gap(self, size: Size, start: Size) -> Size? {
  require size > 0, start <= @bytes.size
  tested claim if result is some(gap) { gap >= start and @has_room(gap, size) }
  tested claim every at in start..(result else @bytes.size) { not @has_room(at, size) }

  var gap = start
  while gap <= @bytes.size - size {
    tried = gap
    for row in @rows {
      if row.next_crate(gap) is some(other) and other.at < gap + size {
        gap = if row.hole_size() < size { row.end() } else { other.end }
      }
    }

    if gap == tried { return gap }
  }

  none
}

// Where the free bytes that start at this address end.
pub fn Floor.gap_end(self, gap: Size) -> Size { @next_crate(gap)?.at else @bytes.size }

pub fn Floor.crate_at(self, address: Int) -> Crate? {
  crate = try @next_crate(address)
  if crate.covers(address) { crate } else { none }
}

pub fn Floor.crate_count(self) -> Size { @rows.sum(row => row.count) }

// The crates, in the order that they arrived. Like `Row.crates`, it isn't for large floors.
pub fn Floor.crates(self) -> List<Crate> { crates_in(@rows) }

fn crates_in(rows: [Row]) -> List<Crate> { rows.flat_map(row => row.crates()) }

// The lowest crate that covers this address or lies beyond it.
fn Floor.next_crate(self, address: Int) -> Crate? {
  @rows.filter_map(row => row.next_crate(address)).min_by(crate => crate.at)
}

// The claims are written in these terms.

// Whether a crate of this size may be put down here.
pub spec fn Floor.has_room(self, at: Int, size: Int) -> Bool {
  0 <= at
    and at + size <= @bytes.size
    and every crate in @crates() { crate.end <= at or at + size <= crate.at }
}

pub spec fn Floor.is_lowest_gap(self, gap: Int, size: Int) -> Bool {
  @has_room(gap, size) and every at in 0..gap { not @has_room(at, size) }
}

// Whether this floor is the earlier one with just `count` more crates of this size, which stand end
// to end from this address.
pub spec fn Floor.is_after_placing(self, before: Floor, at: Int, size: Int, count: Int) -> Bool {
  @rows.last() is some(row)
    and @rows == before.rows + [row]
    and row.first.number == before.arrivals
    and row.first.at == at
    and row.first.end == at + size
    and row.count == count
    and row.step == 1
    and @bytes.size == before.bytes.size
    and @stock == before.stock + count * size
    and @needed == max(before.needed, at + count * size)
    and @arrivals == before.arrivals + count
}

spec fn are_apart(crates: [Crate]) -> Bool {
  every i in 0..crates.size {
    every j in 0..i {
      crates[i].end <= crates[j].at or crates[j].end <= crates[i].at
    }
  }
}
