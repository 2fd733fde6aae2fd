// The warehouse floor: a heap of real bytes, and the crates that stand on it.
import ./crate { Crate, cargo_byte }

pub type Floor {
  pub readonly bytes: List<u8>,
  pub readonly crates: List<Crate>,  // These are in the order that they arrived.
  pub readonly stock: Size,          // the bytes that crates cover now
  pub readonly needed: Size,         // the end of the furthest crate that there has ever been
  pub readonly arrivals: Size,
  taken: List<Bool>,
}
  claim @taken.size == @bytes.size and @needed <= @bytes.size
  claim every crate in @crates { crate.end <= @needed }
  claim are_apart(@crates)
  claim every crate in @crates { holds_cargo(@bytes, crate) }
  claim every address in 0..@taken.size { @taken[address] == is_covered(@crates, address) }
  claim @stock == @crates.sum(crate => crate.end - crate.at)

pub type Refusal = off_the_floor | overlaps(Crate)

pub fn Floor.new(size: Size) -> Floor {
  claim result.bytes.size == size and result.crates.is_empty()
  claim result.needed == 0 and result.arrivals == 0

  Floor {
    bytes: List.filled(size, u8(0)),
    crates: [],
    stock: 0,
    needed: 0,
    arrivals: 0,
    taken: List.filled(size, false),
  }
}

// Puts the next crate down, and writes its cargo into the floor.
pub fn Floor.place(edit self, at: Int, size: Size) fails Refusal {
  require size > 0
  claim succeeds == (old self).has_room(at, size)
  claim if fails { identical(self, old self) }
  claim if succeeds { @is_after_placing(old self, at, size) }

  if at < 0 or at > @bytes.size - size { fail Refusal.off_the_floor }
  for address in at..at + size {
    if @taken[address] {
      fail Refusal.overlaps(@crate_at(address) else panic("a taken byte has a crate on it"))
    }
  }

  proof untaken_bytes_have_room(self, at, size)
  crate = Crate { number: @arrivals, at, end: at + size }
  pack(edit @bytes, crate)
  mark_taken(edit @taken, crate)
  @crates.push(crate)
  @stock += size
  @needed = max(@needed, crate.end)
  @arrivals += 1
}

// Ships out the crates that don't stay, and inspects each at the door. As in a real heap, their
// bytes are left behind until something overwrites them.
pub fn Floor.keep_only(edit self, stays: fn(Crate) -> Bool) {
  claim @crates == (old @crates).filter(stays)
  claim @bytes == old @bytes and @needed == old @needed and @arrivals == old @arrivals
  claim @stock <= old @stock

  for crate in @crates {
    if not stays(crate) and not is_intact(@bytes, crate) { panic("a crate was damaged") }
  }

  @crates.retain(stays)
  @stock = @crates.sum(crate => crate.end - crate.at)
  @taken[..@needed].fill(false)
  for done, crate in @crates {
    invariant every address in 0..@taken.size {
      @taken[address] == is_covered(@crates[..done], address)
    }

    mark_taken(edit @taken, crate)
  }
}

// Returns the lowest address, from `start` on, that has room for a crate of this size.
pub fn Floor.find_gap(self, size: Size, start: Size) -> Size? {
  require size > 0, start <= @bytes.size
  claim if result is some(gap) { gap >= start and @has_room(gap, size) }
  claim every at in start..(result else @bytes.size) { not @has_room(at, size) }

  var gap = start
  for address in start..@taken.size {
    invariant start <= gap <= address < gap + size

    // The bytes from `gap` to here are free, and no earlier address had room.
    invariant every free in gap..address { not @taken[free] }
    invariant every at in start..gap { not @has_room(at, size) }

    if @taken[address] {
      gap = address + 1
    } else if address + 1 - gap == size {
      proof untaken_bytes_have_room(self, gap, size)
      return gap
    }
  }

  none
}

// This searches all the crates, so it's for messages and small pictures.
pub fn Floor.crate_at(self, address: Int) -> Crate? {
  @crates.first_where(crate => crate.covers(address))
}

fn pack(edit bytes: [u8], crate: Crate) {
  require crate.end <= bytes.size
  claim holds_cargo(bytes, crate)
  claim every address in 0..bytes.size {
    crate.covers(address) or bytes[address] == (old bytes)[address]
  }

  for address in crate.at..crate.end {
    bytes[address] = cargo_byte(crate.number, address - crate.at)
  }
}

fn is_intact(bytes: [u8], crate: Crate) -> Bool {
  require crate.end <= bytes.size
  claim result == holds_cargo(bytes, crate)

  for address in crate.at..crate.end {
    if bytes[address] != cargo_byte(crate.number, address - crate.at) { return false }
  }

  true
}

fn mark_taken(edit taken: [Bool], crate: Crate) {
  require crate.end <= taken.size
  claim every address in 0..taken.size {
    taken[address] == (crate.covers(address) or (old taken)[address])
  }

  taken[crate.at..crate.end].fill(true)
}

// The claims are written in these terms.

// Whether a crate of this size may be put down here.
pub spec fn Floor.has_room(self, at: Int, size: Int) -> Bool {
  0 <= at
    and at + size <= @bytes.size
    and every crate in @crates { crate.end <= at or at + size <= crate.at }
}

pub spec fn Floor.is_lowest_gap(self, gap: Int, size: Int) -> Bool {
  @has_room(gap, size) and every at in 0..gap { not @has_room(at, size) }
}

// Whether this floor is the earlier one with just one more crate, of this size and at this address.
pub spec fn Floor.is_after_placing(self, before: Floor, at: Int, size: Int) -> Bool {
  @crates.last() is some(crate)
    and @crates == before.crates + [crate]
    and crate.number == before.arrivals
    and crate.at == at
    and crate.end == at + size
    and @bytes.size == before.bytes.size
    and @stock == before.stock + size
    and @needed == max(before.needed, at + size)
    and @arrivals == before.arrivals + 1
}

spec fn are_apart(crates: [Crate]) -> Bool {
  every i in 0..crates.size {
    every j in 0..i {
      crates[i].end <= crates[j].at or crates[j].end <= crates[i].at
    }
  }
}

spec fn holds_cargo(bytes: [u8], crate: Crate) -> Bool {
  crate.end <= bytes.size and every address in crate.at..crate.end {
    bytes[address] == cargo_byte(crate.number, address - crate.at)
  }
}

spec fn is_covered(crates: [Crate], address: Int) -> Bool {
  any crate in crates { crate.at <= address < crate.end }
}

proof fn untaken_bytes_have_room(floor: Floor, at: Int, size: Int) {
  require 0 <= at and size > 0 and at + size <= floor.taken.size
  require every address in at..at + size { not floor.taken[address] }
  claim floor.has_room(at, size)

  // If a crate were in the way, the first byte that the two shared would be taken.
  prove every other in floor.crates { other.end <= at or at + size <= other.at } by {
    prove if at < other.end and other.at < at + size { is_covered(floor.crates, max(at, other.at)) }
  }
}
