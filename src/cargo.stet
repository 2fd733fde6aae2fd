// The bytes that are packed in crates, and how a row of them is written and inspected.
part cargo/groups, cargo/stretches, cargo/tiles

import parallel
import ./crate { Crate }
import ./row { Row, covers_its_crates, divides, following_crate, inside_crate, same_crate }

const cache_line = 64
const page = 4096

// Large jobs are divided into parts, which the cores share. Tests ask for smaller parts.
const huge_page = 1 << 21
type PartSize = Int where 32 <= it <= huge_page

// Writes the cargo of a row that has just arrived.
pub fn pack(edit bytes: [u8], row: Row, part_size: PartSize = huge_page) {
  require row.end() <= bytes.size, row.step == 1
  claim holds_cargo(bytes, row)
  claim every address in 0..bytes.size {
    row.first.at <= address < row.end() or bytes[address] == (old bytes)[address]
  }

  stencil = Stencil.of(row)
  edit span = bytes[row.first.at..row.end()]
  span.parallel_chunks(part_size, (offset, edit part) => {
    invariant every i in 0..min(offset, span.size) { is_right(span[i], row, row.first.at + i) }

    pack_part(edit part, row.first.at + offset, row, stencil, part_size / 32)
  })
}

// Here and in the module's other files, `part` is some of the floor under a row, and `start` is its
// address.
//
// Most of the time goes to the kernel, which clears each page as it's first touched. A part may
// begin in the page where its neighbor ends, so it's written in blocks from the back. From the
// front, both cores would clear that page, and it would take half as long again.
fn pack_part(edit part: [u8], start: Size, row: Row, stencil: Stencil?, block_size: Size) {
  proved require is_under(row, start, part.size) and suits(stencil, row) and block_size > 0
  claim holds_part(part, start, row)

  var end = part.size
  while end > 0 {
    // Everything from `end` on is written.
    invariant every i in end..part.size { is_right(part[i], row, start + i) }

    at = (end - 1) / block_size * block_size
    if stencil is some(shape) {
      pack_groups(edit part[at..end], start + at, row, shape)
    } else {
      pack_stretches(edit part[at..end], start + at, row)
    }

    end = at
  }
}

// Whether every byte of every crate in these rows is the one that it arrived with. With parts of
// less than a megabyte, the runtime leaves some rounds to one core.
pub fn are_intact(bytes: [u8], rows: [Row], part_size: PartSize = 1 << 20) -> Bool {
  require rows.all(row => row.end() <= bytes.size)
  claim result == every row in rows { holds_cargo(bytes, row) }

  // A manifest's crates leave one at a time, and for a small one the lists below are much of the
  // work.
  if rows is [row] and row.count == 1 and row.stock() <= part_size {
    return are_stretches_intact(bytes[row.first.at..row.end()], row.first.at, row)
  }

  parts = parts_of(rows, part_size)
  stencils = rows.map(row => Stencil.of(row))
  proof parts_add_up(bytes, rows, parts)
  if rows.sum(row => row.count * cost_per_crate(row)) <= part_size {
    parts.all(part => part.is_intact(bytes, rows, stencils))  // It isn't worth starting threads.
  } else {
    are_intact_on_all_cores(parts, bytes, rows, stencils)
  }
}

// A parallel loop is only proved to end if nothing in its function can panic.
fn are_intact_on_all_cores(parts: [Part], bytes: [u8], rows: [Row], stencils: [Stencil?]) -> Bool {
  proved require stencils.size == rows.size and every part in parts {
    part.is_in(rows) and part.end <= bytes.size and suits(stencils[part.index], rows[part.index])
  }

  claim result == every part in parts { part.holds(bytes, rows) }

  not parallel.map(parts, part => part.is_intact(bytes, rows, stencils)).has(false)
}

// The newest row goes first, while it's still in the cache.
fn parts_of(rows: [Row], part_size: PartSize) -> List<Part> {
  claim every part in result { part.is_in(rows) }
  claim every index in 0..rows.size {
    spans(result, index, rows[index].first.at, rows[index].end())
  }

  var parts = List<Part>()
  for index, row in reverse rows {
    length = part_size * row.stride() / cost_per_crate(row)
    var start = row.first.at
    while start < row.end() {
      invariant row.first.at <= start and every part in parts { part.is_in(rows) }
      invariant every done in index + 1..rows.size {
        spans(parts, done, rows[done].first.at, rows[done].end())
      }

      invariant spans(parts, index, row.first.at, start)

      end = min(start + length, row.end())
      parts.push(Part { index, start, end })
      start = end
    }
  }

  parts
}

// Roughly how many bytes the processor fetches to inspect one of a row's crates.
fn cost_per_crate(row: Row) -> Size { min(row.stride(), row.first.size() + 2 * cache_line) }

// The addresses `start..end` of the row that has this index.
data Part { index: Size, start: Size, end: Size }

fn Part.is_intact(self, bytes: [u8], rows: [Row], stencils: [Stencil?]) -> Bool {
  proved require @is_in(rows)
    and @end <= bytes.size
    and stencils.size == rows.size
    and suits(stencils[@index], rows[@index])
  claim result == @holds(bytes, rows)

  (part, row) = (bytes[@start..@end], rows[@index])
  if stencils[@index] is some(stencil) {
    are_groups_intact(part, @start, row, stencil)
  } else {
    are_stretches_intact(part, @start, row)
  }
}

inline fn prefetch(part: [u8], at: Size, size: Size) {
  for line in 0..size by cache_line { part.prefetch(at + line) }
}

inline fn write(edit out: [u8], cargo: [u8], lanes: [u8], salt: Salt) {
  require out.size == cargo.size, out.size == lanes.size
  claim every i in 0..out.size { out[i] == salted(cargo[i], lanes[i], salt) }

  for i in 0..out.size { out[i] = salted(cargo[i], lanes[i], salt) }
}

// The rest is for proofs.

// Whether a crate holds the bytes that it arrived with.
pub spec fn is_intact(bytes: [u8], crate: Crate) -> Bool {
  crate.end <= bytes.size and every address in crate.at..crate.end {
    bytes[address] == cargo_byte(crate.number, address - crate.at)
  }
}

// A row holds its cargo exactly when each of its crates does.
pub proof fn holds_each_crate(bytes: [u8], row: Row) {
  claim holds_cargo(bytes, row) == every crate in row.crate_list() { is_intact(bytes, crate) }
  claim every crate in row.crate_list() { crate.end <= row.end() }

  crates = row.crate_list()
  prove every i in 0..row.count { row.first.at <= crates[i].at and crates[i].end <= row.end() } by {
    inside_crate(row, i, 0)
  }

  prove every i in 0..row.count {
    every address in crates[i].at..min(crates[i].end, bytes.size) {
      is_right(bytes[address], row, address)
        == (bytes[address] == cargo_byte(crates[i].number, address - crates[i].at))
    }
  } by {
    inside_crate(row, i, address)
  }

  prove every address in row.first.at..min(row.end(), bytes.size) {
    is_right(bytes[address], row, address) or any crate in crates { crate.covers(address) }
  } by {
    covers_its_crates(row, address)
  }
}

// Whether each byte that a row's crates cover is the one that its crate arrived with.
pub spec fn holds_cargo(bytes: [u8], row: Row) -> Bool {
  row.end() <= bytes.size
    and every address in row.first.at..row.end() { is_right(bytes[address], row, address) }
}

// Whether this byte may be at this address. In a hole, any may.
pub spec fn is_right(byte: u8, row: Row, address: Int) -> Bool {
  opaque
  not row.covers(address) or byte == cargo_at(row.number_at(address), row.offset_at(address))
}

// This is `cargo_byte`, for a proof's numbers.
pub spec fn cargo_at(number: Int, offset: Int) -> u8 {
  opaque
  if 0 <= number <= 1 << 56 and 0 <= offset <= 1 << 56 { cargo_byte(number, offset) } else { 0 }
}

// Whether a part of this size lies between a row's two ends.
spec fn is_under(row: Row, start: Int, size: Int) -> Bool {
  row.first.at <= start and start + size <= row.end()
}

spec fn holds_part(part: [u8], start: Int, row: Row) -> Bool {
  every i in 0..part.size { is_right(part[i], row, start + i) }
}

spec fn Part.is_in(self, rows: [Row]) -> Bool {
  @index < rows.size and rows[@index].first.at <= @start <= @end <= rows[@index].end()
}

spec fn Part.holds(self, bytes: [u8], rows: [Row]) -> Bool {
  @index < rows.size
    and @end <= bytes.size
    and every address in @start..@end { is_right(bytes[address], rows[@index], address) }
}

// Whether each of these addresses is in some part of the row that has this index.
spec fn spans(parts: [Part], index: Int, from: Int, to: Int) -> Bool {
  every address in from..to {
    any part in parts { part.index == index and part.start <= address < part.end }
  }
}

proof fn parts_add_up(bytes: [u8], rows: [Row], parts: [Part]) {
  require every row in rows { row.end() <= bytes.size }
  require every part in parts { part.is_in(rows) }
  require every index in 0..rows.size {
    spans(parts, index, rows[index].first.at, rows[index].end())
  }

  claim (every part in parts { part.holds(bytes, rows) })
    == every row in rows { holds_cargo(bytes, row) }
}
