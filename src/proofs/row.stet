// Lemmas about rows.
part of row

// An address is in the same crate, or the hole after it, until the next crate starts.
pub proof fn same_crate(row: Row, address: Int, distance: Int) {
  require row.first.at <= address, 0 <= distance, row.offset_at(address) + distance < row.stride()
  claim row.number_at(address + distance) == row.number_at(address)
  claim row.offset_at(address + distance) == row.offset_at(address) + distance
}

pub proof fn following_crate(row: Row, address: Int) {
  require row.first.at <= address

  spec next = address - row.offset_at(address) + row.stride()
  claim row.number_at(next) == row.number_at(address) + row.step and row.offset_at(next) == 0

  divides(next - row.first.at, row.stride(), (address - row.first.at) / row.stride() + 1, 0)
}

// A division has only one quotient and remainder.
pub proof fn divides(n: Int, divisor: Int, quotient: Int, rest: Int) {
  require n >= 0, 0 <= rest < divisor, n == quotient * divisor + rest
  claim n / divisor == quotient and n % divisor == rest
}

// A crate that's longer than a row's holes can't stand anywhere along it.
pub proof fn no_hole_fits(row: Row, at: Int, size: Int) {
  require row.first.at < at + size, at < row.end(), row.hole_size() < size
  claim any address in at..at + size { row.covers(address) }

  // The next crate starts within a hole's length, and the two would share this byte.
  from = max(at, row.first.at)
  past = (from - row.first.at) % row.stride()
  index = (from - row.first.at) / row.stride()
  shared = if past < row.first.size() { from } else { from - past + row.stride() }
  if past >= row.first.size() { prove index < row.count - 1 }

  prove row.covers(shared)
}

// What a test keeps of a row, if it treats every other crate alike.
proof fn first_two_decide(row: Row, wanted: fn(Crate) -> Bool) {
  require row.alternates(wanted)

  spec crates = row.crate_list()
  spec kept = crates.filter(wanted)
  spec second = crates[min(1, row.count - 1)]
  claim if wanted(crates[0]) and wanted(second) { kept == crates }
  claim if not wanted(crates[0]) and not wanted(second) { kept.is_empty() }
  claim if wanted(crates[0]) and not wanted(second) { is_every_other(kept, crates, 0) }
  claim if not wanted(crates[0]) and wanted(second) { is_every_other(kept, crates, 1) }

  prove every i in 0..row.count { wanted(crates[i]) == wanted(crates[i % 2]) } by {
    like_first_two(crates, wanted, i)
  }

  match (wanted(crates[0]), wanted(second)) {
    (true, true) => filter_all(crates, wanted)
    (true, false) => filter_every_other(crates, wanted, 0)
    (false, true) => filter_every_other(crates, wanted, 1)
    (false, false) => filter_none(crates, wanted)
  }
}

proof fn like_first_two(crates: [Crate], wanted: fn(Crate) -> Bool, index: Int) {
  require 0 <= index < crates.size
  require every i in 2..crates.size { wanted(crates[i]) == wanted(crates[i - 2]) }
  claim wanted(crates[index]) == wanted(crates[index % 2])
  decreases index

  if index >= 2 { like_first_two(crates, wanted, index - 2) }
}

spec fn is_every_other(kept: [Crate], crates: [Crate], from: Int) -> Bool {
  0 <= from <= 1
    and kept.size == (crates.size + 1 - from) / 2
    and every i in 0..kept.size { kept[i] == crates[2 * i + from] }
}

proof fn filter_every_other(crates: [Crate], wanted: fn(Crate) -> Bool, from: Int) {
  require 0 <= from <= 1, every i in 0..crates.size { wanted(crates[i]) == (i % 2 == from) }
  claim is_every_other(crates.filter(wanted), crates, from)

  if crates.size > 0 { filter_every_other(crates[..crates.size - 1], wanted, from) }
}

proof fn half_agrees(row: Row, half: Row, from: Int, address: Int) {
  require 0 <= from <= 1, half.covers(address), half.end() <= row.end()
  require half.step == 2 * row.step, half.first.size() == row.first.size()
  require half.first.at == row.first.at + from * row.stride()
  require half.first.number == row.first.number + from * row.step
  claim half.agrees_at(row, address)

  index = (address - half.first.at) / half.stride()
  divides(address - row.first.at, row.stride(), 2 * index + from, half.offset_at(address))
}

// These tie the claims about a row's addresses to its crates.

pub proof fn inside_crate(row: Row, index: Int, address: Int) {
  require 0 <= index < row.count

  spec crate = row.crate_list()[index]
  claim crate.end <= row.end()
  claim if crate.covers(address) {
    row.covers(address)
      and row.number_at(address) == crate.number
      and row.offset_at(address) == address - crate.at
  }

  if crate.covers(address) {
    divides(address - row.first.at, row.stride(), index, address - crate.at)
  }
}

pub proof fn covers_its_crates(row: Row, address: Int) {
  claim row.covers(address) == any crate in row.crate_list() { crate.covers(address) }

  if row.covers(address) {
    index = (address - row.first.at) / row.stride()
    prove row.crate_list()[index].covers(address)
  }
}

pub proof fn cover_their_crates(rows: [Row], address: Int) {
  claim (any row in rows { row.covers(address) })
    == any crate in crates_in(rows) { crate.covers(address) }

  if rows.last() is some(last) {
    earlier = rows[..rows.size - 1]
    cover_their_crates(earlier, address)
    covers_its_crates(last, address)
  }
}

pub proof fn stock_of_rows(rows: [Row]) {
  claim rows.sum(row => row.stock()) == crates_in(rows).sum(crate => crate.size())

  if rows.last() is some(last) {
    stock_of_rows(rows[..rows.size - 1])
    stock_of_row(last)
  }
}

proof fn stock_of_row(row: Row) {
  claim row.stock() == row.crate_list().sum(crate => crate.size())
}
