// Robson's adversary: how many crates it sends, and which it keeps between rounds.
import ./crate { Crate }
import ./row { Row, crates_in, divides }

// The evenly spaced addresses offset, offset + spacing, offset + 2 * spacing and so on.
pub data Positions { spacing: Size, offset: Size } where offset < spacing

// The first round's positions are all the addresses.
pub const every_address = Positions { spacing: 1, offset: 0 }

pub fn Positions.has(self, address: Size) -> Bool { address % @spacing == @offset }

// Whether a crate covers one of the positions.
pub fn Positions.pins(self, crate: Crate) -> Bool {
  claim result == any address in crate.at..crate.end { address % @spacing == @offset }

  first = @first_from(crate.at)
  proof covered_position(self, crate, first)
  first < crate.end
}

// Names the address that shows that a crate is pinned.
proof fn covered_position(positions: Positions, crate: Crate, position: Int) {
  claim if crate.at <= position < crate.end and position % positions.spacing == positions.offset {
    any address in crate.at..crate.end { address % positions.spacing == positions.offset }
  }
}

fn Positions.first_from(self, start: Size) -> Int {
  claim result >= start and result % @spacing == @offset
  claim every address in start..result { address % @spacing != @offset }

  past = start % @spacing
  start - past + @offset + if past > @offset { @spacing } else { 0 }
}

// The two ways to drop every other position. The first keeps the offset, and the second shifts it.
pub fn Positions.halves(self) -> (Positions, Positions) {
  spacing = 2 * @spacing
  (Positions { spacing, offset: @offset }, Positions { spacing, offset: @offset + @spacing })
}

// The next round's crates are as long as the spacing, so each needs a position to itself. A pinned
// crate denies them one, and wastes the part of the spacing that it doesn't fill.
pub fn Positions.waste(self, rows: [Row]) -> Int {
  proved require every row in rows { row.count == 1 or 2 * row.stride() == @spacing }
  claim result == @wasted_by(crates_in(rows))

  var total = 0
  for done, row in rows {
    invariant total == @wasted_by(crates_in(rows[..done]))

    proof pins_alternate(self, row)
    prove @wasted_by(crates_in(rows[..done + 1])) == total + @wasted_by(row.crate_list())
    pinned = row.select(crate => @pins(crate)) else continue
    proof waste_of_row(pinned, @spacing)
    total += pinned.count * @spacing - pinned.stock()
  }

  total
}

// Chooses the half of the positions that wastes more. A tie goes to the shifted half, which is
// what keeps first fit from a perfect score.
pub fn next_positions(last: Positions, rows: [Row]) -> Positions {
  proved require every row in rows { row.count == 1 or row.stride() == last.spacing }
  claim result.is_chosen_after(last, crates_in(rows))

  (unshifted, shifted) = last.halves()
  if unshifted.waste(rows) > shifted.waste(rows) { unshifted } else { shifted }
}

// The adversary sends as many crates as its limit allows.
pub fn crates_to_send(stock_limit: Size, stock: Size, crate_size: Size) -> Size {
  require stock <= stock_limit, crate_size > 0
  claim stock + result * crate_size <= stock_limit < stock + (result + 1) * crate_size

  (stock_limit - stock) / crate_size
}

// The claims are written in these terms.

// Each crate that's pinned wastes the spacing, less its own size.
pub spec fn Positions.wasted_by(self, crates: [Crate]) -> Int {
  crates.filter(crate => @pins(crate)).sum(crate => @spacing - crate.size())
}

// Whether these are the half of the last positions that wastes more, or the shifted half on a tie.
pub spec fn Positions.is_chosen_after(self, last: Positions, crates: [Crate]) -> Bool {
  if @spacing != 2 * last.spacing { return false }
  unshifted = Positions { spacing: @spacing, offset: last.offset }
  shifted = Positions { spacing: @spacing, offset: last.offset + last.spacing }
  self == if unshifted.wasted_by(crates) > shifted.wasted_by(crates) { unshifted } else { shifted }
}

proof fn waste_of_row(row: Row, spacing: Int) {
  claim row.crate_list().sum(crate => spacing - crate.size()) == row.count * spacing - row.stock()
}

// Positions that are twice as far apart as a row's crates pin every other one of them, or none.
pub proof fn pins_alternate(positions: Positions, row: Row) {
  require row.count == 1 or 2 * row.stride() == positions.spacing

  spec crates = row.crate_list()
  claim every i in 2..row.count { positions.pins(crates[i]) == positions.pins(crates[i - 2]) } by {
    pins_repeat(positions, crates[i - 2], crates[i])
  }

  claim row.count == 1 or not (positions.pins(crates[0]) and positions.pins(crates[1]))
}

proof fn pins_repeat(positions: Positions, crate: Crate, later: Crate) {
  require later.at == crate.at + positions.spacing, later.end == crate.end + positions.spacing
  claim positions.pins(later) == positions.pins(crate)
}
