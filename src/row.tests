// Crates 7, 9 and 11, at 10..13, 16..19 and 22..25.
const sample = Row { first: Crate { number: 7, at: 10, end: 13 }, count: 3, step: 2 }

expect sample.crates().map(crate => (crate.number, crate.at)) == [(7, 10), (9, 16), (11, 22)]
expect sample.end() == 25 and sample.stock() == 9 and sample.hole_size() == 3

test "the next crate is the first that ends beyond an address" {
  address = each(-1..27)
  expect sample.next_crate(address) == sample.crates().first_where(crate => crate.end > address)
}

test "a row can keep all of its crates, every other one or none" {
  row = Row { ..sample, count: each(1..=5) }
  numbers: List<Int> = each([], [7, 11, 15], [9, 13], [7, 9, 11, 13, 15])
  selected = row.select(crate => numbers.has(crate.number)).map(part => part.crates()) else []
  expect selected == row.crates().filter(crate => numbers.has(crate.number))
}
