fn crates_at(addresses: [Size], size: Size) -> List<Crate> {
  addresses.map(at => Crate { number: 0, at, end: at + size })
}

fn rows_at(addresses: [Size], size: Size) -> List<Row> {
  crates_at(addresses, size).map(crate => Row { first: crate, count: 1, step: 1 })
}

test "a crate is pinned by a position under any of its bytes" {
  positions = Positions { spacing: 4, offset: 1 }
  pinned = crates_at([0, 1, 2, 3, 4, 5, 6], 2).filter(crate => positions.pins(crate))
  expect pinned.map(crate => crate.at) == [0, 1, 4, 5]
}

test "the adversary chooses the positions that waste more" {
  expect next_positions(every_address, rows_at([0, 1, 2, 4], 1))
    == Positions { spacing: 2, offset: 0 }
  expect next_positions(every_address, rows_at([0, 1, 3, 5], 1))
    == Positions { spacing: 2, offset: 1 }
}

test "a tie goes to the shifted positions" {
  expect next_positions(every_address, rows_at([0, 1, 2, 3], 1)).offset == 1
  expect next_positions(Positions { spacing: 2, offset: 1 }, []).offset == 3
}

test "three small crates waste more than four larger ones" {
  rows = rows_at([0, 4, 8], 1) + rows_at([10, 14, 18, 22], 2)
  last = Positions { spacing: 2, offset: 0 }
  expect last.halves().0.waste(rows) == 9 and last.halves().1.waste(rows) == 8
  expect next_positions(last, rows).offset == 0
}

expect crates_to_send(16, 0, 1) == 16
expect crates_to_send(16, 9, 4) == 1
expect crates_to_send(16, 16, 2) == 0
