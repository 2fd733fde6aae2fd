import ./cargo { cargo_byte }
import ./plain

test "crates may touch each other and the walls, but not overlap them" {
  var floor = Floor.new(8)
  floor.place(2, 4)
  expect floor.place(1, 2) fails :overlaps(Crate { number: 0, at: 2, end: 6 })
  expect floor.place(5, 2) fails :overlaps(_)
  expect floor.place(0, 8) fails :overlaps(_)
  expect floor.place(each(-1, 7, Int.min_value(), Int.max_value()), 2) fails :off_the_floor
  floor.place(0, 2)
  floor.place(6, 2)
  expect floor.stock == 8
}

test "shipping a crate out frees its bytes, but the floor was still needed" {
  var floor = Floor.new(8)
  floor.place(4, 4)
  floor.keep_only(_ => false)
  expect floor.stock == 0 and floor.needed == 8
  floor.place(3, 2)
}

test "shipping one row frees its bytes, and leaves the others alone" {
  var floor = Floor.new(8)
  for (at, size) in [(5, 3), (0, 2), (2, 3)] { floor.place(at, size) }
  var expected = copy floor
  gone = each(0..3)
  expected.keep_only(crate => crate.number != gone)
  floor.ship(gone)
  expect floor.rows.size == 2 and floor.rows.sorted_by(row => row.first.number) == expected.rows
  expect Floor { ..floor, rows: expected.rows } == expected
}

test "paint may touch crates and the walls, but not go over them" {
  var floor = Floor.new(8)
  for at in [5, 2] { floor.place(at, 2) }
  expect floor.paint(each(-1, 8, Int.min_value(), Int.max_value()), 1, 0xdd) fails :off_the_floor
  expect floor.paint(1, each(-1, 8, Int.min_value(), Int.max_value()), 0xdd) fails :off_the_floor
  expect floor.paint(3, 2, 0xdd) fails :backwards
  for (first, last) in [(0, 2), (3, 3), (3, 4), (0, 7)] {
    expect floor.paint(first, last, 0xdd) fails :covered_by(Crate { number: 1, at: 2, end: 4 })
  }

  for (first, last) in [(7, 7), (4, 4), (0, 1)] { floor.paint(first, last, 0xdd) }
  expect [0, 1, 4, 7].all(address => floor.bytes[address] == 0xdd) and floor.painted_end == 8
  expect floor.stock == 4 and floor.needed == 7
}

test "the search finds the lowest gap that's long enough" {
  var floor = Floor.new(10)
  floor.place(1, 1)
  floor.place(4, 2)
  expect [1, 2, 3, 4, 5].map(size => floor.find_gap(size, 0)) == [0, 2, 6, 6, none]
  expect floor.find_gap(2, 3) == 6 and floor.find_gap(1, 10) is none
}

type Address = Int where -2 <= it <= 18
type Width = Int where 1 <= it <= 5
type Step = place(Address, Width) | ship(Address) | paint(Address, Address, u8)

// The model writes each crate's number, and the byte that it arrived with, on every byte it covers.
test "the floor agrees with a plain model" (steps: List<Step>) {
  var floor = Floor.new(16), model = Map<Int, (Int, u8)>(), arrivals = 0
  var bytes = List.filled(16, u8(0)), painted_end = 0
  for step in steps {
    match step {
      :place(at, size) => {
        addresses = List.filled_by(size, offset => at + offset)
        if addresses.all(address => 0 <= address < 16 and not model.has(address)) {
          floor.place(at, size)
          for offset, address in addresses {
            model[address] = (arrivals, cargo_byte(arrivals, offset))
            bytes[address] = cargo_byte(arrivals, offset)
          }

          arrivals += 1
        } else {
          before = floor
          expect floor.place(at, size) fails _
          expect floor == before
        }
      }
      :ship(address) => {
        floor.keep_only(crate => not crate.covers(address))
        if model.get(address) is some((number, _)) { model.retain((_, held) => held.0 != number) }
      }
      :paint(first, last, byte) => {
        if 0 <= first <= last < 16 and not model.any((address, _) => first <= address <= last) {
          floor.paint(first, last, byte)
          for address in first..=last { bytes[address] = byte }
          painted_end = max(painted_end, last + 1)
        } else {
          before = floor
          expect floor.paint(first, last, byte) fails _
          expect floor == before
        }
      }
    }

    expect floor.stock == model.size and floor.bytes == bytes and floor.painted_end == painted_end
    for address in 0..16 {
      held = floor.crate_at(address).map(crate => (crate.number, floor.bytes[address]))
      expect held == model.get(address)
    }
  }
}

test "a row is refused whole, for the lowest crate in its way" {
  var floor = Floor.new(12)
  floor.place(9, 1)
  floor.place(6, 1)
  expect floor.place(1, 2, count: 5) fails :overlaps(Crate { number: 1, at: 6, end: 7 })
  expect floor.place(10, 1, count: 3) fails :off_the_floor
  floor.place(0, 2, count: 3)
  expect floor.crate_at(5) == Crate { number: 4, at: 4, end: 6 }
}

type Spot = Int where 0 <= it <= 40
type Count = Int where 1 <= it <= 9
type RowStep = fill(Spot, Width, Count) | thin(Bool)

// Unlike a game, this puts small crates in the holes of other rows.
test "a floor with rows on it agrees with the plain version" (steps: List<RowStep>) {
  var floor = Floor.new(40), model = plain.Floor.new(40)
  for step in steps {
    match step {
      :fill(start, size, most) => {
        gap = floor.find_gap(size, start)
        expect gap == model.find_gap(size, start)
        at = gap else continue
        count = min(most, (floor.gap_end(at) - at) / size)
        expect count == most or model.find_gap((count + 1) * size, at) != at
        floor.place(at, size, count)
        for index in 0..count { model.place(at + index * size, size) }
      }
      :thin(keeps_first) => {
        var staying = Set<Int>()
        for row in floor.rows {
          for index, crate in row.crates() {
            if (index % 2 == 0) == keeps_first { staying.add(crate.number) }
          }
        }

        floor.keep_only(crate => staying.has(crate.number))
        model.keep_only(crate => staying.has(crate.number))
      }
    }

    expect floor.crates() == model.crates and floor.bytes == model.bytes
    for address in 0..40 { expect floor.crate_at(address) == model.crate_at(address) }
  }
}
