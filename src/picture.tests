import ./cargo { cargo_byte }
import ./samples { parsed }

fn sample_floor() -> Floor {
  var floor = Floor.new(36)
  for (at, size) in [(0, 1), (1, 1), (3, 2), (6, 2), (14, 4)] { floor.place(at, size) }
  floor
}

test "the plan shows each crate's ends, and each free address" {
  expect draw(sample_floor(), :plan(20), :plain).lines() == [
    "   0 |[==][==]  2 [======]  5 [======]  8   9  10  11  12  13 [=======|",
    "  16 |=======] 18  19  20  21  22  23  24  25  26  27  28  29  30  31 |",
    "  32 | 32  33  34  35 |",
  ]
}

test "a shipment shows the positions, and which crates leave" {
  positions = Positions { spacing: 4, offset: 0 }
  expect draw(sample_floor(), :shipment(positions), :plain).lines() == [
    "   0 |[=*](--)  . [=====*]  . (------)  *   .   .   .   *   . [=======|",
    "  16 |==*====]  .   .   *   .   .   .   *   .   .   .   *   .   .   . |",
  ]
}

test "the contents show each crate's cargo, and what a departed crate left behind" {
  var floor = Floor.new(4)
  floor.place(0, 2)
  floor.place(3, 1)
  floor.keep_only(crate => crate.at == 0)
  (a, b, stale) = (cargo_byte(0, 0).hex(2), cargo_byte(0, 1).hex(2), cargo_byte(1, 0).hex(2))
  expect draw(floor, :contents, :plain) == "   0 |[{a}  {b}] 00  {stale} |\n"
}

test "the contents reach the furthest byte that was painted, and the other views don't change" {
  (address, rows) = each((2, 2), (31, 2), (32, 3), (35, 3))
  var floor = sample_floor()
  floor.paint(address, address, 0)
  floor.paint(2, 2, 0xdd)
  expect draw(floor, :contents, :plain).lines().size == rows
  for view in [View.plan(20), View.shipment(Positions { spacing: 4, offset: 0 })] {
    expect draw(floor, view, :plain) == draw(sample_floor(), view, :plain)
  }
}

test "in color, the addresses beyond the bound are red" {
  picture = draw(sample_floor(), :plan(20), :colored)
  expect picture.contains("\u{1b}[2m 19 ") and picture.contains("\u{1b}[31m 20 ")
}

test "on a manifest, each crate begins with its name's first two characters" {
  workload = parsed("floor 20\nin a 1\nin bolt 1\nin C 2\nin wraps 3")
  var floor = Floor.new(20)
  for (at, size) in [(1, 1), (0, 1), (3, 2), (15, 3)] { floor.place(at, size) }
  expect draw(floor, :labeled_plan(workload), :plain).lines() == [
    "   0 |[bo][a=]  2 [C=====]  5   6   7   8   9  10  11  12  13  14 [wr=|",
    "  16 |=======] 18  19 |",
  ]

  picture = draw(floor, :labeled_plan(workload), :colored)
  expect picture.contains("\u{1b}[2m  6 ") and picture.contains("\u{1b}[31m  7 ")
}
