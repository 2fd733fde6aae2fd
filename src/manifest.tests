import ./samples

test "each run of arrivals is a round" {
  manifest = parse(samples.tight_floor)
  expect manifest.floor_size == 11 and manifest.peak == 9
  expect manifest.arrivals.map(it => "{it.name} {it.size} {it.line}")
    == ["list 4 3", "b 1 4", "map 3 5", "B 1 6", "x7 2 10", "list 4 11"]
  expect manifest.rounds
    == [Round { first: 0, end: 4, leaving: [2, 0] }, Round { first: 4, end: 6, leaving: [1] }]
}

test "a blank line or a comment doesn't end a round" {
  expect parse("floor 8\nin a 1\n \t\n  #out a\nin b 1").rounds.size == 1
}

test "a file from another editor is read the same way" {
  expect parse("\u{feff}floor 8\r\nin a 1\r\n") == parse("floor 8\nin a 1")
  expect parse(concat(["floor 8\nin a 1\n# caf", [0xe9]])) == parse("floor 8\nin a 1")
}

test "the limits themselves are allowed" {
  expect parse("floor 268435456\nin Abcdefghij0123456789 268435456").peak == 268_435_456
  expect parse("floor 1\nin in 1\nout in\nin 7 001").peak == 1
}

test "the first fault is reported, with its line and its reason" {
  (line, reason) = each(
    ("put b 1", "expected `floor N`, `in NAME SIZE` or `out NAME`"),
    ("floor 8", "the floor's size has been given already"),
    ("in b_2 1", "a name is 1 to 20 ASCII letters or digits"),
    ("in b 0", "a crate's size is a number from 1 to the floor's size"),
    ("in a 1", "a crate named a is on the floor already"),
    ("out A", "no crate named A is on the floor"),
    ("in b 4", "the stock would be over its limit of 8 bytes"),
  )

  _ = parse("floor 8\n\n# five bytes\nin a 5\n{line}\nnonsense") catch fault {
    expect fault.message() == "line 5: {reason}"
    return
  }

  expect false
}

test "a malformed line is a fault" {
  line = each("in", "in b", "in b 1 1", "in b 1 # one", "IN b 1", "out", "out a a", "floor")
  expect parse("floor 8\nin a 1\n{line}") fails :at_line(3, :malformed)
}

test "a name is 1 to 20 ASCII letters or digits" {
  name = each("Abcdefghij01234567890", "é", "a-b", "a#", "a\u{0}")
  expect parse("floor 8\n{each("in {name} 1", "out {name}")}") fails :at_line(2, :bad_name)
}

test "a size is digits, and within its range" {
  size = each("0", "-1", "+1", "1.0", "1,000", "0x1", "268435457", "99999999999999999999")
  expect parse("floor {size}") fails :at_line(1, :bad_floor_size)
  expect parse("floor 8\nin a {size}") fails :at_line(2, :bad_crate_size)
}

test "the floor comes first" {
  expect parse("\n{each("in a 1", "out a")}\nfloor 8") fails :at_line(2, :floor_not_first)
}

test "a manifest needs a crate" {
  expect parse(each("", "# nothing\n", "floor 8\n")) fails :no_crates
}

type Name = a | b | c
type Width = Int where 1 <= it <= 5
type Line = arrive(Name, Width) | leave(Name) | blank

test "faults and the peak agree with a plain tally" (lines: List<Line>) {
  var text = "floor 8\nin z 1", sizes = Map<Name, Int>(), peak = 1
  for index, line in lines {
    var is_fault = false
    match line {
      :arrive(name, size) => {
        text.add("\nin {name.name} {size}")
        is_fault = sizes.has(name)
        sizes[name] = size
      }
      :leave(name) => {
        text.add("\nout {name.name}")
        is_fault = sizes.swap_remove(name) is none
      }
      :blank => text.add("\n")
    }

    peak = max(peak, 1 + sizes.values().sum())
    if is_fault or peak > 8 {
      expect parse(text) fails :at_line(number, _) and number == index + 3
      return
    }

    expect parse(text).peak == peak
  }
}

test "any bytes are either a manifest or a fault" (bytes: List<u8>) {
  _ = parse(concat([each("", "floor 9\nin "), bytes])) catch _ { return }
}
