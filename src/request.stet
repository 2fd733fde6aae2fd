// What a player can type.

pub type Count = Int where it >= 1

pub type Request =
  | put(List<Int>)  // Puts a crate at each address.
  | fit(Count)      // Has first fit place this many crates.
  | fit_all
  | scout
  | peek
  | paint(first: Int, last: Int, byte: u8)
  | look
  | help
  | quit

pub fn parse(line: Str) -> Request? {
  words = line.words().list()
  match words {
    [] | ["look"] => :look
    ["fit"] => :fit(1)
    ["fit", "all"] => :fit_all
    ["fit", count] => :fit(try Count.of(try count.to_int()))
    ["scout"] => :scout
    ["peek"] => :peek
    ["paint", address, byte] => try parse_paint(address, address, byte)
    ["paint", first, last, byte] => try parse_paint(first, last, byte)
    ["help"] | ["?"] => :help
    ["quit"] | ["q"] => :quit
    else => {
      var addresses = List<Int>()
      for word in words { addresses.push(try word.to_int()) }
      :put(addresses)
    }
  }
}

fn parse_paint(first: Str, last: Str, byte: Str) -> Request? {
  if byte.size != 2 { return none }
  :paint(try first.to_int(), try last.to_int(), u8(try byte.parse_digits(16)))
}

expect parse(" 4  6\t-9 ") == :put([4, 6, -9])
expect parse("fit 5") == :fit(5)
expect parse("") == :look
expect parse("paint 4 10") == :paint(4, 4, 16)
expect parse(" paint\t+007 -1  Ff ") == :paint(7, -1, 255)

test "anything else isn't understood" {
  expect parse(each("4 x", "4.5", "fit 0", "fit -1", "fit 1 2", "99999999999999999999")) is none
}

test "paint takes one or two addresses, and exactly two hex digits" {
  expect parse("paint {each("4", "4 5")} {each("d", "0dd", "+d", "-1", "0x", "_d", "é")}") is none
  expect parse("paint {each("", "x", "4 x", "0x4", "1 2 3", "99999999999999999999")} dd") is none
}
