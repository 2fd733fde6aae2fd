// What a player can type.

pub type Count = Int where it >= 1

pub type Request =
  | put(List<Int>)  // Puts a crate at each address.
  | fit(Count)      // Has first fit place this many crates.
  | fit_all
  | scout
  | peek
  | paint(first: Int, last: Int, byte: u8)
  | look
  | help
  | quit

pub const adversary_help = """
  Crates arrive in rounds of doubling size, and never move once they're down.
  Between rounds the adversary drops every other one of its positions, keeping
  the half that wastes more of your floor. Crates that cover a position stay,
  and the rest ship out. Use as little floor as you can, counting from byte 0.

    4        put the next crate down with its first byte at address 4
    4 6 9    put several down (if one is refused, they all are)
    fit      put the next crate in the lowest gap; also `fit 5` and `fit all`
    scout    see what the adversary would do if the round ended now
    peek     see the floor's real bytes, in hex
    paint    set free bytes to a hex value: `paint 4 dd`, or `paint 4 9 dd`
    look     draw the floor again
    help     show this
    quit     leave the game

  """

pub const manifest_help = """
  Crates arrive and leave as the manifest says, and never move once they're
  down. Each run of arrivals is a round. Use as little floor as you can,
  counting from byte 0. Your score is 1000 times the peak stock, divided by the
  floor that you needed, or 0 if a crate fits nowhere. Not every manifest allows
  1000, so try to beat the four allocators, whose scores follow yours.

    4        put the next crate down with its first byte at address 4
    4 6 9    put several down (if one is refused, they all are)
    fit      put the next crate in the lowest gap; also `fit 5` and `fit all`
    scout    see which crates ship out after this round
    peek     see the floor's real bytes, in hex
    paint    set free bytes to a hex value: `paint 4 dd`, or `paint 4 9 dd`
    look     draw the floor again
    help     show this
    quit     leave the game

  """

pub fn parse(line: Str) -> Request? {
  words = line.words().list()
  match words {
    [] | ["look"] => :look
    ["fit"] => :fit(1)
    ["fit", "all"] => :fit_all
    ["fit", count] => :fit(try Count.of(try count.to_int()))
    ["scout"] => :scout
    ["peek"] => :peek
    ["paint", address, byte] => try parse_paint(address, address, byte)
    ["paint", first, last, byte] => try parse_paint(first, last, byte)
    ["help"] | ["?"] => :help
    ["quit"] | ["q"] => :quit
    else => {
      var addresses = List<Int>()
      for word in words { addresses.push(try word.to_int()) }
      :put(addresses)
    }
  }
}

fn parse_paint(first: Str, last: Str, byte: Str) -> Request? {
  if byte.size != 2 { return none }
  :paint(try first.to_int(), try last.to_int(), u8(try byte.parse_digits(16)))
}

expect parse(" 4  6\t-9 ") == :put([4, 6, -9])
expect parse("fit 5") == :fit(5)
expect parse("") == :look
expect parse("paint 4 10") == :paint(4, 4, 16)
expect parse(" paint\t+007 -1  Ff ") == :paint(7, -1, 255)

test "anything else isn't understood" {
  expect parse(each("4 x", "4.5", "fit 0", "fit -1", "fit 1 2", "99999999999999999999")) is none
}

test "paint takes one or two addresses, and exactly two hex digits" {
  expect parse("paint {each("4", "4 5")} {each("d", "0dd", "+d", "-1", "0x", "_d", "é")}") is none
  expect parse("paint {each("", "x", "4 x", "0x4", "1 2 3", "99999999999999999999")} dd") is none
}
