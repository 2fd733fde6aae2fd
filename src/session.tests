import random
import ./allocator { Allocator }
import ./cargo { cargo_byte }
import ./level { Level, Preset }
import ./manifest_game { ManifestGame }
import ./samples { parsed }

fn on_level(level: Level) -> Session { Session.new(:adversary(AdversaryGame.new(level)), :plain) }

fn on_preset(preset: Preset) -> Session { on_level(preset.level) }

fn on_manifest(text: Str) -> Session {
  Session.new(:manifest(ManifestGame.new(parsed(text))), :plain)
}

// A session, and its answer to the latest line.
data Turn { session: Session, reply: Text }

fn Session.after(self, lines: [Str]) -> Turn {
  var session = copy self, reply = @welcome()
  for line in lines { reply = session.respond(line) }
  Turn { session, reply }
}

// A line of evenly spaced addresses.
fn run_of(count: Size, first: Int, step: Int) -> Text {
  List.filled_by(count, i => "{first + i * step}").join(" ")
}

// Putting crates down.

test "a refused line says why, and changes nothing" {
  (line, reason) = each(
    ("7", "a crate of 2 bytes at 7 would overlap the one at 7"),
    ("8 9", "a crate of 2 bytes at 9 would overlap the one at 8"),
    ("8 23", "a crate of 2 bytes at 23 would be off the floor, which is bytes 0 to 23"),
    ("-1", "a crate of 2 bytes at -1 would be off the floor, which is bytes 0 to 23"),
    ("8 10 12", "this round has only 2 crates left"),
    ("fit 3", "this round has only 2 crates left"),
    ("paint 1 24 dd", "the floor is bytes 0 to 23"),
    ("paint 3 -1 dd", "the floor is bytes 0 to 23"),
    ("paint 7 1 dd", "the first address is above the last"),
    ("paint 3 dd", "that would paint over the crate at 3"),
    ("paint 4 23 dd", "that would paint over the crate at 5"),
  )

  Turn { session, reply } = on_preset(:shed).after(["fit all", line])
  expect reply == "Refused: {reason}.\n"
  expect session == on_preset(:shed).after(["fit all"]).session
}

test "on a manifest, a refused line gives its crate's own size, and changes nothing" {
  (line, reason) = each(
    ("0 3", "a crate of 1 byte at 3 would overlap the one at 0"),
    ("0 4 9", "a crate of 3 bytes at 9 would be off the floor, which is bytes 0 to 10"),
    ("2 8 0", "no gap would be left for a crate of 3 bytes at 0"),
    ("fit 5", "this round has only 4 crates left"),
  )

  Turn { session, reply } = on_manifest(samples.tight_floor).after([line])
  expect reply == "Refused: {reason}.\n"
  expect session == on_manifest(samples.tight_floor)
}

test "a floor can jam partway through a line" {
  // This leaves four crates of 8 bytes to place, and one gap, at 248.
  var session = on_level(Level { stock_limit: 64, rounds: 4 })
  for line in [run_of(31, 7, 8), run_of(32, 0, 2), "253", run_of(16, 0, 4), run_of(8, 0, 8)] {
    _ = session.respond(line)
  }

  expect session.respond("248 0") == "Refused: no gap would be left for a crate of 8 bytes at 0.\n"
  expect session.respond("fit all").starts_with("First fit chose 248.\n")
  expect session.game.score() == 0
}

test "the end of a round shows the shipment, and then the new floor" {
  expect on_preset(:shed).after(["0 1 2 3 4 5", "fit 2"]).reply.lines() == [
    "First fit chose 6 7.",
    "Round 1 is over. The adversary picks 1, 3, 5... (*), keeps 4 and ships 4.",
    "   0 |(--)[=*](--)[=*](--)[=*](--)[=*]  .   *   .   *   .   *   .   * |",
    "",
    "Round 2 of 3: 2 crates of 2 bytes to place. Stock 4/8. Floor 8, bound 13.",
    "   0 |  0 [==]  2 [==]  4 [==]  6 [==]  8   9  10  11  12  13  14  15 |",
    "  16 | 16  17  18  19  20  21  22  23 |",
  ]
}

// The model follows the manifest's lines, and notes each crate where the player puts it.
test "wherever they're put, a manifest's crates stay intact until they're due out" (seed: u32) {
  text = samples.drawn(seed)
  var session = on_manifest(text), rng = random.new(seed), arrivals = 0
  var model = Map<Text, (Int, Int, Int)>()  // each crate's number, address and size
  for line in text.lines() {
    match line.words().list() {
      ["out", name] => _ = model.swap_remove(name)
      ["in", name, digits] => {
        floor = copy session.game.floor()
        crates = floor.crates().map(crate => (Int(crate.number), Int(crate.at), Int(crate.size())))
        expect crates.sorted() == model.values().sorted()
        for crate in floor.crates() {
          expect floor.bytes[crate.at..crate.end]
            == List.filled_by(crate.size(), i => cargo_byte(crate.number, i))
        }

        size = digits.to_int() else 0
        legal = List.filled_by(floor.bytes.size - size + 1, at => at).filter(at => {
          model.values().all(((_, other, length)) => other + length <= at or at + size <= other)
        })

        expect session.is_over() == legal.is_empty()
        if legal.is_empty() { return }

        tried = rng.below(floor.bytes.size)
        if not legal.has(tried) { expect session.respond("{tried}").starts_with("Refused") }
        at = legal[rng.below(legal.size)]
        expect not session.respond("{at}").starts_with("Refused")
        model[name] = (arrivals, at, size)
        arrivals += 1
      }
      else => {}
    }
  }

  expect session.game.phase() is :finished and session.game.floor().stock == 0
}

// Scout, peek and help.

test "scouting shows both of the adversary's choices, and changes nothing" {
  Turn { session, reply } = on_preset(:shed).after(["0 1 2", "scout"])
  expect session == on_preset(:shed).after(["0 1 2"]).session
  expect reply.lines() == [
    "Each crate that's kept wastes 2 bytes, less its own size.",
    "  Picking 0, 2, 4... wastes 2 bytes.",
    "  Picking 1, 3, 5... wastes 1 byte.",
    "The adversary picks the greater waste, or the second on a tie. So far, that's:",
    "   0 |[=*](--)[=*]  .   *   .   *   .   *   .   *   .   *   .   *   . |",
  ]
}

test "there's nothing to scout in the last round" {
  expect on_preset(:shed)
    .after(["fit all", "fit all", "scout"]).reply
    .starts_with("This is the last round")
}

test "on a manifest, the last round has nothing to scout, whatever leaves after it" {
  expect on_manifest(samples.tight_floor).after(["fit all", "scout"]).reply
    == "This is the last round, so everything will ship out.\n"
}

test "peeking shows the floor's bytes" {
  expect on_preset(:shed).after(["peek"]).reply.lines()[1] == "   0 |{" 00 ".repeat(16)}|"
}

test "on a manifest, peeking shows each crate's cargo, and what was left behind" {
  (stale, kept) = (cargo_byte(0, 0).hex(2), cargo_byte(1, 0).hex(2))
  reply = on_manifest("floor 3\nin a 1\nin b 1\nout a\nin c 1").after(["0 1", "peek"]).reply
  expect reply.lines()[1] == "   0 | {stale} [{kept}] 00 |"
}

test "each kind of game has its own help" {
  help = on_manifest(samples.tight_floor).after(["help"]).reply
  expect help.contains("peak stock") and not help.contains("adversary")
  expect help.lines().all(line => line.size <= 80)
  expect on_preset(:shed).after(["help"]).reply.contains("adversary")
}

test "both kinds of game list paint in their help" {
  for help in [
    on_preset(:shed).after(["help"]).reply,
    on_manifest(samples.tight_floor).after(["help"]).reply,
  ] {
    expect help.contains("\n  paint ")
  }
}

// Paint.

test "paint is answered as peek would be, and outlasts a refused line of moves" {
  reply = on_preset(:shed).after(["paint 17 18 dD"]).reply
  expect reply.lines()[2] == "  16 | 00  dd  dd  00  00  00  00  00 |"
  expect on_preset(:shed).after(["paint 17 18 dD", "17 18 18", "peek"]).reply == reply
}

test "on a manifest, paint that touches any byte of a crate is refused, and changes nothing" {
  Turn { session, reply } =
    on_manifest(samples.tight_floor).after(["2", "paint {each("0 2", "4", "5 10")} dd"])
  expect reply == "Refused: that would paint over the crate at 2.\n"
  expect session == on_manifest(samples.tight_floor).after(["2"]).session
}

// Two players make the same moves, and one of them paints before each.
test "paint stays until it's covered, and makes no difference to a game" (seed: u32) {
  var unpainted = if seed % 2 == 0 { on_preset(:depot) } else { on_manifest(samples.drawn(seed)) }

  var session = copy unpainted, rng = random.new(seed), paint = Map<Int, u8>(), furthest = 0
  floor_size = session.game.floor().bytes.size
  while session.game.phase() is :placing(lowest_gap) {
    first = rng.below(floor_size)
    (last, byte) = (min(first + rng.below(6), floor_size - 1), u8(rng.below(256)))
    is_free = session.game.floor().crates().all(crate => crate.end <= first or last < crate.at)
    expect session.respond("paint {first} {last} {byte.hex(2)}").starts_with("Refused") != is_free
    if is_free {
      for address in first..=last { paint[address] = byte }
      furthest = max(furthest, last)
    }

    size = session.game.crate_size()
    (line, at) = if rng.below(2) == 0 {
      ("fit", lowest_gap)
    } else {
      anywhere = rng.below(floor_size)
      ("{anywhere}", anywhere)
    }

    reply = session.respond(line)
    expect reply == unpainted.respond(line)
    if not reply.starts_with("Refused") {
      paint.retain((address, _) => address < at or address >= at + size)
    }

    floor = session.game.floor()
    for address in 0..floor_size {
      expect floor.bytes[address] == (paint.get(address) else unpainted.game.floor().bytes[address])
    }

    expect session.peek().lines()[1..].size == max(furthest, floor.needed - 1) / 16 + 1
  }

  expect session.game.score() is not none and session.game.score() == unpainted.game.score()
}

// Endings and scores.

test "a finished game ends with praise or a hint" {
  expect on_preset(:shed).after(["fit 7", "8", "9", "9"]).reply.contains("Perfect.")
  expect on_preset(:shed)
    .after(["fit all", "fit all", "fit all"]).reply
    .contains("The bound can be met.")
}

// Spoiler: one byte that's given up in the first round breaks the adversary's tie.
test "every game that fits on a screen can be won with a perfect score" {
  for rounds in 1..=5 {
    for limit in 1 << rounds..=picture.bytes_per_screen / rounds by 1 << rounds {
      var session = on_level(Level { stock_limit: limit, rounds })
      _ = session.respond("fit {limit - 1}")
      _ = session.respond(if rounds > 1 { "{limit}" } else { "fit" })
      while not session.is_over() { _ = session.respond("fit all") }
      expect session.game.score() == 1000
    }
  }
}

test "a jam ends the game" {
  first_round = "7 15 23 31 39 47 55 63 0 2 4 6 8 10 12 14"
  Turn { session, reply } = on_preset(:depot).after([first_round, "0 4 8 12", "0 8"])
  expect session.is_over()
  expect reply.ends_with(
    "Jammed! No gap on the floor can take a crate of 8 bytes.\nScore: 0 of 1000\n"
  )
}

test "quitting a manifest shows no score and no table" {
  expect on_manifest(samples.tight_floor).after(["0", "quit"]).reply
    == "You left before the end, so there's no score.\n"
}

test "a manifest's ending promises nothing" {
  expect on_manifest("floor 4\nin a 1").after(["2"]).reply.lines()[3..8] == [
    "The crate left with its bytes intact.",
    "Floor needed: 3 bytes. Peak stock: 1 byte.",
    "Score: 333 of 1000",
    "",
    "allocator  floor needed  score",
  ]
}

test "an allocator's moves, played by hand, earn the score in its row" (seed: u32) {
  text = samples.drawn(seed)
  for allocator in Allocator.all {
    moves = manifest_wording.moves_to_type(parsed(text), allocator)
    reply = on_manifest(text).after(moves.lines()).reply
    row = reply.lines().last_items(4)[Int(allocator)].words().list()
    expect row[0] == allocator.name and reply.contains("Score: {row[row.size - 1]} of 1000\n")
  }
}

// Any input at all.

type Address = Int where -1 <= it <= 64

type Line =
  | addresses(List<Address>)
  | fit(Int)
  | fit_all
  | paint(Address, Address, u8)
  | other(Text)

test "whatever is typed, the player gets an answer" (lines: List<Line>) {
  var session = on_preset(:depot)
  for line in lines {
    if session.is_over() { break }
    typed = match line {
      :addresses(addresses) => addresses.map(at => "{at}").join(" ")
      :fit(count) => "fit {count}"
      :fit_all => "fit all"
      :paint(first, last, byte) => "paint {first} {last} {byte.hex(2)}"
      :other(text) => text
    }

    expect session.respond(typed).ends_with("\n")
  }
}
