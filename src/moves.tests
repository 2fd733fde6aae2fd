import ./adversary_game { AdversaryGame }
import ./level { Preset }

type Address = Int where -1 <= it <= 64

// The floor here has a crate on each odd byte up to 15, and four of 2 bytes are waiting.
test "a line is accepted exactly when each of its crates has room" (addresses: List<Address>) {
  var game = AnyGame.adversary(AdversaryGame.new(Preset.depot.level))
  _ = fit(edit game, 16)
  game.end_round()
  (before, wanted) = (game, addresses.first_items(5))
  covered = wanted.flat_map(at => [Int(at), at + 1].list())
  is_free = covered.all(address => 16 <= address < 64 and covered.count(it => it == address) == 1)
  line = wanted.map(at => Int(at))
  if wanted.size <= 4 and is_free {
    place_all(edit game, line)
    expect game.floor().crates()[8..].map(crate => Int(crate.at)) == line
  } else {
    expect place_all(edit game, line) fails _
    expect game == before
  }
}
