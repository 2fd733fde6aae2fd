// A player's line of moves, in either kind of game. It's made whole, or else refused.
import ./any_game { AnyGame }
import ./first_fit
import ./floor { PlaceRefusal, placing_adds_crates, placing_takes_room }

// The last two give the address and the size of the crate that couldn't be put down.
pub type LineRefusal =
  | too_many
  | no_gap_left(at: Int, size: Size)
  | misplaced(at: Int, size: Size, reason: PlaceRefusal)

// Places a crate at each address, or none of them.
pub fn place_all(edit game: AnyGame, addresses: [Int]) fails LineRefusal {
  claim succeeds == is_legal(old game, addresses)
  claim if succeeds { has_placed(game, old game, addresses) }
  claim if fails { identical(game, old game) }

  check_waiting(game, addresses.size)
  var next = game
  for done, at in addresses {
    invariant is_legal(game, addresses[..done]) and has_placed(next, game, addresses[..done])
    invariant every other: Int {
      every length in 1..game.floor().bytes.size + 1 {
        next.floor().has_room(other, length)
          == (game.floor().has_room(other, length)
            and is_apart(game, addresses[..done], other, length))
      }
    }

    spec size = game.waiting_size(done)
    spec earlier = next.floor()
    prove if is_legal(game, addresses) {
      earlier.has_room(at, size) and 0 <= at < earlier.bytes.size
    }

    place_one(edit next, at)

    proof placing_adds_crates(next.floor(), earlier, at, size, 1)
    prove every length in 1..game.floor().bytes.size + 1 {
      every other: Int {
        next.floor().has_room(other, length)
          == (earlier.has_room(other, length) and (at + size <= other or other + length <= at))
      }
    } by {
      placing_takes_room(next.floor(), earlier, at, size, length)
    }
  }

  game = next
}

// Has first fit place this many crates, unless the floor jams first, and returns their addresses.
pub fn fit(edit game: AnyGame, count: Int) -> List<Size> fails LineRefusal {
  proved require count >= 0
  claim fails == (count > (old game).waiting())
  claim if fails { identical(game, old game) }
  claim if succeeds {
    game.waiting() == (old game).waiting() - count or game.phase() is :jammed
  }

  claim game.floor().keeps_free_bytes((old game).floor())

  check_waiting(game, count)
  var addresses = List<Size>()
  while addresses.size < count and game.phase() is :placing(_) {
    addresses.push(first_fit.place(edit game))
  }

  addresses
}

fn place_one(edit game: AnyGame, at: Int) fails LineRefusal {
  size = game.crate_size()
  if game.phase() is :jammed { fail LineRefusal.no_gap_left(at, size) }
  game.place(at) catch reason { fail LineRefusal.misplaced(at, size, reason) }
}

// A line can't run on into the next round, since the player hasn't seen that floor yet.
fn check_waiting(game: AnyGame, count: Int) fails LineRefusal {
  if count > game.waiting() { fail LineRefusal.too_many }
}

// The claims are written in these terms.

// Whether a crate is waiting for each address, and each has room on the floor and among the others.
pub spec fn is_legal(game: AnyGame, addresses: [Int]) -> Bool {
  addresses.size <= game.waiting() and every i in 0..addresses.size {
    game.floor().has_room(addresses[i], game.waiting_size(i))
      and is_apart(game, addresses[..i], addresses[i], game.waiting_size(i))
  }
}

// Whether these bytes would be clear of the next crates, if they went to these addresses.
spec fn is_apart(game: AnyGame, addresses: [Int], at: Int, size: Int) -> Bool {
  every i in 0..addresses.size {
    addresses[i] + game.waiting_size(i) <= at or at + size <= addresses[i]
  }
}

// Whether this is the earlier game, with just one more crate at each address.
pub spec fn has_placed(game: AnyGame, before: AnyGame, addresses: [Int]) -> Bool {
  (crates, earlier) = (game.floor().crate_list(), before.floor().crate_list())
  game.is_same_round(before)
    and game.floor().arrivals == before.floor().arrivals + addresses.size
    and game.waiting() == before.waiting() - addresses.size
    and game.floor().keeps_free_bytes(before.floor())
    and earlier.is_prefix_of(crates)
    and crates.size == earlier.size + addresses.size
    and every i in 0..addresses.size {
      crates[earlier.size + i].at == addresses[i]
        and crates[earlier.size + i].size() == before.waiting_size(i)
    }
}
