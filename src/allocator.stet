// The four built-in players of a manifest.
import ./gap { Gap }
import ./manifest { Manifest }
import ./manifest_game { ManifestGame }
import ./tracked_floor { room_is_in_gaps }

pub type Allocator = first | best | worst | next

// A game that an allocator has played, and where it put each crate, in the order that they arrived.
pub data Run { game: ManifestGame, addresses: List<Size> }

// Plays until the game is finished or jammed.
pub fn Allocator.play(self, manifest: Frozen<Manifest>) -> Run uses nothing {
  claim terminates
  claim result.game.manifest == manifest and result.game.phase is :finished | :jammed
  claim ManifestGame.place never failed
  claim before ManifestGame.place(game, at) {
    any gap: Gap {
      game.free().has_gap(gap) and gap.at == at and @rule_names(gap, game)
    }
  }

  var game = ManifestGame.new(manifest), addresses = List<Size>()
  while game.phase is :placing(_) | :round_over {
    decreases (game.rounds_left(), game.waiting)

    if game.phase is :round_over {
      game.end_round()
    } else {
      at = @choose(game).at
      proof room_is_in_gaps(game.tracked, game.crate_size())
      game.place(at) catch _ { panic("the gap has room") }
      addresses.push(at)
    }
  }

  Run { game, addresses }
}

// The gap for the next crate.
fn Allocator.choose(self, game: ManifestGame) -> Gap {
  require game.phase is :placing(_)
  claim game.free().has_gap(result) and @rule_names(result, game)

  size = game.crate_size()
  proof room_is_in_gaps(game.tracked, size)
  gaps = game.free().inner_gaps
  inner_gap = match self {
    :first => gaps.lowest(size)
    :best => gaps.smallest(size)
    :worst => gaps.largest(size)
    :next => gaps.lowest(size, from: game.previous_end) else gaps.lowest(size)
  }

  inner_gap else game.free().tail else panic("the game isn't jammed")
}

// The claims are written in these terms.

// Whether this gap fits, and no other that fits comes before it.
spec fn Allocator.rule_names(self, gap: Gap, game: ManifestGame) -> Bool {
  size = game.manifest.size_of(game.floor().arrivals)
  gap.size() >= size and every other: Gap {
    if game.free().has_gap(other) and other != gap and other.size() >= size {
      other.end == game.floor().bytes.size
        or (gap.end != game.floor().bytes.size and @prefers(gap, other, game.previous_end - 1))
    }
  }
}

// Compares two gaps that fit, neither of which reaches the floor's end.
spec fn Allocator.prefers(self, gap: Gap, other: Gap, previous_last_byte: Int) -> Bool {
  is_lower = gap.at < other.at
  match self {
    :first => is_lower
    :best => gap.size() < other.size() or (gap.size() == other.size() and is_lower)
    :worst => gap.size() > other.size() or (gap.size() == other.size() and is_lower)
    :next => {
      is_beyond = gap.end - 1 > previous_last_byte
      if is_beyond == (other.end - 1 > previous_last_byte) { is_lower } else { is_beyond }
    }
  }
}
