// Either kind of game, as a player's moves see it.
import ./adversary_game { AdversaryGame }
import ./floor { Floor, PaintRefusal, PlaceRefusal }
import ./manifest_game { ManifestGame }
import ./phase { Phase }

pub type AnyGame = adversary(AdversaryGame) | manifest(ManifestGame)

pub fn AnyGame.floor(self) -> read Floor {
  match self {
    :adversary(game) => game.floor
    :manifest(game) => game.floor()
  }
}

pub fn AnyGame.phase(self) -> Phase {
  match self {
    :adversary(game) => game.phase
    :manifest(game) => game.phase
  }
}

pub fn AnyGame.round(self) -> Size {
  match self {
    :adversary(game) => game.round
    :manifest(game) => game.round
  }
}

pub fn AnyGame.waiting(self) -> Size {
  match self {
    :adversary(game) => game.waiting
    :manifest(game) => game.waiting
  }
}

// The size of the next crate.
pub fn AnyGame.crate_size(self) -> Size {
  require @waiting() > 0
  claim result == @waiting_size(0)

  match self {
    :adversary(game) => game.crate_size()
    :manifest(game) => game.crate_size()
  }
}

pub fn AnyGame.is_last_round(self) -> Bool {
  match self {
    :adversary(game) => game.is_last_round()
    :manifest(game) => game.is_last_round()
  }
}

pub fn AnyGame.score(self) -> Int? {
  match self {
    :adversary(game) => game.score()
    :manifest(game) => game.score()
  }
}

pub fn AnyGame.place(edit self, at: Int) fails PlaceRefusal {
  require @phase() is :placing(_)

  spec size = (old self).waiting_size(0)
  claim succeeds == (old self).floor().has_room(at, size)
  claim if fails { identical(self, old self) }
  claim if succeeds { @floor().is_after_placing((old self).floor(), at, size, 1) }
  claim if succeeds { @waiting() == (old self).waiting() - 1 }
  claim @is_same_round(old self) and @phase() is not :finished

  match edit self {
    :adversary(game) => game.place(at)
    :manifest(game) => game.place(at)
  }
}

pub fn AnyGame.paint(edit self, first: Int, last: Int, byte: u8) fails PaintRefusal {
  claim succeeds == (old self).floor().can_paint(first, last)
  claim if fails { identical(self, old self) }
  claim if succeeds {
    @floor().is_after_painting((old self).floor(), first, last, byte)
  }

  claim @differs_only_in_paint(old self) and @score() == (old self).score()

  match edit self {
    :adversary(game) => game.paint(first, last, byte)
    :manifest(game) => game.paint(first, last, byte)
  }
}

pub fn AnyGame.end_round(edit self) {
  require @phase() is :round_over

  match edit self {
    :adversary(game) => game.end_round()
    :manifest(game) => game.end_round()
  }
}

// The claims are written in these terms.

// The size of the waiting crate that has this many others ahead of it.
pub spec fn AnyGame.waiting_size(self, ahead: Int) -> Int {
  match self {
    :adversary(game) => game.crate_size()
    :manifest(game) => game.manifest.size_of(game.floor().arrivals + ahead)
  }
}

pub spec fn AnyGame.rounds_left(self) -> Int {
  match self {
    :adversary(game) => game.rounds_left()
    :manifest(game) => game.rounds_left()
  }
}

// Whether the two have the same level, or the same manifest.
pub spec fn AnyGame.has_same_rules(self, other: AnyGame) -> Bool {
  match self {
    :adversary(game) => other is :adversary(earlier) and game.level == earlier.level
    :manifest(game) => other is :manifest(earlier) and game.manifest == earlier.manifest
  }
}

pub spec fn AnyGame.is_same_round(self, other: AnyGame) -> Bool {
  @has_same_rules(other)
    and @round() == other.round()
    and if self is :adversary(game) and other is :adversary(earlier) {
      game.positions == earlier.positions
    }
}

pub spec fn AnyGame.differs_only_in_paint(self, other: AnyGame) -> Bool {
  @floor().differs_only_in_paint(other.floor())
    and @is_same_round(other)
    and @waiting() == other.waiting()
    and @phase() == other.phase()
}
