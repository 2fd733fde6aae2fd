// The words that both kinds of game use. Those that only one uses go in adversary_wording.stet or
// manifest_wording.stet, and no other module words a game. A mistake that stops a game from
// starting is worded where it's found, in main.stet or manifest.stet.
import ./any_game { AnyGame }
import ./floor { PaintRefusal }
import ./moves { LineRefusal }
import ./scoring { perfect_score }

// What each kind of game tells the player in its own way.
pub type Topic =
  | heading  // the size of the game
  | help
  | progress   // the round, the crates that are waiting, and the floor needed so far
  | plan       // a picture of the floor, with its free addresses
  | scouting   // what would ship out if this round, which isn't the last, ended now
  | shipment   // what ships out, now that such a round is over
  | yardstick  // what the floor needed is scored against
  | afterword  // what follows the score

pub const not_understood = "Type an address, or `help` for the commands.\n"
pub const nothing_to_scout = "This is the last round, so everything will ship out.\n"
pub const farewell = "You left before the end, so there's no score.\n"

pub fn bytes(count: Int) -> Text { count.with_noun("byte", "bytes") }

pub fn welcome(heading: Str) -> Text {
  "THE FRAGMENTED WAREHOUSE\n{heading}"
    + "Type an address to put a crate down, or `help` for the rules.\n\n"
}

// The commands are the same in both games, apart from what `scout` shows.
pub fn help(rules: Str, scout: Str) -> Text {
  """
    {rules}
      4        put the next crate down with its first byte at address 4
      4 6 9    put several down (if one is refused, they all are)
      fit      put the next crate in the lowest gap; also `fit 5` and `fit all`
      scout    {scout}
      peek     see the floor's real bytes, in hex
      paint    set free bytes to a hex value: `paint 4 dd`, or `paint 4 9 dd`
      look     draw the floor again
      help     show this
      quit     leave the game

    """
}

pub fn peek(contents: Str) -> Text {
  "Crates are in brackets. Other bytes are unused or stale.\n{contents}"
}

pub fn last_shipment(plan: Str) -> Text {
  "The last round is over, and everything ships out.\n{plan}\n"
}

pub fn fitted(addresses: [Size]) -> Text {
  "First fit chose {addresses.map(at => "{at}").join(" ")}.\n"
}

pub fn why_not_placed(game: AnyGame, reason: LineRefusal) -> Text {
  refused_because(match reason {
    :too_many => "this round has only {game.waiting().with_noun("crate", "crates")} left"
    :no_gap_left(at, size) => "no gap would be left for {crate_at(at, size)}"
    :misplaced(at, size, :off_the_floor) =>
      "{crate_at(at, size)} would be off the floor, which is {floor_range(game)}"
    :misplaced(at, size, :overlaps(other)) =>
      "{crate_at(at, size)} would overlap the one at {other.at}"
  })
}

pub fn why_not_painted(game: AnyGame, reason: PaintRefusal) -> Text {
  refused_because(match reason {
    :off_the_floor => "the floor is {floor_range(game)}"
    :backwards => "the first address is above the last"
    :covered_by(crate) => "that would paint over the crate at {crate.at}"
  })
}

fn refused_because(problem: Str) -> Text { "Refused: {problem}.\n" }

fn crate_at(at: Int, size: Size) -> Text { "a crate of {bytes(size)} at {at}" }

fn floor_range(game: AnyGame) -> Text { "bytes 0 to {game.floor().bytes.size - 1}" }

// How a game that has ended turned out.
pub fn outcome(game: AnyGame, yardstick: Str) -> Text {
  score = game.score() else panic("the game has ended")
  story = if game.phase() is :jammed {
    "Jammed! No gap on the floor can take a crate of {bytes(game.crate_size())}.\n"
  } else {
    "{all_intact(game.floor().arrivals)}Floor needed: {bytes(game.floor().needed)}. {yardstick}.\n"
  }

  "{story}Score: {score} of {perfect_score}\n"
}

fn all_intact(crates: Size) -> Text {
  if crates == 1 { return "The crate left with its bytes intact.\n" }
  "All {crates.with_commas()} crates left with their bytes intact.\n"
}
