// A player's own workload: which crates arrive and leave, and in what order.

const largest_floor = 1 << 28
const longest_name = 20
const byte_order_mark = "\u{feff}"

pub type FloorSize = Int where 1 <= it <= largest_floor
pub type CrateSize = Int where 1 <= it <= largest_floor

pub data Arrival { name: Text, size: CrateSize, line: Size }

// A crate's number is its index among the manifest's arrivals. A round brings the crates
// `first..end`, and then those in `leaving` ship out.
pub data Round { first: Size, end: Size, leaving: List<Size> }

pub type Manifest {
  pub readonly floor_size: FloorSize,
  pub readonly arrivals: List<Arrival>,
  pub readonly rounds: List<Round>,
  pub readonly peak: Size,  // the most stock that it ever holds
}
  claim not @rounds.is_empty() and are_runs(@rounds, @arrivals.size)

pub type Fault = at_line(Size, Problem) | no_crates

pub type Problem =
  | malformed
  | floor_not_first
  | second_floor
  | bad_floor_size
  | bad_name
  | bad_crate_size
  | name_taken(Text)
  | absent(Text)
  | over_limit(FloorSize)

// Reads a whole manifest, or fails with its first fault.
pub fn parse(text: [u8]) -> Manifest fails Fault uses nothing {
  var draft = Draft {}, line_number = 0
  for line in (text.strip_prefix(byte_order_mark) else text).split('\n') {
    line_number += 1
    words = line.words().list()
    if words.is_empty() or words[0].starts_with("#") { continue }
    draft.add(words, line_number) catch problem { fail Fault.at_line(line_number, problem) }
  }

  floor_size = draft.floor_size else fail Fault.no_crates
  if draft.rounds.is_empty() { fail Fault.no_crates }
  Manifest { floor_size, arrivals: draft.arrivals, rounds: draft.rounds, peak: draft.peak }
}

pub fn Fault.message(self) -> Text {
  match self {
    :at_line(number, problem) => "line {number}: {problem.message()}"
    :no_crates => "the manifest has no crates"
  }
}

fn Problem.message(self) -> Text {
  match self {
    :malformed => "expected `floor N`, `in NAME SIZE` or `out NAME`"
    :floor_not_first => "`floor N` has to come first"
    :second_floor => "the floor's size has been given already"
    :bad_floor_size => "a floor's size is a number from 1 to {largest_floor}"
    :bad_name => "a name is 1 to {longest_name} ASCII letters or digits"
    :bad_crate_size => "a crate's size is a number from 1 to the floor's size"
    :name_taken(name) => "a crate named {name} is on the floor already"
    :absent(name) => "no crate named {name} is on the floor"
    :over_limit(limit) => "the stock would be over its limit of {limit.with_noun("byte")}"
  }
}

// The lines that have been read so far.
type Draft {
  floor_size: FloorSize? = none,
  arrivals: List<Arrival> = [],
  rounds: List<Round> = [],
  present: Map<Text, Size> = Map(),  // the number of each crate that hasn't left, by its name
  stock: Size = 0,
  peak: Size = 0,
}
  claim are_runs(@rounds, @arrivals.size)

fn Draft.add(edit self, words: [[u8]], line: Size) fails Problem {
  match words {
    ["floor", size] => {
      if @floor_size is not none { fail Problem.second_floor }
      @floor_size = parse_floor_size(size) else fail Problem.bad_floor_size
    }
    ["in", name, size] => {
      limit = @floor_size else fail Problem.floor_not_first
      crate_name = parse_name(name)
      crate_size = parse_crate_size(size) else fail Problem.bad_crate_size
      @arrive(Arrival { name: crate_name, size: crate_size, line }, limit)
    }
    ["out", name] => {
      if @floor_size is none { fail Problem.floor_not_first }
      @leave(parse_name(name))
    }
    else => fail Problem.malformed
  }
}

fn Draft.arrive(edit self, take arrival: Arrival, limit: FloorSize) fails Problem {
  if @present.has(arrival.name) { fail Problem.name_taken(arrival.name) }
  if arrival.size > limit - @stock { fail Problem.over_limit(limit) }

  number = @arrivals.size
  @present[arrival.name] = number
  @stock += arrival.size
  @peak = max(@peak, @stock)
  @arrivals.push(arrival)
  if @rounds.last() is some(round) and round.leaving.is_empty() {
    @rounds[@rounds.size - 1].end += 1
  } else {
    @rounds.push(Round { first: number, end: number + 1, leaving: [] })
  }
}

fn Draft.leave(edit self, name: Str) fails Problem {
  number = @present.swap_remove(name) else fail Problem.absent(name)
  @stock -= @arrivals[number].size
  @rounds[@rounds.size - 1].leaving.push(number)
}

fn parse_floor_size(word: [u8]) -> FloorSize? { FloorSize.of(try word.parse_digits(10)) }

fn parse_crate_size(word: [u8]) -> CrateSize? { CrateSize.of(try word.parse_digits(10)) }

fn parse_name(word: [u8]) -> Text fails Problem {
  if word.size > longest_name or not word.all(byte => byte.is_letter() or byte.is_digit()) {
    fail Problem.bad_name
  }

  word.utf8_lossy()
}

// The claims are written in these terms.

// The size of the crate that has this number, if there is one.
pub spec fn Manifest.size_of(self, number: Int) -> Int { @arrivals.get(number)?.size else 1 }

// Whether the rounds share out this many crates in order, with at least one for each.
spec fn are_runs(rounds: [Round], crates: Int) -> Bool {
  (rounds.last()?.end else 0) == crates and every i in 0..rounds.size {
    rounds[i].first < rounds[i].end <= crates
      and rounds[i].first == if i == 0 { 0 } else { rounds[i - 1].end }
  }
}
