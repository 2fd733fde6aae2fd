// Sample manifests for the tests.
import random
import ./manifest { Manifest }

pub fn parsed(text: Str) -> Frozen<Manifest> { Frozen.of(manifest.parse(text)) }

// Only best fit gets through this one.
pub const tight_floor = """
  # A tight floor
  floor 11
  in list 4
  in b 1
  in map 3
  in B 1

  out map
  out list
  in x7 2
    in\tlist  4
  out b

  """

// The allocators' table for `tight_floor`.
pub const tight_table = """
  allocator       floor needed  score
      first  jammed at line 11      0
       best                  9   1000
      worst  jammed at line 11      0
       next  jammed at line 11      0

  """

// Each allocator needs a different floor for this one.
pub const three_gaps = "floor 64\nin a 7\nin b 1\nin c 8\nin d 1\nin e 2\nin f 1\n"
  + "out a\nout c\nout e\nin g 2\nin h 8\nin i 1\nin j 6\nin k 5\n"

// Next fit's previous crate has left by the third round, and again by the fourth.
pub const four_rounds = "floor 16\nin a 2\nin b 1\nin c 2\nin d 4\nin e 1\nout a\nout d\nin f 3\n"
  + "out c\nout f\nin g 2\nin h 4\nout h\nin a 1\n"

// Twenty crates leave in the order that they came.
pub fn queue() -> Text {
  "floor 268435456\n"
    + numbered_lines(20, i => "in c{i} 100")
    + numbered_lines(20, i => "out c{i}")
    + "in z 1\n"
}

// Half of the crates leave, from all over the floor, and a new one follows each.
pub fn churn() -> Text {
  "floor 268435456\n"
    + numbered_lines(50, i => "in c{i} {1 + i % 10}")
    + numbered_lines(25, i => "out c{19 * i % 50}\nin d{i} {1 + i % 9}")
}

// The last five crates are each a byte too long for the gaps that the first ten leave.
pub fn comb(floor_size: Size) -> Text {
  "floor {floor_size}\n"
    + numbered_lines(10, i => "in c{i} 100")
    + numbered_lines(5, i => "out c{2 * i}")
    + numbered_lines(5, i => "in d{i} 101")
}

// A manifest with no faults, whose few sizes and small floor make ties and jams likely.
pub fn drawn(seed: u32) -> Text {
  var rng = random.new(seed)
  (floor_size, largest) = (8 + rng.below(57), 1 + rng.below(8))
  var text = "floor {floor_size}\n", sizes = Map<Int, Int>()
  for _ in 0..1 + rng.below(120) {
    (name, size) = (rng.below(20), 1 + rng.below(largest))
    if sizes.swap_remove(name) is not none {
      text.add("out c{name}\n")
    } else if sizes.values().sum() + size <= floor_size {
      sizes[name] = size
      text.add("in c{name} {size}\n")
    } else {
      text.add("# no room\n")
    }
  }

  text
}

// The lines that `line` gives for each number below `count`.
fn numbered_lines(count: Size, line: fn(Int) -> Text) -> Text {
  List.filled_by(count, i => "{line(i)}\n").join("")
}
