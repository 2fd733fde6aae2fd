// Manifests that several modules' tests use.
import random

// Only best fit gets through this one.
pub const tight_floor = """
  # A tight floor
  floor 11
  in list 4
  in b 1
  in map 3
  in B 1

  out map
  out list
  in x7 2
    in\tlist  4
  out b

  """

// Each allocator needs a different floor for this one.
pub const three_gaps = "floor 64\nin a 7\nin b 1\nin c 8\nin d 1\nin e 2\nin f 1\n"
  + "out a\nout c\nout e\nin g 2\nin h 8\nin i 1\nin j 6\nin k 5\n"

// Next fit's previous crate has left by the third round, and again by the fourth.
pub const four_rounds = "floor 16\nin a 2\nin b 1\nin c 2\nin d 4\nin e 1\nout a\nout d\nin f 3\n"
  + "out c\nout f\nin g 2\nin h 4\nout h\nin a 1\n"

// A manifest with no faults, whose few sizes and small floor make ties and jams likely.
pub fn drawn(seed: u32) -> Text {
  var rng = random.new(seed)
  (floor_size, largest) = (8 + rng.below(57), 1 + rng.below(8))
  var text = "floor {floor_size}\n", sizes = Map<Int, Int>()
  for _ in 0..1 + rng.below(120) {
    (name, size) = (rng.below(20), 1 + rng.below(largest))
    if sizes.swap_remove(name) is not none {
      text.add("out c{name}\n")
    } else if sizes.values().sum() + size <= floor_size {
      sizes[name] = size
      text.add("in c{name} {size}\n")
    } else {
      text.add("# no room\n")
    }
  }

  text
}
