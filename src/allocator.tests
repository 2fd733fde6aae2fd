import random
import ./samples { parsed }

test "each allocator has its own choice of three gaps" {
  runs = Allocator.all.map(allocator => allocator.play(parsed(samples.three_gaps)))
  expect runs.map(run => run.addresses[6]) == [0, 17, 8, 0]
  expect runs.map(run => run.game.score() else -1) == [806, 1000, 892, 961]
}

test "a tie goes to the lowest gap" {
  text = "floor 9\nin a 2\nin b 1\nin c 2\nin d 1\nout c\nout a\nin e 1"
  expect each(Allocator.all).play(parsed(text)).addresses.last() == 0
}

test "the gap at the floor's end is the last resort, whether it's small or large" {
  text = "floor {each(5, 50)}\nin a 3\nin b 1\nout a\nin c 1"
  expect each(Allocator.all).play(parsed(text)).addresses.last() == 0
}

test "next fit goes back to the start of a gap that runs past its previous crate" {
  expect Allocator.next.play(parsed(samples.four_rounds)).addresses == [0, 2, 3, 5, 9, 5, 3, 5, 0]
}

// The plain model follows the manifest a line at a time, and writes a name on each byte.
data Outcome { addresses: List<Int> = [], score: Int = 0, jammed_at: Int? = none }

fn plain_outcome(allocator: Allocator, text: Str) -> Outcome {
  var outcome = Outcome {}, owners = List<Text>(), last_byte = -1, needed = 0, peak = 0
  for index, line in text.lines() {
    match line.words().list() {
      ["floor", size] => owners = List.filled(size.to_int() else 0, "")
      ["out", name] => for edit owner in owners {
        if owner == name { owner = "" }
      }
      ["in", name, digits] => {
        size = digits.to_int() else 0
        at = plain_choice(allocator, owners, size, last_byte)
          else return Outcome { ..outcome, jammed_at: index + 1 }

        for address in at..at + size { owners[address] = name }
        outcome.addresses.push(at)
        last_byte = at + size - 1
        needed = max(needed, at + size)
        peak = max(peak, owners.count(owner => owner != ""))
      }
      else => {}
    }
  }

  Outcome { ..outcome, score: 1000 * peak / needed }
}

fn plain_choice(allocator: Allocator, owners: [Text], size: Int, last_byte: Int) -> Int? {
  var chosen: Int? = none, chosen_rank = (false, 0)
  for at in 0..owners.size {
    if at > 0 and owners[at - 1] == "" { continue }
    var length = 0
    while at + length < owners.size and owners[at + length] == "" { length += 1 }
    if length < size { continue }

    cost = match allocator {
      :first => 0
      :best => length
      :worst => -length
      :next => if at + length - 1 > last_byte { 0 } else { 1 }
    }

    rank = (at + length == owners.size, cost)
    if chosen is none or rank < chosen_rank { (chosen, chosen_rank) = (at, rank) }
  }

  chosen
}

fn compare_with_plain(text: Str) {
  for allocator in Allocator.all {
    (run, expected) = (allocator.play(parsed(text)), plain_outcome(allocator, text))
    expect run.addresses.map(at => Int(at)) == expected.addresses
    expect run.game.score() == expected.score and expected.score <= 1000
    expect run.game.queue().first().map(crate => Int(crate.line)) == expected.jammed_at
  }
}

test "each allocator agrees with a plain model" (seed: u32) {
  compare_with_plain(samples.drawn(seed))
}

// The 600 gaps are enough for an index. On the smaller floor, the gap at its end can run out.
test "each allocator agrees with the plain model on a crowded floor" {
  var rng = random.new(each(1, 2, 3)), text = "floor {each(3700, 5000)}\n"
  for i in 0..1200 { text.add("in c{i} {1 + (i + rng.below(2)) % 5}\n") }
  for i in 0..600 { text.add("out c{2 * (7 * i % 600)}\n") }
  for i in 0..600 {
    if i % 3 == 0 { text.add("out c{2 * (11 * i % 600) + 1}\n") }
    text.add("in d{i} {1 + rng.below(6)}\n")
  }

  compare_with_plain(text)
}
