// Some gaps, and the searches that the allocators make among them. No two may have the same end.
import sorted { SortedMap }
import ./gap { Gap, are_in_order }
import ./gap_tree { GapTree, ends_differ, longest_is_greatest }

// With a few hundred gaps, a plain list is quicker to search and to change than an index. The two
// limits are far apart, so that a set seldom changes its form.
const most_listed = 512
const fewest_indexed = most_listed / 2

// A list is in the order of its gaps' ends.
pub type GapSet = listed(List<Gap>) | indexed(Index)

// Each gap is in both. The map's keys are sizes and ends.
pub type Index { by_end: GapTree, by_size: SortedMap<(Int, Int), ()> }
  claim @by_end.is_valid() and @by_size.is_valid()
  claim every gap: Gap {
    if @by_end.has(gap) { @by_size.has((gap.size(), gap.end)) }
  }
  claim every entry in @by_size.entries() {
    any gap: Gap {
      @by_end.has(gap) and entry.key.0 == gap.size() and entry.key.1 == gap.end
    }
  }

pub fn GapSet.new() -> GapSet {
  claim result.is_valid() and every gap: Gap { not result.has(gap) }

  :listed([])
}

// The lowest gap that suits this size and address.
pub fn GapSet.lowest(self, size: Size, from: Int = 0) -> Gap? {
  proved require @is_valid()
  claim if result is some(gap) { @has(gap) and gap.suits(size, from) }
  claim every other: Gap {
    if @has(other) and other.suits(size, from) {
      result is some(gap) and (gap == other or gap.end < other.end)
    }
  }

  match self {
    :listed(gaps) => gaps.first_where(gap => gap.suits(size, from))
    :indexed(index) => index.by_end.lowest(size, from)
  }
}

// The smallest gap that has at least this size, and the lowest on a tie.
pub fn GapSet.smallest(self, size: Size) -> Gap? {
  proved require @is_valid()
  claim if result is some(gap) { @has(gap) and gap.size() >= size }
  claim every other: Gap {
    if @has(other) and other.size() >= size {
      result is some(gap)
        and (gap == other
          or gap.size() < other.size()
          or (gap.size() == other.size() and gap.end < other.end))
    }
  }

  match self {
    :listed(gaps) => {
      // A gap that's too small ranks after any that fits, so it's only chosen if none does.
      // Filtering them out first would make a new list for each crate.
      least = try gaps.min_by(gap => if gap.size() >= size { gap.size() } else { Int.max_value() })
      if least.size() >= size { least } else { none }
    }
    :indexed(index) => {
      var fitting = index.by_size.iter().at_least((size, 0))
      (length, end) = (try fitting.next()).key
      Gap { at: end - length, end }
    }
  }
}

// The largest gap, if it has at least this size, and the lowest on a tie.
pub fn GapSet.largest(self, size: Size) -> Gap? {
  proved require @is_valid()
  claim if result is some(gap) { @has(gap) and gap.size() >= size }
  claim every other: Gap {
    if @has(other) and other.size() >= size {
      result is some(gap)
        and (gap == other
          or gap.size() > other.size()
          or (gap.size() == other.size() and gap.end < other.end))
    }
  }

  match self {
    :listed(gaps) => {
      most = try gaps.max_by(gap => gap.size())
      if most.size() >= size { most } else { none }
    }
    :indexed(index) => {
      proof longest_is_greatest(index.by_end)
      index.by_end.lowest(max(size, index.by_end.longest()), 0)
    }
  }
}

pub fn GapSet.insert(edit self, gap: Gap) {
  proved require @is_valid() and every other: Gap {
    if @has(other) { other.end != gap.end }
  }

  claim @is_valid() and every other: Gap { @has(other) == ((old self).has(other) or other == gap) }

  if self is :listed(gaps) and gaps.size == most_listed { self = :indexed(Index.of(gaps)) }

  match edit self {
    :listed(gaps) => gaps.insert(position(gaps, gap), gap)
    :indexed(index) => index.insert(gap)
  }
}

pub fn GapSet.remove(edit self, gap: Gap) {
  proved require @is_valid() and @has(gap)
  claim @is_valid() and every other: Gap { @has(other) == ((old self).has(other) and other != gap) }

  match edit self {
    :listed(gaps) => _ = gaps.remove(position(gaps, gap))
    :indexed(index) => {
      index.remove(gap)
      if index.by_size.size < fewest_indexed { self = :listed(index.by_end.gaps()) }
    }
  }
}

// Swaps a gap for another that has the same end, which spares a list from shifting twice.
pub fn GapSet.resize(edit self, gap: Gap, resized: Gap) {
  proved require @is_valid() and @has(gap) and resized.end == gap.end
  claim @is_valid() and every other: Gap {
    @has(other) == (((old self).has(other) and other != gap) or other == resized)
  }

  match edit self {
    :listed(gaps) => gaps[position(gaps, gap)] = resized
    :indexed(index) => {
      index.remove(gap)
      index.insert(resized)
    }
  }
}

// Where a gap is in a list, or where it belongs.
fn position(gaps: [Gap], gap: Gap) -> Size { gaps.partition_point(other => other.end < gap.end) }

fn Index.of(gaps: [Gap]) -> Index {
  proved require are_in_order(gaps)
  claim every gap: Gap { result.by_end.has(gap) == gaps.has(gap) }

  var index = Index { by_end: :empty, by_size: SortedMap.new() }
  for done, gap in gaps {
    invariant every other: Gap { index.by_end.has(other) == gaps[..done].has(other) }

    index.insert(gap)
  }

  index
}

fn Index.insert(edit self, gap: Gap) {
  proved require every other: Gap {
    if @by_end.has(other) { other.end != gap.end }
  }

  @by_end.insert(gap)
  _ = @by_size.put((gap.size(), gap.end), ())
}

fn Index.remove(edit self, gap: Gap) {
  proved require @by_end.has(gap)
  claim every other: Gap {
    @by_end.has(other) == ((old @by_end).has(other) and other.end != gap.end)
  }

  proof ends_differ(@by_end, gap)
  @by_end.remove(gap)
  _ = @by_size.remove((gap.size(), gap.end))
}

// The claims are written in these terms.

pub spec fn GapSet.has(self, gap: Gap) -> Bool {
  match self {
    :listed(gaps) => gaps.has(gap)
    :indexed(index) => index.by_end.has(gap)
  }
}

pub spec fn GapSet.is_valid(self) -> Bool {
  if self is :listed(gaps) { are_in_order(gaps) } else { true }
}
