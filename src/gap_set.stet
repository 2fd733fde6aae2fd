// Some gaps, and the searches that the allocators make among them. No two may have the same end.
import sorted { SortedMap }
import ./gap { Gap }
import ./gap_tree { GapTree }

// Up to about this many gaps, a plain list is quicker to search and to change than an index.
const most_listed = 256

// A list is in the order of its gaps' ends. Once a set has outgrown that, it keeps its index.
pub type GapSet = listed(List<Gap>) | indexed(Index)

// Each gap is in both. The map's keys are sizes and ends.
pub type Index { by_end: GapTree, by_size: SortedMap<(Int, Int), ()> }

pub fn GapSet.new() -> GapSet { :listed([]) }

// The lowest gap that suits this size and address.
pub fn GapSet.lowest(self, size: Size, from: Int = 0) -> Gap? {
  match self {
    :listed(gaps) => gaps.first_where(gap => gap.suits(size, from))
    :indexed(index) => index.by_end.lowest(size, from)
  }
}

// The smallest gap that has at least this size, and the lowest on a tie.
pub fn GapSet.smallest(self, size: Size) -> Gap? {
  match self {
    :listed(gaps) => {
      least = try gaps.min_by(gap => if gap.size() >= size { gap.size() } else { Int.max_value() })
      if least.size() >= size { least } else { none }
    }
    :indexed(index) => {
      var fitting = index.by_size.iter().at_least((size, 0))
      (length, end) = (try fitting.next()).key
      Gap { at: end - length, end }
    }
  }
}

// The largest gap, if it has at least this size, and the lowest on a tie.
pub fn GapSet.largest(self, size: Size) -> Gap? {
  match self {
    :listed(gaps) => {
      most = try gaps.max_by(gap => gap.size())
      if most.size() >= size { most } else { none }
    }
    :indexed(index) => index.by_end.lowest(max(size, index.by_end.longest()), 0)
  }
}

pub fn GapSet.insert(edit self, gap: Gap) {
  if self is :listed(gaps) and gaps.size == most_listed { self = :indexed(Index.of(gaps)) }

  match edit self {
    :listed(gaps) => gaps.insert(position(gaps, gap), gap)
    :indexed(index) => index.insert(gap)
  }
}

pub fn GapSet.remove(edit self, gap: Gap) {
  match edit self {
    :listed(gaps) => _ = gaps.remove(position(gaps, gap))
    :indexed(index) => index.remove(gap)
  }
}

// Swaps a gap for another that has the same end, which spares a list from shifting twice.
pub fn GapSet.resize(edit self, gap: Gap, resized: Gap) {
  match edit self {
    :listed(gaps) => gaps[position(gaps, gap)] = resized
    :indexed(index) => {
      index.remove(gap)
      index.insert(resized)
    }
  }
}

// Where a gap is in a list, or where it belongs.
fn position(gaps: [Gap], gap: Gap) -> Size { gaps.partition_point(other => other.end < gap.end) }

fn Index.of(gaps: [Gap]) -> Index {
  var index = Index { by_end: :empty, by_size: SortedMap.new() }
  for gap in gaps { index.insert(gap) }
  index
}

fn Index.insert(edit self, gap: Gap) {
  @by_end.insert(gap)
  _ = @by_size.put((gap.size(), gap.end), ())
}

fn Index.remove(edit self, gap: Gap) {
  @by_end.remove(gap)
  _ = @by_size.remove((gap.size(), gap.end))
}

// The claims are written in these terms.

pub spec fn GapSet.has(self, gap: Gap) -> Bool {
  match self {
    :listed(gaps) => gaps.has(gap)
    :indexed(index) => index.by_end.has(gap)
  }
}
