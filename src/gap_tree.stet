// Gaps in the order of their ends, as an AVL tree. Each node knows the longest gap under it, so a
// search for room passes over whole branches whose gaps are too short.
part proofs/gap_tree

import ./gap { Gap, are_in_order }

pub type GapTree = empty | node(Node)

pub type Node { lower: GapTree, gap: Gap, higher: GapTree, height: Size, longest: Size }

// The size of the longest gap, or 0 if there's none.
pub fn GapTree.longest(self) -> Size {
  if self is :node(node) { node.longest } else { 0 }
}

// The lowest gap that suits this size and address.
pub fn GapTree.lowest(self, size: Size, from: Int) -> Gap? {
  proved require @is_valid()
  claim if result is some(gap) { @has(gap) and gap.suits(size, from) }
  claim every other: Gap {
    if @has(other) and other.suits(size, from) {
      result is some(gap) and (gap == other or gap.end < other.end)
    }
  }

  proof longest_is_greatest(self)
  :node(node) = self else return none
  if node.longest < size { return none }
  if node.gap.end > from and node.lower.lowest(size, from) is some(gap) { return gap }
  if node.gap.suits(size, from) { node.gap } else { node.higher.lowest(size, from) }
}

pub fn GapTree.gaps(self) -> List<Gap> {
  proved require @is_valid()
  claim are_in_order(result) and every gap: Gap { result.has(gap) == @has(gap) }

  :node(node) = self else return []
  node.lower.gaps() + [node.gap] + node.higher.gaps()
}

pub fn GapTree.insert(edit self, gap: Gap) {
  proved require @is_valid() and every other: Gap {
    if @has(other) { other.end != gap.end }
  }

  claim @is_valid() and every other: Gap { @has(other) == ((old self).has(other) or other == gap) }

  if edit self is :node(node) {
    if gap.end < node.gap.end { node.lower.insert(gap) } else { node.higher.insert(gap) }
    node.rebalance()
  } else {
    self = :node(Node { lower: :empty, gap, higher: :empty, height: 1, longest: gap.size() })
  }
}

pub fn GapTree.remove(edit self, gap: Gap) {
  proved require @is_valid() and @has(gap)
  claim @is_valid() and every other: Gap { @has(other) == ((old self).has(other) and other != gap) }

  :node(node) = edit self else panic("the gap is in the tree")
  if gap.end < node.gap.end {
    node.lower.remove(gap)
  } else if gap.end > node.gap.end {
    node.higher.remove(gap)
  } else if node.higher.lowest(1, 0) is some(next) {
    node.higher.remove(next)
    node.gap = next
  } else {
    self = replace(edit node.lower, :empty)
    return
  }

  node.rebalance()
}

fn GapTree.height(self) -> Size {
  if self is :node(node) { node.height } else { 0 }
}

fn Node.lean(self) -> Int { @higher.height() - @lower.height() }

// Brings a node up to date after one of its branches has gained or lost a gap.
fn Node.rebalance(edit self) {
  proved require @is_in_order()
  claim @is_valid() and @has_same_gaps(old self)

  if @lean() > 1 {
    if edit @higher is :node(child) and child.lean() < 0 { child.lift_lower() }
    @lift_higher()
  } else if @lean() < -1 {
    if edit @lower is :node(child) and child.lean() > 0 { child.lift_higher() }
    @lift_lower()
  } else {
    @measure()
  }
}

// The two rotations swap what the nodes hold, so that neither allocates. This one turns
// (A x (B y C)) into ((A x B) y C), and the other turns it back.
fn Node.lift_higher(edit self) {
  proved require @is_in_order()
  claim @is_valid() and @has_same_gaps(old self)

  :node(child) = edit @higher else panic("the node leans that way")
  swap(edit @gap, edit child.gap)
  swap(edit child.lower, edit child.higher)
  swap(edit @lower, edit child.lower)
  child.measure()
  swap(edit @lower, edit @higher)
  @measure()
}

fn Node.lift_lower(edit self) {
  proved require @is_in_order()
  claim @is_valid() and @has_same_gaps(old self)

  :node(child) = edit @lower else panic("the node leans that way")
  swap(edit @gap, edit child.gap)
  swap(edit child.lower, edit child.higher)
  swap(edit @higher, edit child.higher)
  child.measure()
  swap(edit @lower, edit @higher)
  @measure()
}

fn Node.measure(edit self) {
  @height = 1 + max(@lower.height(), @higher.height())
  @longest = max(@gap.size(), max(@lower.longest(), @higher.longest()))
}

// The claims are written in these terms.

pub spec fn GapTree.has(self, gap: Gap) -> Bool {
  self is :node(node) and (node.gap == gap or node.lower.has(gap) or node.higher.has(gap))
}

// Heights only bear on speed, so this leaves them to the tests.
pub spec fn GapTree.is_valid(self) -> Bool {
  if self is :node(node) { node.is_valid() } else { true }
}

spec fn Node.is_valid(self) -> Bool {
  @is_in_order() and @longest == max(@gap.size(), max(@lower.longest(), @higher.longest()))
}

// Whether a node is valid, but for its own measurements.
spec fn Node.is_in_order(self) -> Bool {
  @lower.is_valid()
    and @higher.is_valid()
    and (every gap: Gap {
      if @lower.has(gap) { gap.end < @gap.end }
    })
    and every gap: Gap {
      if @higher.has(gap) { gap.end > @gap.end }
    }
}

spec fn Node.has_same_gaps(self, other: Node) -> Bool {
  every gap: Gap { GapTree.node(self).has(gap) == GapTree.node(other).has(gap) }
}
