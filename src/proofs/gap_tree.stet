// Lemmas about the tree of gaps.
part of gap_tree

pub proof fn longest_is_greatest(tree: GapTree) {
  require tree.is_valid()
  claim every gap: Gap {
    if tree.has(gap) { gap.size() <= tree.longest() }
  }

  claim tree.longest() == 0 or any gap: Gap { tree.has(gap) and gap.size() == tree.longest() }

  if tree is :node(node) {
    longest_is_greatest(node.lower)
    longest_is_greatest(node.higher)
  }
}

pub proof fn ends_differ(tree: GapTree, gap: Gap) {
  require tree.is_valid(), tree.has(gap)
  claim every other: Gap {
    if tree.has(other) { other == gap or other.end != gap.end }
  }
}
