import random

// Lists the gaps in order, and checks that each node is in balance and rightly measured.
fn checked_gaps(tree: GapTree) -> List<Gap> {
  :node(node) = tree else return []
  gaps = checked_gaps(node.lower) + [node.gap] + checked_gaps(node.higher)
  expect -1 <= node.lean() <= 1
  expect node.height == 1 + max(node.lower.height(), node.higher.height())
  expect gaps.map(gap => gap.size()).max() == node.longest
  gaps
}

test "the tree agrees with a sorted list, and stays in balance" (seed: u32) {
  var rng = random.new(seed), tree = GapTree.empty, model = List<Gap>()
  for _ in 0..200 {
    end = 10 * (1 + rng.below(60))
    if model.find_where(gap => gap.end == end) is some(index) {
      tree.remove(model.remove(index))
    } else {
      gap = Gap { at: end - 1 - rng.below(9), end }
      tree.insert(gap)
      model.push(gap)
      model.sort_by(other => other.end)
    }

    expect checked_gaps(tree) == model and tree.gaps() == model
    (size, from) = (1 + rng.below(10), rng.below(610))
    expect tree.lowest(size, from)
      == model.first_where(gap => gap.end > from and gap.size() >= size)
  }
}

test "gaps that come and go in order leave the tree shallow" {
  rising = List.filled_by(1000, i => Gap { at: 2 * i, end: 2 * i + 1 })
  gaps = each(rising, rising.reversed())
  var tree = GapTree.empty
  for gap in gaps { tree.insert(gap) }
  expect checked_gaps(tree) == rising and tree.height() == 10
  for gap in gaps[..993] { tree.remove(gap) }
  expect checked_gaps(tree).size == 7 and tree.height() <= 4
}
