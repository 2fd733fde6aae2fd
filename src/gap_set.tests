import random

// Takes steps that each add, resize or remove a gap, with one of this many ends. The model is a
// list in no order.
fn compare_with_model(edit set: GapSet, edit model: List<Gap>, ends: Size, steps: Size, seed: u32) {
  var rng = random.new(seed)
  for _ in 0..steps {
    end = 10 * (1 + rng.below(ends))
    drawn = Gap { at: end - 1 - rng.below(9), end }
    match model.find_where(gap => gap.end == end) {
      none => {
        set.insert(drawn)
        model.push(drawn)
      }
      some(index) if rng.below(2) == 0 => set.resize(replace(edit model[index], drawn), drawn)
      some(index) => set.remove(model.swap_remove(index))
    }

    (size, from) = (1 + rng.below(10), rng.below(10 * ends + 10))
    fitting = model.filter(gap => gap.size() >= size)
    expect set.lowest(size, from) == fitting.filter(gap => gap.end > from).min_by(gap => gap.at)
    expect set.smallest(size) == fitting.min_by(gap => (gap.size(), gap.at))
    expect set.largest(size) == fitting.min_by(gap => (-gap.size(), gap.at))
  }
}

test "a list and an index both agree with a plain model" (seed: u32) {
  // These are beyond the gaps that are drawn, and keep an index from turning back into a list.
  ballast = List.filled_by(fewest_indexed, i => Gap { at: 200 + 2 * i, end: 201 + 2 * i })
  is_indexed = each(false, true)
  var set = if is_indexed { GapSet.indexed(Index.of(ballast)) } else { GapSet.new() }
  var model: List<Gap> = if is_indexed { ballast } else { [] }
  compare_with_model(edit set, edit model, ends: 12, steps: 100, seed)
  expect (set is :indexed(_)) == is_indexed
}

test "a set keeps every gap as it outgrows its list, and as it goes back to one" {
  var set = GapSet.new(), model = List<Gap>()
  compare_with_model(edit set, edit model, ends: 3 * most_listed, steps: 2000, seed: each(1, 2, 3))
  expect set is :indexed(_)
  for gap in model.split_off(fewest_indexed - 1) { set.remove(gap) }
  expect set == :listed(model.sorted_by(gap => gap.end))
}
