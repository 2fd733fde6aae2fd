import random

// The model is a list in no order. Each step adds, resizes or removes a gap with one of these ends.
fn compare_with_model(edit set: GapSet, ends: Size, steps: Size, seed: u32) {
  var rng = random.new(seed), model = List<Gap>()
  for _ in 0..steps {
    end = 10 * (1 + rng.below(ends))
    drawn = Gap { at: end - 1 - rng.below(9), end }
    match model.find_where(gap => gap.end == end) {
      none => {
        set.insert(drawn)
        model.push(drawn)
      }
      some(index) if rng.below(2) == 0 => set.resize(replace(edit model[index], drawn), drawn)
      some(index) => set.remove(model.swap_remove(index))
    }

    (size, from) = (1 + rng.below(10), rng.below(10 * ends + 10))
    fitting = model.filter(gap => gap.size() >= size)
    expect set.lowest(size, from) == fitting.filter(gap => gap.end > from).min_by(gap => gap.at)
    expect set.smallest(size) == fitting.min_by(gap => (gap.size(), gap.at))
    expect set.largest(size) == fitting.min_by(gap => (-gap.size(), gap.at))
  }
}

test "a list and an index both agree with a plain model" (seed: u32) {
  var set = each(GapSet.new(), GapSet.indexed(Index.of([])))
  compare_with_model(edit set, ends: 12, steps: 100, seed)
}

test "a set that outgrows its list keeps every gap" {
  var set = GapSet.new()
  compare_with_model(edit set, ends: 3 * most_listed, steps: 2000, seed: each(1, 2, 3))
  expect set is :indexed(_)
}
