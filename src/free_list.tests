fn spans(free: FreeList) -> List<(Int, Int)> {
  :listed(inner_gaps) = free.inner_gaps else panic("a small floor has few gaps")
  var gaps = copy inner_gaps
  if free.tail is some(gap) { gaps.push(gap) }
  gaps.map(gap => (Int(gap.at), Int(gap.end)))
}

test "a crate splits its gap, and leaving joins the parts again" {
  var free = FreeList.new(10)
  expect free.occupy(3, 2) and free.occupy(5, 1)
  expect spans(free) == [(0, 3), (6, 10)]
  free.release(3, 5)
  expect spans(free) == [(0, 5), (6, 10)]
  free.release(5, 6)
  expect spans(free) == [(0, 10)]
}

type Address = Int where 0 <= it <= 11
type Width = Int where 1 <= it <= 4

// Each step takes some bytes if they're all free, and frees them if none is.
test "the gaps are the whole runs of free bytes" (steps: List<(Address, Width)>) {
  var free = FreeList.new(12), is_free = List.filled(12, true)
  for (at, width) in steps {
    end = min(at + width, 12)
    has_room = is_free[at..end].all(it => it)
    expect end == at + width or not free.occupy(at, width)
    expect free.occupy(at, end - at) == has_room
    if has_room {
      is_free[at..end].fill(false)
    } else if not is_free[at..end].has(true) {
      free.release(at, end)
      is_free[at..end].fill(true)
    }

    var runs = List<(Int, Int)>(), start = 0
    for address in 0..=12 {
      if address < 12 and is_free[address] { continue }
      if start < address { runs.push((start, address)) }
      start = address + 1
    }

    expect spans(free) == runs
  }
}
