// Lemmas about the free list.
part of free_list

// The bytes on either side of a gap aren't free.
proof fn gap_is_whole(free: FreeList, gap: Gap) {
  require free.has_gap(gap)
  claim not free.has(gap.at - 1) and not free.has(gap.end)
}

// Free bytes that are in a row are all in one gap.
pub proof fn run_is_in_one_gap(free: FreeList, at: Int, end: Int) {
  require at < end
  claim (every address in at..end { free.has(address) })
    == any gap: Gap { free.has_gap(gap) and gap.at <= at and end <= gap.end }

  prove every gap: Gap {
    if free.has_gap(gap) { not free.has(gap.end) }
  } by {
    gap_is_whole(free, gap)
  }

  prove if every address in at..end { free.has(address) } { free.has(at) }
}
