// Lemmas about the free list.
part of free_list

// Free bytes that are in a row are all in one gap.
pub proof fn run_is_in_one_gap(free: FreeList, at: Int, end: Int) {
  require at < end
  claim (every address in at..end { free.is_free(address) })
    == any gap: Gap { free.has_gap(gap) and gap.at <= at and end <= gap.end }

  // The byte after a gap isn't free, so a run can't go on into the next gap.
  prove every gap: Gap {
    if free.has_gap(gap) { not free.is_free(gap.end) }
  }
}
