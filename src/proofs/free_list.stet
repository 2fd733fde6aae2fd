// Lemmas about the free list.
part of free_list

// The bytes on either side of a gap aren't free.
proof fn gap_is_whole(free: FreeList, index: Int) {
  require 0 <= index < free.gaps.size
  claim not free.has(free.gaps[index].at - 1) and not free.has(free.gaps[index].end)
}

// Free bytes that are in a row are all in one gap.
pub proof fn run_is_in_one_gap(free: FreeList, at: Int, end: Int) {
  require at < end
  claim (every address in at..end { free.has(address) })
    == any gap in free.gaps { gap.at <= at and end <= gap.end }

  if free.gaps.find_where(gap => gap.at <= at < gap.end) is some(index) {
    gap_is_whole(free, index)
  } else {
    prove not free.has(at)
  }
}
