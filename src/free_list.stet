// The gaps on a floor, in order, so that an allocator needn't work them out from the crates.
part proofs/free_list

import ./gap { Gap }

pub type FreeList { pub readonly gaps: List<Gap> }
  // No two gaps touch, or they'd be one.
  claim every j in 0..@gaps.size {
    every i in 0..j { @gaps[i].end < @gaps[j].at }
  }

pub fn FreeList.new(floor_size: Size) -> FreeList {
  require floor_size > 0
  claim every address: Int { result.has(address) == (0 <= address < floor_size) }

  FreeList { gaps: [Gap { at: 0, end: floor_size }] }
}

// Whether this many bytes are free, from this address on.
pub fn FreeList.has_room(self, at: Int, size: Size) -> Bool {
  require size > 0
  claim result == every address in at..at + size { @has(address) }

  index = @gaps.partition_point(gap => gap.end <= at)
  @gaps.get(index) is some(gap) and gap.at <= at <= gap.end - size
}

// Takes the bytes `at..end` out of the gap that they're in.
pub fn FreeList.occupy(edit self, at: Size, end: Size) {
  proved require at < end and every address in at..end { @has(address) }
  claim every address: Int {
    @has(address) == ((old self).has(address) and not (at <= address < end))
  }

  index = @gaps.partition_point(gap => gap.end <= at)
  gap = remove(edit @gaps, index)
  if end < gap.end { insert(edit @gaps, index, Gap { at: end, end: gap.end }) }
  if gap.at < at { insert(edit @gaps, index, Gap { at: gap.at, end: at }) }
}

// Frees the bytes `at..end`, and joins them to any gap on either side.
pub fn FreeList.release(edit self, at: Size, end: Size) {
  proved require at < end and every address in at..end { not @has(address) }
  claim every address: Int {
    @has(address) == ((old self).has(address) or at <= address < end)
  }

  index = @gaps.partition_point(gap => gap.end < at)

  // No gap overlaps these bytes, so at most one touches them on each side.
  prove every gap in @gaps { gap.end <= at or end <= gap.at } by {
    prove @has(max(at, gap.at)) or gap.end <= at
  }

  var from = at, to = end
  if @gaps.get(index)?.end == at { from = remove(edit @gaps, index).at }
  if @gaps.get(index)?.at == end { to = remove(edit @gaps, index).end }
  insert(edit @gaps, index, Gap { at: from, end: to })
}

// These two are a list's own methods, with claims about which bytes the gaps cover.
fn insert(edit gaps: List<Gap>, index: Size, gap: Gap) {
  require index <= gaps.size
  claim gaps == (old gaps)[..index] + [gap] + (old gaps)[index..]
  claim every address: Int {
    covers(gaps, address) == (covers(old gaps, address) or gap.at <= address < gap.end)
  }

  gaps.insert(index, gap)
}

fn remove(edit gaps: List<Gap>, index: Size) -> Gap {
  require index < gaps.size
  claim gaps == (old gaps)[..index] + (old gaps)[index + 1..] and result == (old gaps)[index]
  claim every address: Int {
    covers(old gaps, address) == (covers(gaps, address) or result.at <= address < result.end)
  }

  gaps.remove(index)
}

// The claims are written in these terms.

pub spec fn FreeList.has(self, address: Int) -> Bool { covers(@gaps, address) }

spec fn covers(gaps: [Gap], address: Int) -> Bool {
  any gap in gaps { gap.at <= address < gap.end }
}
