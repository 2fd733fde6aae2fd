// The gaps on a floor, in order, so that an allocator needn't work them out from the crates.

// A whole run of free bytes, `at..end`.
pub data Gap { at: Size, end: Size } where at < end

pub fn Gap.size(self) -> Size { @end - @at }

pub type FreeList { pub readonly gaps: List<Gap> }
  // No two gaps touch, or they'd be one.
  claim every j in 0..@gaps.size {
    every i in 0..j { @gaps[i].end < @gaps[j].at }
  }

pub fn FreeList.new(floor_size: Size) -> FreeList {
  require floor_size > 0
  claim every address: Int { result.has(address) == (0 <= address < floor_size) }

  FreeList { gaps: [Gap { at: 0, end: floor_size }] }
}

// Takes the bytes `at..end` out of the gap that they're in.
pub fn FreeList.occupy(edit self, at: Size, end: Size) {
  proved require at < end and every address in at..end { @has(address) }
  claim every address: Int {
    @has(address) == ((old self).has(address) and not (at <= address < end))
  }

  index = @gaps.partition_point(gap => gap.end <= at)
  gap = @gaps.remove(index)
  if end < gap.end { @gaps.insert(index, Gap { at: end, end: gap.end }) }
  if gap.at < at { @gaps.insert(index, Gap { at: gap.at, end: at }) }
}

// Frees the bytes `at..end`, and joins them to any gap on either side.
pub fn FreeList.release(edit self, at: Size, end: Size) {
  proved require at < end and every address in at..end { not @has(address) }
  claim every address: Int {
    @has(address) == ((old self).has(address) or at <= address < end)
  }

  index = @gaps.partition_point(gap => gap.end < at)
  var from = at, to = end
  if @gaps.get(index)?.end == at { from = @gaps.remove(index).at }
  if @gaps.get(index)?.at == end { to = @gaps.remove(index).end }
  @gaps.insert(index, Gap { at: from, end: to })
}

// The claims are written in these terms.

pub spec fn FreeList.has(self, address: Int) -> Bool {
  any gap in @gaps { gap.at <= address < gap.end }
}
