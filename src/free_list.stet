// The gaps on a floor, so that an allocator needn't work them out from the crates.
part proofs/free_list

import ./gap { Gap }
import ./gap_set { GapSet }

pub type FreeList {
  pub readonly floor_size: Size,
  pub readonly tail: Gap?,          // the gap at the floor's end, which the allocators take last
  pub readonly inner_gaps: GapSet,  // all the others
}
  claim @inner_gaps.is_valid()
  claim if @tail is some(gap) { gap.end == @floor_size }
  claim every gap: Gap {
    if @inner_gaps.has(gap) { gap.end < @floor_size }
  }

  // No two gaps touch, or they'd be one.
  claim every gap: Gap {
    every other: Gap {
      if @has_gap(gap) and @has_gap(other) { gap == other or gap.is_apart_from(other) }
    }
  }

pub fn FreeList.new(floor_size: Size) -> FreeList {
  require floor_size > 0
  claim result.floor_size == floor_size
  claim every address: Int { result.is_free(address) == (0 <= address < floor_size) }

  FreeList { floor_size, tail: Gap { at: 0, end: floor_size }, inner_gaps: GapSet.new() }
}

// The lowest gap that suits this size and address.
pub fn FreeList.lowest(self, size: Size, from: Int = 0) -> Gap? {
  claim if result is some(gap) { @has_gap(gap) and gap.suits(size, from) }
  claim every other: Gap {
    if @has_gap(other) and other.suits(size, from) {
      result is some(gap) and (gap == other or gap.end < other.at)
    }
  }

  if @inner_gaps.lowest(size, from) is some(gap) { return gap }
  if @tail is some(gap) and gap.suits(size, from) { gap } else { none }
}

// Takes this many bytes out of the gap that they're in, or returns false if they aren't all free.
pub fn FreeList.occupy(edit self, at: Int, size: Size) -> Bool {
  require size > 0
  claim result == every address in at..at + size { (old self).is_free(address) }
  claim result or identical(self, old self)
  claim @floor_size == old @floor_size
  claim if result {
    every address: Int {
      @is_free(address) == ((old self).is_free(address) and not (at <= address < at + size))
    }
  }

  gap = @lowest(1, from: at) else return false
  if at < gap.at or at > gap.end - size { return false }
  if at + size < gap.end { @move_start(gap, at + size) } else { @remove(gap) }
  if gap.at < at { @insert(Gap { at: gap.at, end: at }) }
  true
}

// Frees the bytes `at..end`, and joins them to any gap on either side.
pub fn FreeList.release(edit self, at: Size, end: Size) {
  proved require at < end <= @floor_size and every address in at..end { not @is_free(address) }
  claim @floor_size == old @floor_size
  claim every address: Int {
    @is_free(address) == ((old self).is_free(address) or at <= address < end)
  }

  // No gap overlaps these bytes, so at most one touches them on each side.
  prove every gap: Gap {
    if @has_gap(gap) { gap.end <= at or end <= gap.at }
  } by {
    prove @is_free(max(at, gap.at)) or gap.end <= at
  }

  var start = at, next = @lowest(1, from: at - 1)
  if next is some(below) and below.end == at {
    @remove(below)
    start = below.at
    next = @lowest(1, from: end)
  }

  if next is some(above) and above.at == end {
    @move_start(above, start)
  } else {
    @insert(Gap { at: start, end })
  }
}

fn FreeList.insert(edit self, gap: Gap) {
  proved require gap.end <= @floor_size and every other: Gap {
    if @has_gap(other) { gap.is_apart_from(other) }
  }

  claim @floor_size == old @floor_size
  claim every other: Gap {
    @has_gap(other) == ((old self).has_gap(other) or other == gap)
  }

  if gap.end == @floor_size { @tail = gap } else { @inner_gaps.insert(gap) }
}

fn FreeList.remove(edit self, gap: Gap) {
  proved require @has_gap(gap)
  claim @floor_size == old @floor_size
  claim every other: Gap {
    @has_gap(other) == ((old self).has_gap(other) and other != gap)
  }

  if gap.end == @floor_size { @tail = none } else { @inner_gaps.remove(gap) }
}

fn FreeList.move_start(edit self, gap: Gap, at: Size) {
  proved require @has_gap(gap) and at < gap.end
  proved require every other: Gap {
    if @has_gap(other) and other.end < gap.end { other.end < at }
  }

  claim @floor_size == old @floor_size
  claim every other: Gap {
    @has_gap(other) == if other.end == gap.end { other.at == at } else { (old self).has_gap(other) }
  }

  resized = Gap { at, end: gap.end }
  if gap.end == @floor_size { @tail = resized } else { @inner_gaps.resize(gap, resized) }
}

// The claims are written in these terms.

pub spec fn FreeList.has_gap(self, gap: Gap) -> Bool { @tail == gap or @inner_gaps.has(gap) }

pub spec fn FreeList.is_free(self, address: Int) -> Bool {
  any gap: Gap { @has_gap(gap) and gap.at <= address < gap.end }
}
