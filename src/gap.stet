// A gap on the floor, and the terms for a search among gaps.

// A whole run of free bytes, `at..end`.
pub data Gap { at: Size, end: Size } where at < end

pub fn Gap.size(self) -> Size { @end - @at }

// Whether it can take a crate of this size, and has a byte at or beyond this address.
pub fn Gap.suits(self, size: Size, from: Int) -> Bool { @end > from and @size() >= size }

// Whether there's at least a byte between the two.
pub spec fn Gap.is_apart_from(self, other: Gap) -> Bool { @end < other.at or other.end < @at }

pub spec fn are_in_order(gaps: [Gap]) -> Bool {
  every j in 0..gaps.size {
    every i in 0..j { gaps[i].end < gaps[j].end }
  }
}
