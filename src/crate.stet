// A crate, and where it stands.

// Crates are numbered in the order that they arrive. A crate covers the bytes `at..end`.
pub data Crate { number: Size, at: Size, end: Size } where at < end

pub fn Crate.size(self) -> Size { @end - @at }

pub fn Crate.covers(self, address: Int) -> Bool { @at <= address < @end }
