// Why the free list stays in step with the floor, and just the right crates leave.
part of tracked_floor

pub proof fn room_is_in_gaps(tracked: TrackedFloor, size: Int) {
  require size > 0
  claim every at: Int {
    tracked.floor.has_room(at, size) == any gap: Gap {
      tracked.free.has_gap(gap) and gap.at <= at and at + size <= gap.end
    }
  } by {
    run_is_in_one_gap(tracked.free, at, at + size)
  }
}

proof fn shipping_frees_room(floor: Floor, before: Floor, index: Int) {
  require 0 <= index < before.rows.size, before.rows[index].count == 1
  require floor.rows == before.rows.swap_removed(index), floor.bytes.size == before.bytes.size

  spec crate = before.rows[index].first
  claim every address in crate.at..crate.end { not before.has_room(address, 1) }
  claim every address: Int {
    floor.has_room(address, 1) == (before.has_room(address, 1) or crate.covers(address))
  }

  prove every address: Int { before.rows[index].covers(address) == crate.covers(address) }
}
