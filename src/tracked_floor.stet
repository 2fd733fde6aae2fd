// A floor that keeps track of its gaps, and of each crate's row. A manifest may have very many
// crates at once, and this lets one arrive or leave without a look at the others.
part proofs/tracked_floor

import ./floor { Floor, PaintRefusal, PlaceRefusal, placing_takes_room }
import ./free_list { FreeList, run_is_in_one_gap }
import ./gap { Gap }
import ./row { Row }

pub type TrackedFloor {
  pub readonly floor: Floor,
  pub readonly free: FreeList,
  row_indexes: Map<Size, Size>,  // where each crate is among the floor's rows, by its number
}
  claim lists_gaps(@free, @floor)
  claim are_single_crates(@floor) and finds_rows(@row_indexes, @floor.rows)

pub fn TrackedFloor.new(size: Size) -> TrackedFloor {
  require size > 0

  TrackedFloor { floor: Floor.new(size), free: FreeList.new(size), row_indexes: Map() }
}

pub fn TrackedFloor.place(edit self, at: Int, size: Size) fails PlaceRefusal {
  require size > 0
  claim succeeds == (old @floor).has_room(at, size)
  claim if fails { identical(self, old self) }
  claim if succeeds { @floor.is_after_placing(old @floor, at, size, 1) }

  // The floor may have very many rows, so it's only asked for the reason for a refusal.
  if not @free.occupy(at, size) { fail @floor.why_no_room(at, size) }

  @floor.place_in_gap(at, size)
  proof placing_takes_room(@floor, old @floor, at, size, 1)
  @row_indexes[@floor.arrivals - 1] = @floor.rows.size - 1
}

pub fn TrackedFloor.paint(edit self, first: Int, last: Int, byte: u8) fails PaintRefusal {
  @floor.paint(first, last, byte)
}

// Ships out the crates that have these numbers.
pub fn TrackedFloor.ship(edit self, numbers: [Size]) {
  claim are_left_after(@floor.rows, old @floor.rows, numbers)
  claim @floor.bytes == old @floor.bytes
    and @floor.needed == old @floor.needed
    and @floor.arrivals == old @floor.arrivals

  for done, number in numbers {
    invariant are_left_after(@floor.rows, old @floor.rows, numbers[..done])

    @ship_one(number)
  }
}

pub fn TrackedFloor.ship_all(edit self) {
  @floor.keep_only(_ => false)
  @free = FreeList.new(@floor.bytes.size)
  @row_indexes.clear()
}

fn TrackedFloor.ship_one(edit self, number: Size) {
  claim is_permutation(@floor.rows, (old @floor.rows).filter(row => row.first.number != number))

  index = @row_indexes.swap_remove(number) else panic("the crate is on the floor")
  crate = @floor.rows[index].first
  @floor.ship(index)
  if @floor.rows.get(index) is some(moved) { @row_indexes[moved.first.number] = index }
  proof shipping_frees_room(@floor, old @floor, index)
  @free.release(crate.at, crate.end)
}

// The free list's gaps are exactly the whole runs of bytes that no crate covers.
pub proof fn gaps_are_whole_runs(tracked: TrackedFloor, gap: Gap) {
  claim tracked.free.has_gap(gap)
    == (tracked.floor.has_room(gap.at, gap.size())
      and not tracked.floor.has_room(gap.at - 1, 1)
      and not tracked.floor.has_room(gap.end, 1))

  room_is_in_gaps(tracked, gap.size())
}

// The claims are written in these terms.

// Whether the free list has just the bytes that no crate covers.
spec fn lists_gaps(free: FreeList, floor: Floor) -> Bool {
  free.floor_size == floor.bytes.size
    and every address: Int { free.is_free(address) == floor.has_room(address, 1) }
}

// Whether each row is one crate, which has arrived.
spec fn are_single_crates(floor: Floor) -> Bool {
  every row in floor.rows { row.count == 1 and row.first.number < floor.arrivals }
}

// Whether the map has just the rows' numbers, each with its row's index.
spec fn finds_rows(row_indexes: Map<Size, Size>, rows: [Row]) -> Bool {
  (every index, row in rows { row_indexes.get(row.first.number) == index })
    and every number, index in row_indexes {
      index < rows.size and rows[index].first.number == number
    }
}

// Whether these are the earlier rows, in any order, without just those that have these numbers.
pub spec fn are_left_after(rows: [Row], earlier: [Row], numbers: [Size]) -> Bool {
  is_permutation(rows, earlier.filter(row => not numbers.has(row.first.number)))
}
