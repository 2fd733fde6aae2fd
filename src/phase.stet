// Where a game of either kind has got to.
import ./floor { Floor }

pub type Phase =
  | placing(lowest_gap: Size)  // A crate is waiting, and this is the first place where it fits.
  | round_over                 // The round's crates are all down, and its shipment is due.
  | jammed                     // A crate is waiting, and it fits nowhere.
  | finished

pub spec fn describes(phase: Phase, floor: Floor, waiting: Int, size: Int) -> Bool {
  match phase {
    :placing(gap) => waiting > 0 and floor.is_lowest_gap(gap, size)
    :jammed => waiting > 0 and every at in 0..floor.bytes.size { not floor.has_room(at, size) }
    :round_over | :finished => waiting == 0
  }
}
