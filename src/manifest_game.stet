// One game on a manifest, whether a person or an allocator makes the moves.
part proofs/manifest_game

import ./floor { Floor, PaintRefusal, PlaceRefusal, placing_takes_room }
import ./free_list { FreeList, run_is_in_one_gap }
import ./gap { Gap }
import ./manifest { Arrival, Manifest }
import ./phase { Phase, describes }
import ./row { Row }
import ./scoring { score_against }

// Each crate is a row by itself, and has the same number on the floor as in the manifest.
pub type ManifestGame {
  pub readonly manifest: Frozen<Manifest>,
  pub readonly floor: Floor,
  pub readonly free: FreeList,
  pub readonly round: Size,         // The first is 1.
  pub readonly waiting: Size,       // this round's crates that haven't been placed
  pub readonly previous_end: Size,  // where the latest crate ends, even if it has left
  pub readonly phase: Phase,
  row_indexes: Map<Size, Size>,  // where each crate is among the floor's rows, by its number
}
  claim @floor.bytes.size == @manifest.floor_size and lists_gaps(@free, @floor)
  claim 1 <= @round <= @manifest.rounds.size
    and @floor.arrivals + @waiting == @manifest.rounds[@round - 1].end
  claim describes(@phase, @floor, @waiting, @manifest.size_of(@floor.arrivals))
  claim if @phase is :finished { @round == @manifest.rounds.size and @floor.rows.is_empty() }
  claim are_single_crates(@floor) and finds_rows(@row_indexes, @floor.rows)

pub fn ManifestGame.new(take manifest: Frozen<Manifest>) -> ManifestGame uses nothing {
  claim result.manifest == manifest and result.round == 1 and result.previous_end == 0
  claim result.floor.rows.is_empty() and result.floor.needed == 0 and result.floor.arrivals == 0
  claim result.phase is not :round_over | :finished

  floor = Floor.new(manifest.floor_size)
  free = FreeList.new(manifest.floor_size)
  waiting = manifest.rounds[0].end
  phase = phase_of(floor, free, manifest.arrivals[..waiting])
  ManifestGame {
    manifest,
    floor,
    free,
    round: 1,
    waiting,
    previous_end: 0,
    phase,
    row_indexes: Map(),
  }
}

// The crates that are waiting, with the next one first.
pub fn ManifestGame.queue(self) -> [Arrival] {
  @manifest.arrivals[@floor.arrivals..@floor.arrivals + @waiting]
}

pub fn ManifestGame.crate_size(self) -> Size {
  require @waiting > 0

  @manifest.arrivals[@floor.arrivals].size
}

// The numbers of the crates that the manifest ships out after this round.
pub fn ManifestGame.leaving(self) -> [Size] { @manifest.rounds[@round - 1].leaving }

pub fn ManifestGame.is_last_round(self) -> Bool { @round == @manifest.rounds.size }

// Puts the next waiting crate down.
pub fn ManifestGame.place(edit self, at: Int) fails PlaceRefusal uses nothing {
  require @phase is :placing(_)

  spec size = (old @manifest).size_of(old @floor.arrivals)
  claim succeeds == (old @floor).has_room(at, size)
  claim if fails { identical(self, old self) }
  claim if succeeds { @floor.is_after_placing(old @floor, at, size, 1) }
  claim if succeeds { @waiting == old @waiting - 1 and @previous_end == at + size }
  claim @manifest == old @manifest and @round == old @round and @phase is not :finished

  // The floor may have very many rows, so it's only asked for the reason for a refusal.
  length = @crate_size()
  if not @free.occupy(at, length) { fail @floor.why_no_room(at, length) }

  @floor.place_in_gap(at, length)
  proof placing_takes_room(@floor, old @floor, at, length, 1)
  @row_indexes[@floor.arrivals - 1] = @floor.rows.size - 1
  @previous_end = at + length
  @waiting -= 1
  @phase = phase_of(@floor, @free, @manifest.arrivals[@floor.arrivals..@floor.arrivals + @waiting])
}

pub fn ManifestGame.paint(edit self, first: Int, last: Int, byte: u8) fails PaintRefusal
    uses nothing {
  @floor.paint(first, last, byte)
}

// Ships out the crates that the manifest names. After the last round, every crate ships out.
pub fn ManifestGame.end_round(edit self) uses nothing {
  require @phase is :round_over
  claim @manifest == old @manifest and @previous_end == old @previous_end
  claim @floor.bytes == old @floor.bytes and @floor.needed == old @floor.needed
  claim @floor.arrivals == old @floor.arrivals
  claim if old @is_last_round() {
    @phase is :finished and @floor.rows.is_empty()
  } else {
    @phase is not :finished | :round_over
      and @round == old @round + 1
      and are_left_after(@floor.rows, old @floor.rows, (old self).leaving())
  }

  if @is_last_round() {
    @floor.keep_only(_ => false)
    @free = FreeList.new(@manifest.floor_size)
    @row_indexes.clear()
    @phase = :finished
    return
  }

  ship_out(edit @floor, edit @free, edit @row_indexes, @manifest.rounds[@round - 1].leaving)
  @round += 1
  next = @manifest.rounds[@round - 1]
  @waiting = next.end - next.first
  @phase = phase_of(@floor, @free, @manifest.arrivals[next.first..next.end])
}

// A game that hasn't ended has no score yet.
pub fn ManifestGame.score(self) -> Int? uses nothing {
  claim (result is none) == (@phase is :placing(_) | :round_over)
  claim if @phase is :jammed { result == 0 }
  claim if @phase is :finished {
    result is some(score)
      and score * @floor.needed <= 1000 * @manifest.peak < (score + 1) * @floor.needed
  }

  match @phase {
    :finished => score_against(@manifest.peak, @floor.needed)
    :jammed => 0
    :placing(_) | :round_over => none
  }
}

fn ship_out(
  edit floor: Floor,
  edit free: FreeList,
  edit row_indexes: Map<Size, Size>,
  numbers: [Size],
) {
  proved require lists_gaps(free, floor) and are_single_crates(floor)
  proved require finds_rows(row_indexes, floor.rows)
  claim lists_gaps(free, floor) and are_single_crates(floor) and finds_rows(row_indexes, floor.rows)
  claim are_left_after(floor.rows, (old floor).rows, numbers)
  claim floor.bytes == (old floor).bytes
    and floor.needed == (old floor).needed
    and floor.arrivals == (old floor).arrivals

  for done, number in numbers {
    invariant lists_gaps(free, floor) and are_single_crates(floor)
    invariant finds_rows(row_indexes, floor.rows)
    invariant are_left_after(floor.rows, (old floor).rows, numbers[..done])

    spec earlier = floor
    index = row_indexes.swap_remove(number)
      else panic("a manifest only ships out crates that are on the floor")

    crate = floor.rows[index].first
    floor.ship(index)
    if floor.rows.get(index) is some(moved) { row_indexes[moved.first.number] = index }
    proof shipping_frees_room(floor, earlier, index)
    free.release(crate.at, crate.end)
  }
}

fn phase_of(floor: Floor, free: FreeList, queue: [Arrival]) -> Phase {
  proved require lists_gaps(free, floor)
  claim describes(result, floor, queue.size, queue.first()?.size else 1) and result is not :finished

  next = queue.first() else return :round_over
  proof room_is_in_gaps(floor, free, next.size)
  gap = free.lowest(next.size) else return :jammed
  :placing(gap.at)
}

// The free list's gaps are exactly the whole runs of bytes that no crate covers.
pub proof fn gaps_are_whole_runs(game: ManifestGame, gap: Gap) {
  claim game.free.has_gap(gap)
    == (game.floor.has_room(gap.at, gap.size())
      and not game.floor.has_room(gap.at - 1, 1)
      and not game.floor.has_room(gap.end, 1))

  room_is_in_gaps(game.floor, game.free, gap.size())
}

// The claims are written in these terms.

// This counts the round that's being played.
pub spec fn ManifestGame.rounds_left(self) -> Int {
  if @phase is :finished { 0 } else { @manifest.rounds.size - @round + 1 }
}

// Whether the free list has just the bytes that no crate covers.
spec fn lists_gaps(free: FreeList, floor: Floor) -> Bool {
  free.floor_size == floor.bytes.size
    and every address: Int { free.has(address) == floor.has_room(address, 1) }
}

// Whether each row is one crate, which has arrived.
spec fn are_single_crates(floor: Floor) -> Bool {
  every row in floor.rows { row.count == 1 and row.first.number < floor.arrivals }
}

// Whether the map has just the rows' numbers, each with its row's index.
spec fn finds_rows(row_indexes: Map<Size, Size>, rows: [Row]) -> Bool {
  (every index, row in rows { row_indexes.get(row.first.number) == index })
    and every number, index in row_indexes {
      index < rows.size and rows[index].first.number == number
    }
}

// Whether these are the earlier rows, in any order, without just those that have these numbers.
spec fn are_left_after(rows: [Row], earlier: [Row], numbers: [Size]) -> Bool {
  is_permutation(rows, earlier.filter(row => not numbers.has(row.first.number)))
}
