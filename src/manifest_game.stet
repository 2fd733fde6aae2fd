// One game on a manifest, whether a person or an allocator makes the moves.
import ./floor { Floor, PaintRefusal, PlaceRefusal }
import ./free_list { FreeList }
import ./manifest { Arrival, Manifest }
import ./phase { Phase, describes }
import ./scoring { score_against }
import ./tracked_floor { TrackedFloor, are_left_after, room_is_in_gaps }

// Each crate has the same number on the floor as in the manifest.
pub type ManifestGame {
  pub readonly manifest: Frozen<Manifest>,
  pub readonly tracked: TrackedFloor,
  pub readonly round: Size,         // The first is 1.
  pub readonly waiting: Size,       // this round's crates that haven't been placed
  pub readonly previous_end: Size,  // where the latest crate ends, even if it has left
  pub readonly phase: Phase,
}
  claim @floor().bytes.size == @manifest.floor_size
  claim 1 <= @round <= @manifest.rounds.size
    and @floor().arrivals + @waiting == @manifest.rounds[@round - 1].end
  claim describes(@phase, @floor(), @waiting, @manifest.size_of(@floor().arrivals))
  claim if @phase is :finished { @round == @manifest.rounds.size and @floor().rows.is_empty() }

pub fn ManifestGame.new(take manifest: Frozen<Manifest>) -> ManifestGame uses nothing {
  claim result.manifest == manifest and result.round == 1 and result.previous_end == 0
  claim result.floor().rows.is_empty()
    and result.floor().needed == 0
    and result.floor().arrivals == 0
  claim result.phase is not :round_over | :finished

  tracked = TrackedFloor.new(manifest.floor_size)
  waiting = manifest.rounds[0].end
  phase = phase_of(tracked, manifest, waiting)
  ManifestGame { manifest, tracked, round: 1, waiting, previous_end: 0, phase }
}

pub fn ManifestGame.floor(self) -> read Floor { @tracked.floor }

pub fn ManifestGame.free(self) -> read FreeList { @tracked.free }

// The crates that are waiting, with the next one first.
pub fn ManifestGame.queue(self) -> [Arrival] {
  @manifest.arrivals[@floor().arrivals..@floor().arrivals + @waiting]
}

pub fn ManifestGame.crate_size(self) -> Size {
  require @waiting > 0

  @manifest.arrivals[@floor().arrivals].size
}

// The numbers of the crates that the manifest ships out after this round.
pub fn ManifestGame.leaving(self) -> [Size] { @manifest.rounds[@round - 1].leaving }

pub fn ManifestGame.is_last_round(self) -> Bool { @round == @manifest.rounds.size }

// Puts the next waiting crate down.
pub fn ManifestGame.place(edit self, at: Int) fails PlaceRefusal uses nothing {
  require @phase is :placing(_)

  spec size = (old @manifest).size_of(old @floor().arrivals)
  claim succeeds == (old self).floor().has_room(at, size)
  claim if fails { identical(self, old self) }
  claim if succeeds { @floor().is_after_placing((old self).floor(), at, size, 1) }
  claim if succeeds { @waiting == old @waiting - 1 and @previous_end == at + size }
  claim @manifest == old @manifest and @round == old @round and @phase is not :finished

  length = @crate_size()
  @tracked.place(at, length)
  @previous_end = at + length
  @waiting -= 1
  @phase = phase_of(@tracked, @manifest, @waiting)
}

pub fn ManifestGame.paint(edit self, first: Int, last: Int, byte: u8) fails PaintRefusal
    uses nothing {
  @tracked.paint(first, last, byte)
}

// Ships out the crates that the manifest names. After the last round, every crate ships out.
pub fn ManifestGame.end_round(edit self) uses nothing {
  require @phase is :round_over
  claim @manifest == old @manifest and @previous_end == old @previous_end
  claim @floor().bytes == old @floor().bytes and @floor().needed == old @floor().needed
  claim @floor().arrivals == old @floor().arrivals
  claim if old @is_last_round() {
    @phase is :finished and @floor().rows.is_empty()
  } else {
    @phase is not :finished | :round_over
      and @round == old @round + 1
      and are_left_after(@floor().rows, old @floor().rows, (old self).leaving())
  }

  if @is_last_round() {
    @tracked.ship_all()
    @phase = :finished
    return
  }

  @tracked.ship(@manifest.rounds[@round - 1].leaving)
  @round += 1
  next = @manifest.rounds[@round - 1]
  @waiting = next.end - next.first
  @phase = phase_of(@tracked, @manifest, @waiting)
}

// A game that hasn't ended has no score yet.
pub fn ManifestGame.score(self) -> Int? uses nothing {
  claim (result is none) == (@phase is :placing(_) | :round_over)
  claim if @phase is :jammed { result == 0 }
  claim if @phase is :finished {
    result is some(score)
      and score * @floor().needed <= 1000 * @manifest.peak < (score + 1) * @floor().needed
  }

  match @phase {
    :finished => score_against(@manifest.peak, @floor().needed)
    :jammed => 0
    :placing(_) | :round_over => none
  }
}

fn phase_of(tracked: TrackedFloor, manifest: Frozen<Manifest>, waiting: Size) -> Phase {
  claim describes(result, tracked.floor, waiting, manifest.size_of(tracked.floor.arrivals))
  claim result is not :finished

  if waiting == 0 { return :round_over }
  size = manifest.arrivals[tracked.floor.arrivals].size
  proof room_is_in_gaps(tracked, size)
  gap = tracked.free.lowest(size) else return :jammed
  :placing(gap.at)
}

// The claims are written in these terms.

// This counts the round that's being played.
pub spec fn ManifestGame.rounds_left(self) -> Int {
  if @phase is :finished { 0 } else { @manifest.rounds.size - @round + 1 }
}
