// The plain version of the floor and the game, which the tuned one is compared with. It keeps a
// record for each crate and a flag for each byte, and does everything one byte at a time.
import ./adversary { Positions }
import ./cargo { cargo_byte }
import ./crate { Crate }
import ./level { Level }

pub data Floor {
  bytes: List<u8>,
  taken: List<Bool>,
  crates: List<Crate> = [],
  needed: Size = 0,
  arrivals: Size = 0,
}

pub fn Floor.new(size: Size) -> Floor {
  Floor { bytes: List.filled(size, u8(0)), taken: List.filled(size, false) }
}

pub fn Floor.stock(self) -> Size { @crates.sum(crate => crate.size()) }

pub fn Floor.crate_at(self, address: Int) -> Crate? {
  @crates.first_where(crate => crate.covers(address))
}

pub fn Floor.place(edit self, at: Size, size: Size) {
  crate = Crate { number: @arrivals, at, end: at + size }
  for address in crate.at..crate.end {
    if @taken[address] { panic("the crate overlaps another") }
    @taken[address] = true
    @bytes[address] = cargo_byte(crate.number, address - at)
  }

  @crates.push(crate)
  @needed = max(@needed, crate.end)
  @arrivals += 1
}

pub fn Floor.keep_only(edit self, stays: fn(Crate) -> Bool) {
  for crate in @crates {
    if stays(crate) { continue }
    if not is_intact(@bytes, crate) { panic("a crate was damaged") }
    @taken[crate.at..crate.end].fill(false)
  }

  @crates.retain(stays)
}

pub fn Floor.find_gap(self, size: Size, start: Size) -> Size? {
  var gap = start
  for address in start..@taken.size {
    if @taken[address] { gap = address + 1 } else if address + 1 - gap == size { return gap }
  }

  none
}

pub fn is_intact(bytes: [u8], crate: Crate) -> Bool {
  for address in crate.at..crate.end {
    if bytes[address] != cargo_byte(crate.number, address - crate.at) { return false }
  }

  true
}

pub data Game { level: Level, floor: Floor, positions: Positions, waiting: Size }

pub fn Game.new(level: Level) -> Game {
  floor = Floor.new(level.floor_size())
  Game { level, floor, positions: adversary.every_address, waiting: level.stock_limit }
}

pub fn Game.place(edit self, at: Size) {
  @floor.place(at, @positions.spacing)
  @waiting -= 1
}

// Has first fit place crates until the round is over or the floor is jammed.
pub fn Game.play_round(edit self) {
  var gap: Size = 0
  while @waiting > 0 {
    gap = @floor.find_gap(@positions.spacing, gap) else return
    @place(gap)
  }
}

pub fn Game.end_round(edit self) {
  if @positions.spacing == @level.largest_crate() {
    @floor.keep_only(_ => false)
    return
  }

  (unshifted, shifted) = @positions.halves()
  positions = if @waste(unshifted) > @waste(shifted) { unshifted } else { shifted }
  @floor.keep_only(crate => positions.pins(crate))
  @positions = positions
  @waiting = (@level.stock_limit - @floor.stock()) / positions.spacing
}

fn Game.waste(self, positions: Positions) -> Int {
  @floor.crates.sum(crate => if positions.pins(crate) {
    positions.spacing - crate.size()
  } else {
    0
  })
}
