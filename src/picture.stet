// Draws the floor as rows of text, with four columns for each byte.
import ./adversary { Positions }
import ./crate { Crate }
import ./floor { Floor }
import ./manifest { Manifest }

const bytes_per_row = 16

// Sixteen rows leave room on a 24-line terminal for a heading and a prompt.
pub const bytes_per_screen = 16 * bytes_per_row

pub type Palette = plain | colored

pub type View =
  | plan(bound: Size)  // Each free byte shows its address, in red if it's beyond the bound.
  | labeled_plan(Frozen<Manifest>)  // The same, with names on the crates and the peak as the bound.
  | shipment(Positions)  // Positions are stars, and crates that will leave are in parentheses.
  | contents  // Each byte shows its value in hex.

// The styles are ANSI codes. Each size of the adversary's crates has its own.
const size_styles: List<Text> = ["30;46", "30;42", "30;43", "30;45", "97;44"]
const faint = "2"
const red = "31"

data Cell { text: Text, style: Text }

pub fn draw(floor: Floor, view: View, palette: Palette) -> Text {
  require floor.bytes.size <= bytes_per_screen

  // Only the plan has anything to show on rows that have never been used, after the first.
  shown = match view {
    :plan(_) | :labeled_plan(_) => floor.bytes.size
    :shipment(_) => max(floor.needed, 1)
    :contents => max(max(floor.needed, floor.painted_end), 1)
  }

  var picture = ""
  for start in 0..shown by bytes_per_row {
    var row = "{start}".pad_start(4) + " |"
    for address in start..min(start + bytes_per_row, floor.bytes.size) {
      byte = floor.bytes[address]
      cell = match floor.crate_at(address) {
        some(crate) => crate_cell(crate, address, byte, view)
        none => free_cell(address, byte, view)
      }

      row.add(palette.render(cell))
    }

    picture.add("{row}|\n")
  }

  picture
}

fn free_cell(address: Size, byte: u8, view: View) -> Cell {
  match view {
    :plan(bound) => address_cell(address, bound)
    :labeled_plan(workload) => address_cell(address, workload.peak)
    :shipment(positions) => {
      Cell { text: if positions.has(address) { "  * " } else { "  . " }, style: faint }
    }
    :contents => Cell { text: " {byte.hex(2)} ", style: faint }
  }
}

fn address_cell(address: Size, bound: Size) -> Cell {
  Cell { text: "{address} ".pad_start(4), style: if address < bound { faint } else { red } }
}

fn crate_cell(crate: Crate, address: Size, byte: u8, view: View) -> Cell {
  style = size_styles[crate.size().trailing_zeros() % size_styles.size]
  match view {
    :plan(_) => Cell { text: framed(crate, address, "[=]", "=="), style }
    :labeled_plan(workload) => {
      label = if address == crate.at {
        workload.arrivals[crate.number].name.first_bytes(2)
      } else {
        ""
      }

      Cell { text: framed(crate, address, "[=]", label.pad_end(2, '=')), style }
    }
    :shipment(positions) if positions.pins(crate) => {
      middle = if positions.has(address) { "=*" } else { "==" }
      Cell { text: framed(crate, address, "[=]", middle), style }
    }
    :shipment(_) => Cell { text: framed(crate, address, "(-)", "--"), style: red }
    :contents => Cell { text: framed(crate, address, "[ ]", byte.hex(2)), style }
  }
}

// A frame has three characters: a crate's left end, what joins its bytes, and its right end.
fn framed(crate: Crate, address: Size, frame: Str, middle: Str) -> Text {
  left = if address == crate.at { frame[0] } else { frame[1] }
  right = if address == crate.end - 1 { frame[2] } else { frame[1] }
  "{Char(left)}{middle}{Char(right)}"
}

fn Palette.render(self, cell: Cell) -> Text {
  match self {
    :plain => cell.text
    :colored => "\u{1b}[{cell.style}m{cell.text}\u{1b}[0m"
  }
}
