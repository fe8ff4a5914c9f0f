// A piece of the picture that's worked out in one go, and the loading of the tones that it needs.

part proofs/tile

import ./balance { Balance, Ramp }
import ./frame { Frame, first_red, reflect }
import ./mending { Mended }
import ./model/colors { mirror, sample_at, tone_at }
import ./model/grid { color_of }
import ./model/window { Window }
import ./plane {
  Bit, CellRows, Plane, Site, Spot, cells_across, max_cells_down, index_of, value_at,
}
import ./tone { to_tone }

// A pixel's color depends on samples up to this many pixels away. A tile loads that much more on
// every side, so a pixel gets the same color whichever tile it's in.
pub const margin = 6

const loaded_width = 2 * cells_across

// One cell is kept spare, for a tile that starts in the middle of a cell.
pub const max_width = loaded_width - 2 * margin - 2
pub const max_height = 2 * max_cells_down - 2 * margin - 2

pub type Width = Int where 1 <= it <= max_width
pub type Height = Int where 1 <= it <= max_height

pub data Tile { x: u32, y: u32, width: Width, height: Height }

// Returns where a tile's first pixel is in its cell.
pub fn Tile.first_site(self, frame: Frame) -> Site {
  (red_x, red_y) = first_red(frame.pattern)
  Site { x: if @x % 2 == red_x { 0 } else { 1 }, y: if @y % 2 == red_y { 0 } else { 1 } }
}

// Returns how many rows of cells cover the tile and its margins.
pub fn Tile.cell_rows(self, frame: Frame) -> CellRows {
  (@first_site(frame).y + @height + 2 * margin + 1) / 2
}

// The tile and its margins, widened to start at a cell's corner.
pub spec fn Tile.window(self, mended: Mended, balance: Balance) -> Window {
  first = @first_site(mended.frame)
  Window {
    grid: mended.grid(balance),
    left: @x - first.x - margin,
    top: @y - first.y - margin,
    width: first.x + @width + 2 * margin,
    rows: @cell_rows(mended.frame),
  }
}

type RawRow = [u16; loaded_width]

// Fills `tones` for the tile and its margins. Beyond the frame's edges, the frame is reflected.
pub fn Tile.load(self, mended: Mended, balance: Balance, edit tones: Plane) {
  require @x + @width <= mended.frame.width
  proved require mended.is_done()
  claim @window(mended, balance).has_tones(tones, 2 * @cell_rows(mended.frame))

  first = @first_site(mended.frame)
  left = Int(@x) - first.x - margin
  top = Int(@y) - first.y - margin

  spec window = @window(mended, balance)
  var raw: RawRow = [0; loaded_width]
  for row in 0..@cell_rows(mended.frame) {
    // Each pass adds a row of cells, which is two rows of pixels.
    invariant window.has_tones(tones, 2 * row)

    read_row(mended, left, top + 2 * row, edit raw)
    spec upper = tones
    convert_row(raw, balance.red, balance.green, row, 0, edit tones)
    proof adds_row(window, raw, balance.red, balance.green, row, 0, upper, tones)
    read_row(mended, left, top + 2 * row + 1, edit raw)
    spec lower = tones
    convert_row(raw, balance.green, balance.blue, row, 1, edit tones)
    proof adds_row(window, raw, balance.green, balance.blue, row, 1, lower, tones)
  }
}

// Reads row `y` from column `left` on, as far as a margin past the frame's right edge.
fn read_row(mended: Mended, left: Int, y: Int, edit raw: RawRow) {
  require -margin - 1 <= left < mended.frame.width
  proved require mended.is_done()
  claim has_samples(
    raw,
    mended,
    left,
    y,
    left,
    min(left + loaded_width, mended.frame.width + margin),
  )

  width = mended.frame.width
  row = u32(reflect(y, mended.frame.height))
  right = left + loaded_width
  (from, to) = (max(left, 0), min(right, width))
  mended.read(u32(from), row, edit raw[from - left..to - left])

  for x in left..from {
    mended.read(u32(reflect(x, width)), row, edit raw.chunk(x - left, 1))
  }

  for x in to..min(to + margin, right) {
    invariant has_samples(raw, mended, left, y, left, x)

    mended.read(u32(reflect(x, width)), row, edit raw.chunk(x - left, 1))
  }
}

simd fn convert_row(raw: RawRow, even: Ramp, odd: Ramp, row: Int, y: Bit, edit tones: Plane) {
  require 0 <= row < max_cells_down
  claim is_converted(raw, even, odd, row, y, cells_across, old tones, tones)

  for column in 0..cells_across {
    spot = Spot { site: Site { x: 0, y }, cell: row * cells_across + column }
    tones[spot.here()] = to_tone(even.level(raw[2 * column]))
    tones[spot.near(1, 0)] = to_tone(odd.level(raw[2 * column + 1]))
  }
}
