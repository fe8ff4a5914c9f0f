// Covers an area of the frame with tiles, and copies their colors to the output.

import ./balance { Balance }
import ./frame { Frame }
import ./interpolation { Planes, RgbRow }
import ./mending { Mended }
import ./plane { cells_across }
import ./tile { Tile, margin, max_height, max_width }

// A rectangle of the frame. `x` and `y` are its top left pixel's column and row, counted from 0.
pub data Crop { x: u32, y: u32, width: u32, height: u32 }

pub fn Crop.is_inside(self, frame: Frame) -> Bool {
  Int(@x) + @width <= frame.width and Int(@y) + @height <= frame.height
}

// Each band of tiles has its own rows of the output, so the bands run in parallel.
pub fn paint(mended: Mended, balance: Balance, crop: Crop, edit out: [u16], stride: u32) {
  used = Int(crop.height - 1) * stride + 3 * Int(crop.width)
  out[..used].parallel_chunks(max_height * Int(stride), (start, edit band) => {
    top = start / stride
    height = min(max_height, crop.height - top)

    var planes = Box.of(Planes {})
    for left in 0..Int(crop.width) by max_width {
      width = min(max_width, crop.width - left)
      tile = Tile { x: u32(crop.x + left), y: u32(crop.y + top), width, height }
      paint_tile(mended, balance, tile, edit planes, edit band[3 * left..], stride)
    }
  })
}

// `out` starts at the tile's first pixel.
fn paint_tile(
  mended: Mended,
  balance: Balance,
  tile: Tile,
  edit planes: Planes,
  edit out: [u16],
  stride: u32,
) {
  tile.load(mended, balance, edit planes.tones)
  planes.interpolate(tile.cell_rows(mended.frame))

  first = tile.first_site(mended.frame)
  skipped = 3 * (margin + first.x)
  size = 3 * tile.width
  var rgb: RgbRow = [0; 6 * cells_across]
  for row in 0..tile.height {
    y = margin + first.y + row
    planes.paint_row(y / 2, y % 2, edit rgb)
    out[row * stride..row * stride + size].copy_from(rgb[skipped..skipped + size])
  }
}
