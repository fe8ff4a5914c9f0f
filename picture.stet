// Covers an area of the frame with tiles, and copies their colors to the output.

import parallel
import ./balance { Balance }
import ./frame { Frame, holds_rows }
import ./interpolation { Planes, RgbRow, has_colors }
import ./mending { Mended }
import ./model/colors { rgb_at }
import ./model/grid { Grid }
import ./plane { cells_across }
import ./tile { Tile, margin, max_height, max_width }

// A rectangle of the picture. `x` and `y` are its top left pixel's column and row, counted from 0.
pub data Crop { x: u32, y: u32, width: u32, height: u32 }

pub fn Crop.is_empty(self) -> Bool { @width == 0 or @height == 0 }

pub fn Crop.is_inside(self, frame: Frame) -> Bool {
  Int(@x) + @width <= frame.width and Int(@y) + @height <= frame.height
}

// Says that two buffers differ only in the first `row_size` values of their first `rows` rows.
pub spec fn changes_only<T: Exact + Equal>(
  before: [T],
  after: [T],
  stride: Int,
  row_size: Int,
  rows: Int,
) -> Bool {
  before.size == after.size and every i in 0..after.size {
    after[i] == before[i] or (stride > 0 and i / stride < rows and i % stride < row_size)
  }
}

// Says that a buffer has this color for the pixel in its column `x` and its row `y`.
pub spec fn has_pixel(out: [u16], stride: Int, x: Int, y: Int, rgb: (u16, u16, u16)) -> Bool {
  at = y * stride + 3 * x
  0 <= at and at + 3 <= out.size and (out[at], out[at + 1], out[at + 2]) == rgb
}

// Says that a buffer has every pixel of the area whose top left is at `left` and `top`.
pub spec fn has_area(
  out: [u16],
  stride: Int,
  grid: Grid,
  left: Int,
  top: Int,
  width: Int,
  height: Int,
) -> Bool {
  every y in 0..height {
    every x in 0..width {
      has_pixel(out, stride, x, y, rgb_at(grid, left + x, top + y))
    }
  }
}

// Each band of tiles has its own rows of the output, so the bands run in parallel.
pub fn paint(mended: Mended, balance: Balance, crop: Crop, edit out: [u16], stride: u32) {
  require crop.is_inside(mended.frame), crop.width > 0, crop.height > 0
  require 3 * Int(crop.width) <= stride,
    holds_rows(out.size, 3 * Int(crop.width), crop.height, stride)
  proved require mended.is_done()

  claim changes_only(old out, out, stride, 3 * Int(crop.width), crop.height)
  claim has_area(out, stride, mended.grid(balance), crop.x, crop.y, crop.width, crop.height)

  parallel.each_index(Int(crop.height).ceil_div(max_height), number => {
    invariant has_area(
      out,
      stride,
      mended.grid(balance),
      crop.x,
      crop.y,
      crop.width,
      min(number * max_height, crop.height),
    )

    top = number * max_height
    band = Crop { ..crop, y: u32(crop.y + top), height: u32(min(max_height, crop.height - top)) }
    paint_band(
      mended,
      balance,
      band,
      edit out.chunk_up_to(number, max_height * Int(stride)),
      stride,
    )
  })
}

// `out` starts at the band's first pixel.
fn paint_band(mended: Mended, balance: Balance, band: Crop, edit out: [u16], stride: u32) {
  require band.is_inside(mended.frame),
    1 <= band.height <= max_height,
    3 * Int(band.width) <= stride
  require Int(band.height - 1) * stride + 3 * Int(band.width) <= out.size
  proved require mended.is_done()

  claim changes_only(old out, out, stride, 3 * Int(band.width), band.height)
  claim has_area(out, stride, mended.grid(balance), band.x, band.y, band.width, band.height)

  var planes = Box.of(Planes {})
  for left in 0..Int(band.width) by max_width {
    invariant has_area(out, stride, mended.grid(balance), band.x, band.y, left, band.height)

    width = min(max_width, band.width - left)
    tile = Tile { x: u32(band.x + left), y: band.y, width, height: band.height }
    paint_tile(mended, balance, tile, edit planes, edit out[3 * left..], stride)
  }
}

// `out` starts at the tile's first pixel.
pub fn paint_tile(
  mended: Mended,
  balance: Balance,
  tile: Tile,
  edit planes: Planes,
  edit out: [u16],
  stride: u32,
) {
  require tile.x + tile.width <= mended.frame.width, 3 * tile.width <= stride
  require (tile.height - 1) * stride + 3 * tile.width <= out.size
  proved require mended.is_done()

  claim changes_only(old out, out, stride, 3 * tile.width, tile.height)
  claim has_area(out, stride, mended.grid(balance), tile.x, tile.y, tile.width, tile.height)

  tile.load(mended, balance, edit planes.tones)
  planes.interpolate(tile.cell_rows(mended.frame))

  first = tile.first_site(mended.frame)
  skipped = 3 * (margin + first.x)
  size = 3 * tile.width
  var rgb: RgbRow = [0; 6 * cells_across]
  for row in 0..tile.height {
    y = margin + first.y + row
    planes.paint_row(y / 2, y % 2, edit rgb)
    out[row * stride..row * stride + size].copy_from(rgb[skipped..skipped + size])
  }
}
