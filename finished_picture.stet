// Covers an area of the finished picture with tiles, and finishes each as soon as it's developed.

import parallel
import ./balance { Balance }
import ./finisher { Finisher, MixedRow }
import ./frame { holds_rows }
import ./interpolation { Planes }
import ./mending { Mended }
import ./picture { Crop, paint_tile }
import ./tile { Tile, max_height, max_width }

const linear_stride = 3 * max_width

// What a band's tiles are worked out in. Only one tile of the linear picture is ever kept.
data Workspace {
  planes: Planes = Planes {},
  linear: [u16; linear_stride * max_height] = [0; linear_stride * max_height],
  mixed: MixedRow = MixedRow {},
}

// Each band of tiles has its own rows of the output, so the bands run in parallel.
pub fn paint(
  mended: Mended,
  balance: Balance,
  finisher: Finisher,
  crop: Crop,
  edit out: [u8],
  stride: u32,
) {
  spec row_size = finisher.layout.pixel_size() * crop.width

  require crop.is_inside(mended.frame), crop.width > 0, crop.height > 0
  proved require row_size <= stride and holds_rows(out.size, row_size, crop.height, stride)
  proved require mended.is_done()

  parallel.each_index(Int(crop.height).ceil_div(max_height), number => {
    top = number * max_height
    band = Crop { ..crop, y: u32(crop.y + top), height: u32(min(max_height, crop.height - top)) }
    edit rows = out.chunk_up_to(number, max_height * Int(stride))
    paint_band(mended, balance, finisher, band, edit rows, stride)
  })
}

// `out` starts at the band's first pixel.
fn paint_band(
  mended: Mended,
  balance: Balance,
  finisher: Finisher,
  band: Crop,
  edit out: [u8],
  stride: u32,
) {
  require band.is_inside(mended.frame), 1 <= band.height <= max_height
  proved require mended.is_done()

  pixel_size = finisher.layout.pixel_size()
  var work = Box.of(Workspace {})
  for left in 0..Int(band.width) by max_width {
    width = min(max_width, band.width - left)
    tile = Tile { x: u32(band.x + left), y: band.y, width, height: band.height }
    paint_tile(mended, balance, tile, edit work.planes, edit work.linear, linear_stride)

    for row in 0..tile.height {
      linear = work.linear[row * linear_stride..row * linear_stride + 3 * width]
      start = row * stride + pixel_size * left
      finisher.finish_row(
        linear,
        width,
        edit work.mixed,
        edit out[start..start + pixel_size * width],
      )
    }
  }
}
