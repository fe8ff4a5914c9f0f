// Shrinks a tile of the linear picture, by taking the mean of each square block.

part proofs/shrink

import ./model/blocks {
  Channel, block_total, channel_at, column_total, has_blocks, mean_at, rounded_mean,
}
import ./model/colors { rgb_at }
import ./model/grid { Grid }
import ./picture { Crop, has_area }
import ./tile { Tile, Width, max_height, max_width }

// The side of a block.
pub type Factor = Int where 1 <= it <= 16

// A block that the frame's edge cuts short still makes a pixel.
pub fn shrunk_side(side: u32, factor: Factor) -> u32 { u32(Int(side).ceil_div(factor)) }

pub const linear_stride = 3 * max_width

// A tile's red, green and blue levels, with its rows `linear_stride` apart.
pub type LinearTile = [u16; linear_stride * max_height]

// Each color's total down each column of pixels.
type Totals = [u32; linear_stride]

// One row of a tile's blocks.
pub data BlockRow {
  totals: Totals = [0; linear_stride],
  // Each color's mean in each block.
  means: [u16; linear_stride] = [0; linear_stride],
}

// Takes the means of the blocks in `rows` rows from `top` on. The last block may be cut short.
pub fn BlockRow.shrink(
  edit self,
  linear: LinearTile,
  top: Int,
  rows: Factor,
  width: Width,
  factor: Factor,
) {
  require 0 <= top <= max_height - rows
  claim has_means(@means, linear, top, rows, width, factor, width.ceil_div(factor))

  add_rows(linear, top, rows, edit @totals)
  for block in 0..width.ceil_div(factor) {
    invariant has_means(@means, linear, top, rows, width, factor, block)

    left = block * factor
    columns = min(factor, width - left)
    (red, green, blue) = add_columns(@totals, left, columns)
    proof adds_up(linear, @totals, left, top, columns, rows)
    count = u32(rows * columns)
    @means[3 * block] = mean(red, count)
    @means[3 * block + 1] = mean(green, count)
    @means[3 * block + 2] = mean(blue, count)
  }
}

simd fn add_rows(linear: LinearTile, top: Int, rows: Factor, edit totals: Totals) {
  require 0 <= top <= max_height - rows
  claim has_totals(totals, linear, top, rows)

  for i in 0..linear_stride { totals[i] = linear[top * linear_stride + i] }
  for row in 1..rows {
    invariant has_totals(totals, linear, top, row)

    for i in 0..linear_stride { totals[i] += linear[(top + row) * linear_stride + i] }
  }
}

inline fn add_columns(totals: Totals, left: Int, columns: Factor) -> (u32, u32, u32) {
  require 0 <= left <= max_width - columns
  proved require every total in totals { total <= 16 * 65_535 }
  claim result.0 == sum_across(totals, left, columns, 0)
  claim result.1 == sum_across(totals, left, columns, 1)
  claim result.2 == sum_across(totals, left, columns, 2)

  var red: u32 = 0, green: u32 = 0, blue: u32 = 0
  for x in left..left + columns {
    red += totals[3 * x]
    green += totals[3 * x + 1]
    blue += totals[3 * x + 2]
  }

  (red, green, blue)
}

// Halves are rounded up.
inline fn mean(total: u32, count: u32) -> u16 {
  proved require 1 <= count <= 256 and total <= 65_535 * count
  claim result == rounded_mean(total, count)

  u16((total + count / 2) / count)
}
