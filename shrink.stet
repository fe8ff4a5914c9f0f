// Shrinks a tile of the linear picture, by taking the mean of each square block.

import ./tile { Height, Width, max_height, max_width }

// The side of a block.
pub type Factor = Int where 1 <= it <= 16

// A block that the frame's edge cuts short still makes a pixel.
pub fn shrunk_side(side: u32, factor: Factor) -> u32 { u32(Int(side).ceil_div(factor)) }

pub const linear_stride = 3 * max_width

// A tile's red, green and blue levels, with its rows `linear_stride` apart.
pub type LinearTile = [u16; linear_stride * max_height]

// One row of a tile's blocks.
pub data BlockRow {
  // Each color's total down each column of pixels.
  totals: [u32; linear_stride] = [0; linear_stride],
  // Each color's mean in each block.
  means: [u16; linear_stride] = [0; linear_stride],
}

// Takes the means of the blocks in `rows` rows from `top` on. The last block may be cut short.
pub fn BlockRow.shrink(
  edit self,
  linear: LinearTile,
  top: Int,
  rows: Factor,
  width: Width,
  factor: Factor,
) {
  require 0 <= top <= max_height - rows

  @add_rows(linear, top, rows)
  for block in 0..width.ceil_div(factor) {
    left = block * factor
    columns = min(factor, width - left)
    var red: u32 = 0, green: u32 = 0, blue: u32 = 0
    for x in left..left + columns {
      red += @totals[3 * x]
      green += @totals[3 * x + 1]
      blue += @totals[3 * x + 2]
    }

    count = u32(rows * columns)
    @means[3 * block] = mean(red, count)
    @means[3 * block + 1] = mean(green, count)
    @means[3 * block + 2] = mean(blue, count)
  }
}

simd fn BlockRow.add_rows(edit self, linear: LinearTile, top: Int, rows: Factor) {
  require 0 <= top <= max_height - rows

  for i in 0..linear_stride { @totals[i] = linear[top * linear_stride + i] }
  for y in top + 1..top + rows {
    for i in 0..linear_stride { @totals[i] += linear[y * linear_stride + i] }
  }
}

// Halves are rounded up.
inline fn mean(total: u32, count: u32) -> u16 { u16((total + count / 2) / count) }
