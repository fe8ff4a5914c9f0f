// The sensor's grid: where each sample is stored, and which color it records.

import ./model/colors { mirror }
import ./model/grid { color_of }
import ./problem { Problem }

pub type Color = red | green | blue

// The colors of the frame's top left two-by-two pixels, in reading order.
pub type Pattern = rggb | grbg | gbrg | bggr

// Returns the column and the row of the frame's first red pixel.
pub table first_red(pattern: Pattern) -> (Int, Int) {
  :rggb => (0, 0)
  :grbg => (1, 0)
  :gbrg => (0, 1)
  :bggr => (1, 1)
}

// A frame's width or height.
pub type Side = Int where 2 <= it < 1 << 32

// A mosaic whose sizes have been checked.
pub type Frame {
  samples: [u16],
  pub readonly width: Side,
  pub readonly height: Side,
  stride: Side,
  pub readonly pattern: Pattern,
} where holds_rows(samples.size, width, height, stride)

pub fn Frame.new(samples: [u16], width: u32, height: u32, stride: u32, pattern: Pattern) -> Frame {
  claim succeeds
    == (2 <= width <= stride and height >= 2 and (height - 1) * stride + width <= samples.size)
  claim if succeeds {
    result.width == width and result.height == height and result.pattern == pattern
  }

  claim if succeeds {
    every y in 0..height {
      every x in 0..width { result.row(y)[x] == samples[y * stride + x] }
    }
  }

  if width < 2 or height < 2 { fail Problem.frame_too_small }
  if stride < width { fail Problem.sample_rows_overlap }
  if not holds_rows(samples.size, width, height, stride) { fail Problem.too_few_samples }
  Frame { samples, width, height, stride, pattern }
}

// Says whether a buffer is long enough for its rows. The last row needs no padding after it.
pub fn holds_rows(size: Size, row_size: Size, rows: Size, stride: Size) -> Bool {
  i128(rows - 1) * i128(stride) + i128(row_size) <= i128(size)
}

pub fn Frame.contains(self, x: Int, y: Int) -> Bool { 0 <= x < @width and 0 <= y < @height }

pub fn Frame.row(self, y: Int) -> [u16] {
  require 0 <= y < @height
  claim result.size == @width

  @samples[y * @stride..y * @stride + @width]
}

pub fn Frame.color_at(self, x: u32, y: u32) -> Color {
  claim result == color_of(@pattern, x, y)

  (red_x, red_y) = first_red(@pattern)
  match (x % 2 == red_x, y % 2 == red_y) {
    (true, true) => :red
    (false, false) => :blue
    else => :green
  }
}

// Reflects a row or a column that's outside the frame into it. The outermost one isn't repeated,
// so a pixel's reflection has the color that the pattern would have there.
pub fn reflect(at: Int, side: Side) -> Int {
  claim 0 <= result < side
  claim result % 2 == at.floor_mod(2)
  claim if 0 <= at < side { result == at }
  claim result == mirror(at, side) by { mirror_folds(at, side) }

  if 0 <= at < side { return at }
  period = 2 * (side - 1)
  folded = at.floor_mod(period)
  min(folded, period - folded)
}

proof fn mirror_folds(at: Int, side: Side) {
  spec period = 2 * (side - 1)

  decreases if at < 0 { 1 - 2 * at } else { 2 * at }

  claim mirror(at, side) == min(at.floor_mod(period), period - at.floor_mod(period))

  if at < 0 { mirror_folds(-at, side) } else if at >= side { mirror_folds(period - at, side) }
}
