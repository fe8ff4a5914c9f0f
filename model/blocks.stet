// A shrunk pixel's color by its place in the shrunk picture, with no tiles.

import /shrink { Factor }
import ./colors { rgb_at }
import ./grid { Grid }

// Red is 0, green is 1 and blue is 2.
pub type Channel = Int where 0 <= it <= 2

pub spec fn channel_at(grid: Grid, x: Int, y: Int, channel: Channel) -> u16 {
  (red, green, blue) = rgb_at(grid, x, y)
  if channel == 0 { red } else if channel == 1 { green } else { blue }
}

pub spec fn column_total(grid: Grid, x: Int, top: Int, rows: Size, channel: Channel) -> Int {
  decreases rows
  claim 0 <= result <= 65_535 * rows

  if rows == 0 { return 0 }
  column_total(grid, x, top, rows - 1, channel) + channel_at(grid, x, top + rows - 1, channel)
}

pub spec fn block_total(
  grid: Grid,
  left: Int,
  top: Int,
  columns: Size,
  rows: Size,
  channel: Channel,
) -> Int {
  decreases columns
  claim 0 <= result <= 65_535 * rows * columns

  if columns == 0 { return 0 }
  block_total(grid, left, top, columns - 1, rows, channel)
    + column_total(grid, left + columns - 1, top, rows, channel)
}

// The nearest whole number to `total / count`, with halves rounded up.
pub spec fn rounded_mean(total: Int, count: Int) -> Int {
  require count > 0

  (2 * total + count) / (2 * count)
}

// Says whether the shrunk picture has a pixel. It does if the frame has any of its block.
pub spec fn has_block(grid: Grid, factor: Factor, x: Int, y: Int) -> Bool {
  grid.contains(x * factor, y * factor)
}

pub spec fn mean_at(grid: Grid, factor: Factor, x: Int, y: Int, channel: Channel) -> u16 {
  opaque

  if not has_block(grid, factor, x, y) { return 0 }
  (left, top) = (x * factor, y * factor)
  (columns, rows) = (min(factor, grid.width - left), min(factor, grid.height - top))
  u16(rounded_mean(block_total(grid, left, top, columns, rows, channel), rows * columns))
}

// Says that a row of levels has `width` pixels of the shrunk picture's row `y`, from `left` on.
pub spec fn has_blocks(
  levels: [u16],
  grid: Grid,
  factor: Factor,
  left: Int,
  y: Int,
  width: Int,
) -> Bool {
  3 * width <= levels.size and every x in 0..width {
    levels[3 * x] == mean_at(grid, factor, left + x, y, 0)
      and levels[3 * x + 1] == mean_at(grid, factor, left + x, y, 1)
      and levels[3 * x + 2] == mean_at(grid, factor, left + x, y, 2)
  }
}

spec fn is_white_area(grid: Grid, left: Int, top: Int, right: Int, bottom: Int) -> Bool {
  every y in top..bottom {
    every x in left..right { rgb_at(grid, x, y) == (65_535, 65_535, 65_535) }
  }
}

pub spec fn is_white_block(grid: Grid, factor: Factor, x: Int, y: Int) -> Bool {
  is_white_area(
    grid,
    x * factor,
    y * factor,
    min((x + 1) * factor, grid.width),
    min((y + 1) * factor, grid.height),
  )
}

pub proof fn stays_white(grid: Grid, factor: Factor, x: Int, y: Int) {
  require has_block(grid, factor, x, y), is_white_block(grid, factor, x, y)
  claim every channel in 0..3 { mean_at(grid, factor, x, y, channel) == 65_535 } by {
    white_block_total(
      grid,
      x * factor,
      y * factor,
      min(factor, grid.width - x * factor),
      min(factor, grid.height - y * factor),
      channel,
    )
  }
}

proof fn white_block_total(
  grid: Grid,
  left: Int,
  top: Int,
  columns: Size,
  rows: Size,
  channel: Channel,
) {
  require is_white_area(grid, left, top, left + columns, top + rows)
  decreases columns
  claim block_total(grid, left, top, columns, rows, channel) == 65_535 * rows * columns

  if columns > 0 {
    white_block_total(grid, left, top, columns - 1, rows, channel)
    prove every n in 0..rows + 1 {
      column_total(grid, left + columns - 1, top, n, channel) == 65_535 * n
    }
  }
}

spec fn is_gray_area(grid: Grid, left: Int, top: Int, right: Int, bottom: Int) -> Bool {
  every y in top..bottom {
    every x in left..right {
      (red, green, blue) = rgb_at(grid, x, y)
      red == green and green == blue
    }
  }
}

pub spec fn is_gray_block(grid: Grid, factor: Factor, x: Int, y: Int) -> Bool {
  is_gray_area(
    grid,
    x * factor,
    y * factor,
    min((x + 1) * factor, grid.width),
    min((y + 1) * factor, grid.height),
  )
}

pub proof fn stays_gray(grid: Grid, factor: Factor, x: Int, y: Int) {
  require has_block(grid, factor, x, y), is_gray_block(grid, factor, x, y)
  claim every channel in 0..3 {
    mean_at(grid, factor, x, y, channel) == mean_at(grid, factor, x, y, 1)
  } by {
    gray_block_total(
      grid,
      x * factor,
      y * factor,
      min(factor, grid.width - x * factor),
      min(factor, grid.height - y * factor),
      channel,
    )
  }
}

proof fn gray_block_total(
  grid: Grid,
  left: Int,
  top: Int,
  columns: Size,
  rows: Size,
  channel: Channel,
) {
  require is_gray_area(grid, left, top, left + columns, top + rows)
  decreases columns
  claim block_total(grid, left, top, columns, rows, channel)
    == block_total(grid, left, top, columns, rows, 1)

  if columns > 0 {
    gray_block_total(grid, left, top, columns - 1, rows, channel)
  }
}
