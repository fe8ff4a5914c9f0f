// A frame's known samples, by column and row. Like all of model/, this is only for claims, and is
// never built.

import /balance { Balance }
import /frame { Color, Pattern, Side }

// A dead pixel's reading isn't in a grid, so nothing that's made from one can depend on it.
pub spec data Grid {
  width: Side,
  height: Side,
  pattern: Pattern,
  balance: Balance,
  rows: List<List<u16?>>,
} where rows.size == height and every row in rows { row.size == width }

pub spec fn Grid.of(
  width: Side,
  height: Side,
  pattern: Pattern,
  balance: Balance,
  sample_at: fn(Int, Int) -> u16?,
) -> Grid {
  rows = range_list(0, height).map(y => range_list(0, width).map(x => sample_at(x, y)))
  Grid { width, height, pattern, balance, rows }
}

pub spec fn Grid.contains(self, x: Int, y: Int) -> Bool { 0 <= x < @width and 0 <= y < @height }

// Returns a pixel's sample, unless it's outside the frame, or dead and not mended yet.
pub spec fn Grid.at(self, x: Int, y: Int) -> u16? {
  opaque

  claim if result is not none { @contains(x, y) }

  if @contains(x, y) { @rows[y][x] } else { none }
}

pub spec fn Grid.is_whole(self) -> Bool {
  every y in 0..@height {
    every x in 0..@width { @at(x, y) is not none }
  }
}

// Says that two grids differ in nothing but their samples.
pub spec fn Grid.is_like(self, other: Grid) -> Bool {
  @width == other.width
    and @height == other.height
    and @pattern == other.pattern
    and identical(@balance, other.balance)
}

pub proof fn same_samples(a: Grid, b: Grid) {
  require a.is_like(b)
  require every y in 0..a.height {
    every x in 0..a.width { a.at(x, y) == b.at(x, y) }
  }

  claim identical(a, b)
}

// The pattern goes on beyond the frame's edges.
pub spec fn color_of(pattern: Pattern, x: Int, y: Int) -> Color {
  is_red_column = (x.floor_mod(2) == 0) == (pattern is :rggb | :gbrg)
  is_red_row = (y.floor_mod(2) == 0) == (pattern is :rggb | :grbg)
  if is_red_column != is_red_row { :green } else if is_red_row { :red } else { :blue }
}

// Says whether a pixel is known, and at full brightness in its own color.
pub spec fn Grid.is_full(self, x: Int, y: Int) -> Bool {
  @at(x, y) is some(sample)
    and @balance.ramp_for(color_of(@pattern, x, y)).level(sample) == 65_535.0
}

// A pixel's level in its own color, if it's known.
pub spec fn Grid.level_at(self, x: Int, y: Int) -> u16? {
  opaque

  claim (result is none) == (@at(x, y) is none)

  @balance.ramp_for(color_of(@pattern, x, y)).whole_level(try @at(x, y))
}
