// Which dead pixels are inside highlights, going by what each can see past the other dead ones.
// saturation.stet explains the method.

import /mending { Brightness }
import ./grid { Grid, color_of }
import ./sweeps { fully_swept, is_mended_by_touch }

// A step that isn't 0 makes this smaller.
pub spec fn distance_to_edge(grid: Grid, x: Int, y: Int, dx: Int, dy: Int) -> Int {
  if dx > 0 { grid.width - x } else if dx < 0 { x } else if dy > 0 { grid.height - y } else { y }
}

// Says whether the first known pixel that these steps reach, if any, has this brightness.
pub spec fn sees(grid: Grid, x: Int, y: Int, dx: Int, dy: Int, wanted: Brightness) -> Bool {
  decreases distance_to_edge(grid, x, y, dx, dy)

  (i, j) = (x + dx, y + dy)
  if (dx == 0 and dy == 0) or not grid.contains(i, j) { return false }
  if grid.at(i, j) is none { return sees(grid, i, j, dx, dy, wanted) }
  grid.is_full(i, j) == (wanted is :full)
}

pub spec fn sees_either_way(
  grid: Grid,
  x: Int,
  y: Int,
  dx: Int,
  dy: Int,
  wanted: Brightness,
) -> Bool {
  sees(grid, x, y, dx, dy, wanted) or sees(grid, x, y, -dx, -dy, wanted)
}

// In each of eight directions, a pixel sees one at full brightness, or else the frame's edge.
pub spec fn sees_nothing_dim(grid: Grid, x: Int, y: Int) -> Bool {
  opaque

  not (sees_either_way(grid, x, y, 1, 0, :dim)
    or sees_either_way(grid, x, y, 0, 1, :dim)
    or sees_either_way(grid, x, y, 1, 1, :dim)
    or sees_either_way(grid, x, y, 1, -1, :dim))
}

// A pixel sees its own color at full brightness along its row or its column, or a diagonal if it's
// green.
pub spec fn sees_own_color(grid: Grid, x: Int, y: Int) -> Bool {
  opaque

  sees_either_way(grid, x, y, 2, 0, :full)
    or sees_either_way(grid, x, y, 0, 2, :full)
    or (color_of(grid.pattern, x, y) is :green
      and (sees_either_way(grid, x, y, 1, 1, :full) or sees_either_way(grid, x, y, 1, -1, :full)))
}

// A pixel sees its own color at full brightness along both its row and its column.
pub spec fn sees_own_color_in_row_and_column(grid: Grid, x: Int, y: Int) -> Bool {
  opaque

  sees_either_way(grid, x, y, 2, 0, :full) and sees_either_way(grid, x, y, 0, 2, :full)
}

pub spec fn white_at(grid: Grid, x: Int, y: Int) -> u16 {
  grid.balance.ramp_for(color_of(grid.pattern, x, y)).white
}

pub spec fn after_once(live: Grid, x: Int, y: Int) -> u16? {
  is_taken = live.at(x, y) is none and sees_nothing_dim(live, x, y) and sees_own_color(live, x, y)
  if is_taken { white_at(live, x, y) } else { live.at(x, y) }
}

pub spec fn filled_once(live: Grid) -> Grid {
  opaque

  claim result.is_like(live)
  claim every y in 0..live.height {
    every x in 0..live.width { result.at(x, y) == after_once(live, x, y) }
  }

  Grid.of(live.width, live.height, live.pattern, live.balance, (x, y) => after_once(live, x, y))
}

pub spec fn after_twice(live: Grid, x: Int, y: Int) -> u16? {
  once = filled_once(live)
  is_taken = once.at(x, y) is none
    and sees_nothing_dim(live, x, y)
    and sees_own_color_in_row_and_column(once, x, y)
  if is_taken { white_at(live, x, y) } else { once.at(x, y) }
}

// The live samples, and the white level for each dead pixel that's inside a highlight.
pub spec fn filled(live: Grid) -> Grid {
  opaque

  claim result.is_like(live)
  claim every y in 0..live.height {
    every x in 0..live.width { result.at(x, y) == after_twice(live, x, y) }
  }

  Grid.of(live.width, live.height, live.pattern, live.balance, (x, y) => after_twice(live, x, y))
}

// Says whether a dead pixel is taken as saturated in either way, by sight or by touch.
pub spec fn is_taken_as_saturated(live: Grid, x: Int, y: Int) -> Bool {
  filled(live).at(x, y) is not none or is_mended_by_touch(filled(live), x, y)
}

// The samples that every picture is made from.
pub spec fn fully_mended(live: Grid) -> Grid { fully_swept(filled(live)) }
