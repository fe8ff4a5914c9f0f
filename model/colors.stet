// A pixel's color by its place in the frame, with no tiles or cells.

import /frame { Side }
import ./grid { Grid, color_of }

// Bounces a row or a column off the frame's edges until it's inside.
pub spec fn mirror(at: Int, side: Side) -> Int {
  opaque

  decreases if at < 0 { 1 - 2 * at } else { 2 * at }
  claim 0 <= result < side

  if at < 0 { mirror(-at, side) } else if at >= side { mirror(2 * side - 2 - at, side) } else { at }
}

// The sample at any place, in the frame or beyond it. A grid that's whole has them all.
pub spec fn sample_at(grid: Grid, x: Int, y: Int) -> u16 {
  grid.at(mirror(x, grid.width), mirror(y, grid.height)) else 0
}

pub spec fn tone_at(grid: Grid, x: Int, y: Int) -> F32 {
  opaque

  grid.balance.ramp_for(color_of(grid.pattern, x, y)).level(sample_at(grid, x, y)).sqrt()
}
