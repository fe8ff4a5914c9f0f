// Why one live pixel of each color is just what mending needs.

import /frame { Color }
import ./grid { Grid, color_of }
import ./repairs { are_neighbors, needs_a_neighbor }
import ./sights { distance_to_edge, filled, filled_once, sees }
import ./sweeps { fully_swept, holes, sweep, sweep_fills_holes }

pub spec fn has_color(grid: Grid, color: Color) -> Bool {
  any y in 0..grid.height {
    any x in 0..grid.width {
      color_of(grid.pattern, x, y) == color and grid.at(x, y) is not none
    }
  }
}

pub spec fn has_every_color(grid: Grid) -> Bool {
  has_color(grid, :red) and has_color(grid, :green) and has_color(grid, :blue)
}

pub proof fn is_mendable(grid: Grid) {
  claim fully_swept(grid).is_whole() == has_every_color(grid)

  swept = fully_swept(grid)
  if has_every_color(grid) {
    prove every y in 0..grid.height {
      every x in 0..grid.width { swept.at(x, y) is not none }
    } by {
      prove has_color(swept, color_of(grid.pattern, x, y))
      fills_color(swept, x, y)
    }
  } else if swept.is_whole() {
    whole_has_every_color(swept)
    adds_no_color(grid, :red)
    adds_no_color(grid, :green)
    adds_no_color(grid, :blue)
  }
}

// A pixel is only filled in if it sees one of its own color.
pub proof fn fills_no_new_color(live: Grid) {
  claim has_every_color(filled(live)) == has_every_color(live)

  // The argument is the same for each color.
  keeps_color(live, :red)
  keeps_color(live, :green)
  keeps_color(live, :blue)
}

proof fn keeps_color(live: Grid, color: Color) {
  claim has_color(filled(live), color) == has_color(live, color)

  once = filled_once(live)
  if not has_color(live, color) {
    prove every y in 0..live.height {
      every x in 0..live.width {
        color_of(live.pattern, x, y) != color or once.at(x, y) is none
      }
    }

    prove every y in 0..live.height {
      every x in 0..live.width {
        color_of(live.pattern, x, y) != color or filled(live).at(x, y) is none
      }
    } by {
      sees_no_color(once, x, y, 2, 0)
    }
  }
}

proof fn sees_no_color(grid: Grid, x: Int, y: Int, dx: Int, dy: Int) {
  require -2 <= dx <= 2, -2 <= dy <= 2
  decreases distance_to_edge(grid, x, y, dx, dy)

  spec color = color_of(grid.pattern, x, y)
  spec is_own_line = (dx % 2 == 0 and dy % 2 == 0) or (color is :green and (dx + dy) % 2 == 0)
  claim if is_own_line and not has_color(grid, color) { not sees(grid, x, y, dx, dy, :full) }

  if (dx != 0 or dy != 0) and grid.contains(x + dx, y + dy) {
    sees_no_color(grid, x + dx, y + dy, dx, dy)
  }
}

proof fn whole_has_every_color(grid: Grid) {
  require grid.is_whole()
  claim has_every_color(grid)

  // The first two-by-two has every color.
  prove grid.at(0, 0) is not none, grid.at(1, 0) is not none
  prove grid.at(0, 1) is not none, grid.at(1, 1) is not none
}

proof fn adds_no_color(grid: Grid, color: Color) {
  decreases holes(grid.rows)
  claim if has_color(fully_swept(grid), color) { has_color(grid, color) }

  if not identical(sweep(grid), grid) and not has_color(grid, color) {
    prove every y in 0..grid.height {
      every x in 0..grid.width {
        color_of(grid.pattern, x, y) != color or sweep(grid).at(x, y) is none
      }
    } by {
      needs_a_neighbor(grid, x, y)
    }

    sweep_fills_holes(grid)
    adds_no_color(sweep(grid), color)
  }
}

// Once a sweep changes nothing, a color that's known anywhere is known everywhere.
proof fn fills_color(grid: Grid, x: Int, y: Int) {
  require identical(sweep(grid), grid), grid.contains(x, y)
  require has_color(grid, color_of(grid.pattern, x, y))
  claim grid.at(x, y) is not none

  prove every j in 0..grid.height {
    every i in 0..grid.width {
      if color_of(grid.pattern, i, j) == color_of(grid.pattern, x, y)
          and grid.at(i, j) is not none {
        grid.at(x, y) is not none
      }
    }
  } by {
    spreads(grid, i, j, x, y)
  }
}

// Walks from the known pixel at `i` and `j` toward one of its color, a neighbor at a time.
proof fn spreads(grid: Grid, i: Int, j: Int, x: Int, y: Int) {
  require identical(sweep(grid), grid), grid.contains(x, y), grid.at(i, j) is not none
  require color_of(grid.pattern, i, j) == color_of(grid.pattern, x, y)
  decreases (x - i).abs() + (y - j).abs()
  claim grid.at(x, y) is not none

  if i == x and j == y { return }
  (next_i, next_j) = if (x - i).abs() >= 2 {
    (if x > i { i + 2 } else { i - 2 }, j)
  } else if (y - j).abs() >= 2 {
    (i, if y > j { j + 2 } else { j - 2 })
  } else {
    (x, y)
  }

  // A sweep would mend a known pixel's neighbor, and it changes nothing, so that's known already.
  prove are_neighbors(grid.pattern, i, j, next_i, next_j)
  spreads(grid, next_i, next_j, x, y)
}
