// Why every dead pixel inside a rectangular highlight is filled in.

import /frame { Color }
import /picture { Crop }
import ./grid { Grid, color_of }
import ./sights {
  distance_to_edge, filled, filled_once, sees_own_color, sees_own_color_in_row_and_column,
  sees_nothing_dim, sees, sees_either_way,
}

pub spec fn is_in(area: Crop, x: Int, y: Int) -> Bool {
  area.x <= x < area.x + area.width and area.y <= y < area.y + area.height
}

pub spec fn is_off_rim(area: Crop, x: Int, y: Int) -> Bool {
  is_in(area, x - 1, y - 1) and is_in(area, x + 1, y + 1)
}

// Each pixel of an area is at full brightness, or else is unknown and off its rim.
spec fn is_blown(grid: Grid, area: Crop) -> Bool {
  every y in area.y..area.y + area.height {
    every x in area.x..area.x + area.width {
      grid.contains(x, y)
        and (grid.is_full(x, y) or (grid.at(x, y) is none and is_off_rim(area, x, y)))
    }
  }
}

spec fn has_known(grid: Grid, area: Crop, color: Color) -> Bool {
  any y in area.y..area.y + area.height {
    any x in area.x..area.x + area.width {
      color_of(grid.pattern, x, y) == color and grid.at(x, y) is not none
    }
  }
}

pub spec fn is_highlight(live: Grid, area: Crop) -> Bool {
  is_blown(live, area)
    and has_known(live, area, :red)
    and has_known(live, area, :green)
    and has_known(live, area, :blue)
}

pub proof fn fills_highlight(live: Grid, area: Crop) {
  require is_highlight(live, area)
  claim every y in area.y..area.y + area.height {
    every x in area.x..area.x + area.width { filled(live).is_full(x, y) }
  } by {
    fills_pixel(live, area, x, y)
  }
}

proof fn fills_pixel(live: Grid, area: Crop, x: Int, y: Int) {
  require is_highlight(live, area), is_in(area, x, y)
  claim filled(live).is_full(x, y)

  if live.at(x, y) is not none { return }
  sees_rim(live, area, x, y)
  color = color_of(live.pattern, x, y)
  if color is :green { return }

  prove every j in area.y..area.y + area.height {
    every i in area.x..area.x + area.width {
      if color_of(live.pattern, i, j) == color and live.at(i, j) is not none {
        filled(live).is_full(x, y)
      }
    }
  } by {
    reaches(live, area, i, j, x, y)
  }
}

// The live pixel at `i` and `j` gets its own row and column filled, and they cross those of any
// other.
proof fn reaches(live: Grid, area: Crop, i: Int, j: Int, x: Int, y: Int) {
  require is_blown(live, area), is_in(area, i, j), is_in(area, x, y), live.at(i, j) is not none
  require (x - i) % 2 == 0, (y - j) % 2 == 0
  claim filled(live).is_full(x, y)

  once = filled_once(live)
  fills_line(live, area, i, j, i, y)
  fills_line(live, area, i, j, x, j)
  if once.at(x, y) is none {
    sees_rim(live, area, x, y)
    sees_known(once, area, x, y, i, y)
    sees_known(once, area, x, y, x, j)
    prove sees_own_color_in_row_and_column(once, x, y)
  }
}

proof fn fills_line(live: Grid, area: Crop, i: Int, j: Int, x: Int, y: Int) {
  require is_blown(live, area), is_in(area, i, j), is_in(area, x, y), live.at(i, j) is not none
  require (x - i) % 2 == 0, (y - j) % 2 == 0, x == i or y == j
  claim filled_once(live).at(x, y) is not none

  if live.at(x, y) is none {
    sees_rim(live, area, x, y)
    sees_known(live, area, x, y, i, j)
  }
}

// Toward a known pixel in its row or its column, a pixel sees that one or a nearer one.
proof fn sees_known(grid: Grid, area: Crop, x: Int, y: Int, i: Int, j: Int) {
  require is_blown(grid, area), is_in(area, i, j), is_in(area, x, y), grid.at(i, j) is not none
  require (x - i) % 2 == 0, (y - j) % 2 == 0, (x == i) != (y == j)
  decreases (x - i).abs() + (y - j).abs()
  claim sees(grid, x, y, toward(x, i), toward(y, j), :full)

  (next_x, next_y) = (x + toward(x, i), y + toward(y, j))
  if grid.at(next_x, next_y) is none { sees_known(grid, area, next_x, next_y, i, j) }
}

spec fn toward(from: Int, to: Int) -> Int {
  if to > from { 2 } else if to < from { -2 } else { 0 }
}

proof fn sees_rim(grid: Grid, area: Crop, x: Int, y: Int) {
  require is_blown(grid, area), is_in(area, x, y), grid.at(x, y) is none
  claim sees_nothing_dim(grid, x, y) and sees(grid, x, y, 1, 1, :full)

  prove every dy in -1..2 {
    every dx in -1..2 {
      if dx != 0 or dy != 0 {
        sees(grid, x, y, dx, dy, :full) and not sees(grid, x, y, dx, dy, :dim)
      }
    }
  } by {
    stops_at_rim(grid, area, x, y, dx, dy)
  }
}

proof fn stops_at_rim(grid: Grid, area: Crop, x: Int, y: Int, dx: Int, dy: Int) {
  require is_blown(grid, area), is_in(area, x, y), grid.at(x, y) is none
  require -1 <= dx <= 1, -1 <= dy <= 1, dx != 0 or dy != 0
  decreases distance_to_edge(grid, x, y, dx, dy)
  claim sees(grid, x, y, dx, dy, :full) and not sees(grid, x, y, dx, dy, :dim)

  if grid.at(x + dx, y + dy) is none { stops_at_rim(grid, area, x + dx, y + dy, dx, dy) }
}
