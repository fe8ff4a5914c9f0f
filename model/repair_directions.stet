// How rough each direction through a dead pixel is. repair_direction.stet explains the method.

import ./grid { Grid, color_of }

// The levels of a pixel's five-by-five square, in reading order.
pub spec fn square_at(grid: Grid, x: Int, y: Int) -> List<u16?> {
  range_list(0, 25).map(i => grid.level_at(x + i % 5 - 2, y + i / 5 - 2))
}

spec fn far_level(grid: Grid, x: Int, y: Int, dx: Int, dy: Int) -> u16? {
  if not grid.contains(x + 2 * dx, y + 2 * dy) { return none }
  grid.level_at(x + 2 * dx, y + 2 * dy) else grid.level_at(x + dx, y + dy)
}

pub spec fn beyond_at(grid: Grid, x: Int, y: Int) -> [u16?; 4] {
  [
    far_level(grid, x, y, -2, 0),
    far_level(grid, x, y, 2, 0),
    far_level(grid, x, y, 0, -2),
    far_level(grid, x, y, 0, 2),
  ]
}

pub spec fn squared_gap(a: u16, b: u16) -> Int {
  opaque

  claim 0 <= result < 1 << 32
  claim (result == 0) == (a == b)

  (Int(a) - b) * (Int(a) - b)
}

spec fn cell(square: [u16?], column: Int, row: Int) -> u16? {
  if square.size == 25 and 0 <= column < 5 and 0 <= row < 5 {
    square[5 * row + column]
  } else {
    none
  }
}

// How far a cell of the square is from the next of its color in a direction, if both are known. For
// the middle one, it's how far apart the two on either side are.
pub spec fn change_from(square: [u16?], is_green: Bool, dx: Int, dy: Int, index: Int) -> Int? {
  (column, row) = (index % 5, index / 5)
  is_touching = dx != 0 and dy != 0 and (index % 2 == 0) == is_green
  (right, down) = if is_touching { (dx, dy) } else { (2 * dx, 2 * dy) }
  first = if index == 12 { cell(square, 2 - right, 2 - down) } else { cell(square, column, row) }
  squared_gap(try first, try cell(square, column + right, row + down))
}

// The weighted sum of the changes from the square's first `cells` cells, and the sum of the
// weights.
pub spec fn changes(square: [u16?], is_green: Bool, dx: Int, dy: Int, cells: Int) -> (Int, Int) {
  claim 0 <= result.0 <= result.1 * (1 << 32)

  if cells <= 0 { return (0, 0) }
  (total, count) = changes(square, is_green, dx, dy, cells - 1)
  change = change_from(square, is_green, dx, dy, cells - 1) else return (total, count)
  if cells - 1 == 12 { (total + 4 * change, count + 4) } else { (total + change, count + 1) }
}

pub spec fn mean_change(square: [u16?], is_green: Bool, dx: Int, dy: Int) -> Int {
  opaque

  claim 0 <= result <= 1 << 32

  (total, count) = changes(square, is_green, dx, dy, 25)
  if count == 0 { 0 } else { total.ceil_div(count) }
}

spec fn lean_of(far: u16?, falling: u16?, rising: u16?) -> Int {
  match (far, falling, rising) {
    (some(level), some(a), some(b)) => squared_gap(level, a) - squared_gap(level, b)
    else => 0
  }
}

pub spec fn slant_of(square: [u16?], beyond: [u16?; 4]) -> Int {
  opaque

  claim result.abs() <= 1 << 34

  (top_left, top_right) = (cell(square, 0, 0), cell(square, 4, 0))
  (bottom_left, bottom_right) = (cell(square, 0, 4), cell(square, 4, 4))
  lean_of(beyond[0], bottom_left, top_left)
    + lean_of(beyond[1], top_right, bottom_right)
    + lean_of(beyond[2], top_right, top_left)
    + lean_of(beyond[3], bottom_left, bottom_right)
}

// In the order of a pixel's pairs of neighbors: its row, its column, and its two diagonals.
pub spec fn roughness_of(square: [u16?], is_green: Bool, beyond: [u16?; 4]) -> [Int; 4] {
  opaque

  slant = slant_of(square, beyond)
  [
    mean_change(square, is_green, 1, 0),
    mean_change(square, is_green, 0, 1),
    mean_change(square, is_green, 1, 1) + max(slant, 0) / 16,
    mean_change(square, is_green, 1, -1) + max(-slant, 0) / 16,
  ]
}

pub spec fn roughness_around(grid: Grid, x: Int, y: Int) -> [Int; 4] {
  roughness_of(square_at(grid, x, y), color_of(grid.pattern, x, y) is :green, beyond_at(grid, x, y))
}
