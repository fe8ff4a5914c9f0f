// Why a lone dead pixel among stripes along rows or columns gets the level of its own stripe.

import /balance { levels_rise }
import ./repair_directions { change_from, changes, mean_change, roughness_around, square_at }
import ./grid { Grid, color_of }
import ./repairs { is_among_full, is_saturated_by_touch, mean_of, neighbor_samples, repair }
import ./sights {
  filled, filled_once, sees_own_color, sees_own_color_in_row_and_column, sees_nothing_dim,
}
import ./sweeps { fully_swept, sweep }

// All of a five-by-five square is known but its middle, so it's inside the frame too.
pub spec fn is_lone(square: [u16?]) -> Bool {
  square.size == 25 and every i in 0..25 { (square[i] is none) == (i == 12) }
}

// Each color has one level all the way along each row. A row's colors take turns.
pub spec fn has_even_rows(square: [u16?]) -> Bool {
  every i in 0..square.size {
    every j in 0..square.size {
      if i / 5 == j / 5 and i % 2 == j % 2 and square[i] is some(a) and square[j] is some(b) {
        a == b
      }
    }
  }
}

// The same, down each column.
pub spec fn has_even_columns(square: [u16?]) -> Bool {
  every i in 0..square.size {
    every j in 0..square.size {
      if i % 5 == j % 5 and i % 2 == j % 2 and square[i] is some(a) and square[j] is some(b) {
        a == b
      }
    }
  }
}

// Filling highlights changes nothing in the square of a lone dead pixel that isn't saturated by
// touch, so sight doesn't take it either.
pub proof fn leaves_lone_pixel(live: Grid, x: Int, y: Int) {
  require is_lone(square_at(live, x, y)), not is_saturated_by_touch(live, x, y)
  claim square_at(filled(live), x, y) == square_at(live, x, y)
  claim not is_saturated_by_touch(filled(live), x, y)
  claim filled(live).level_at(x + 2, y) == live.level_at(x + 2, y)
  claim filled(live).level_at(x, y + 2) == live.level_at(x, y + 2)

  prove every j in y - 2..y + 3 {
    every i in x - 2..x + 3 { (live.at(i, j) is none) == (i == x and j == y) }
  }

  prove live.at(x - 1, y - 1) is not none, live.at(x + 1, y + 1) is not none
  prove if sees_nothing_dim(live, x, y) { is_among_full(live, x, y) }
  prove not (sees_nothing_dim(live, x, y) and sees_own_color(live, x, y))
  prove not (sees_nothing_dim(live, x, y)
    and sees_own_color_in_row_and_column(filled_once(live), x, y))
  prove every j in y - 2..y + 3 {
    every i in x - 2..x + 3 { filled(live).at(i, j) == live.at(i, j) }
  }

  prove is_among_full(filled(live), x, y) == is_among_full(live, x, y)
}

pub proof fn follows_stripes(grid: Grid, x: Int, y: Int) {
  spec square = square_at(grid, x, y)

  require is_lone(square_at(grid, x, y)), not is_saturated_by_touch(grid, x, y)

  claim if has_even_rows(square) { fully_swept(grid).level_at(x, y) == grid.level_at(x + 2, y) }
  claim if has_even_columns(square) { fully_swept(grid).level_at(x, y) == grid.level_at(x, y + 2) }

  is_green = color_of(grid.pattern, x, y) is :green
  roughness = roughness_around(grid, x, y)
  prove square[12] == grid.level_at(x, y)
  prove square[10] == grid.level_at(x - 2, y), square[14] == grid.level_at(x + 2, y)
  prove square[2] == grid.level_at(x, y - 2), square[22] == grid.level_at(x, y + 2)
  prove roughness[0] == mean_change(square, is_green, 1, 0),
    roughness[1] == mean_change(square, is_green, 0, 1)
  prove roughness[2] >= 0, roughness[3] >= 0
  stripes_are_smooth(square, is_green)
  if roughness[0] == 0 {
    smooth_rows_agree(square, is_green)
    prove mean_of(neighbor_samples(grid, x, y), roughness)
      == halfway(grid.at(x - 2, y), grid.at(x + 2, y))
    takes_level(grid, x, y, 2, 0)
  } else if has_even_columns(square) {
    prove mean_of(neighbor_samples(grid, x, y), roughness)
      == halfway(grid.at(x, y - 2), grid.at(x, y + 2))
    takes_level(grid, x, y, 0, 2)
  }
}

spec fn halfway(a: u16?, b: u16?) -> u16? { u16((Int(try a) + (try b) + 1) / 2) }

proof fn takes_level(grid: Grid, x: Int, y: Int, dx: Int, dy: Int) {
  require (dx, dy) is (2, 0) | (0, 2)
  require grid.contains(x, y), grid.at(x, y) is none, grid.at(x + dx, y + dy) is not none
  require grid.level_at(x - dx, y - dy) == grid.level_at(x + dx, y + dy)
  require repair(grid, x, y) == halfway(grid.at(x - dx, y - dy), grid.at(x + dx, y + dy))
  claim fully_swept(grid).level_at(x, y) == grid.level_at(x + dx, y + dy)

  color = color_of(grid.pattern, x, y)
  prove color_of(grid.pattern, x - dx, y - dy) == color,
    color_of(grid.pattern, x + dx, y + dy) == color
  prove sweep(grid).at(x, y) == repair(grid, x, y)
  if grid.at(x - dx, y - dy) is some(a)
      and grid.at(x + dx, y + dy) is some(b)
      and repair(grid, x, y) is some(mean) {
    levels_rise(grid.balance.ramp_for(color), min(a, b), mean)
    levels_rise(grid.balance.ramp_for(color), mean, max(a, b))
  }
}

proof fn stripes_are_smooth(square: [u16?], is_green: Bool) {
  require square.size == 25
  claim if has_even_rows(square) { mean_change(square, is_green, 1, 0) == 0 }
  claim if has_even_columns(square) { mean_change(square, is_green, 0, 1) == 0 }

  sums_to_zero(square, is_green, 1, 0, 25)
  sums_to_zero(square, is_green, 0, 1, 25)
}

// The row wins a tie, even if the stripes are upright. But then both pairs have the same level.
proof fn smooth_rows_agree(square: [u16?], is_green: Bool) {
  require is_lone(square), mean_change(square, is_green, 1, 0) == 0
  claim square[10] == square[14]
  claim if has_even_columns(square) { square[14] == square[22] }
}

proof fn sums_to_zero(square: [u16?], is_green: Bool, dx: Int, dy: Int, cells: Int) {
  claim (changes(square, is_green, dx, dy, cells).0 == 0)
    == every index in 0..cells { (change_from(square, is_green, dx, dy, index) else 0) == 0 }

  if cells > 0 { sums_to_zero(square, is_green, dx, dy, cells - 1) }
}
