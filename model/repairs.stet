// What a dead pixel is given in place of its reading, going by a grid's known samples alone.

import /frame { Pattern }
import ./repair_directions { roughness_around }
import ./grid { Grid, color_of }

// How far it is along a diagonal to the next pixel of the same color.
pub spec fn diagonal_step(grid: Grid, x: Int, y: Int) -> Int {
  if color_of(grid.pattern, x, y) is :green { 1 } else { 2 }
}

// The nearest samples of a pixel's color in eight directions, with opposite ones together.
pub spec fn neighbor_samples(grid: Grid, x: Int, y: Int) -> [u16?; 8] {
  step = diagonal_step(grid, x, y)
  [
    grid.at(x - 2, y),
    grid.at(x + 2, y),
    grid.at(x, y - 2),
    grid.at(x, y + 2),
    grid.at(x - step, y - step),
    grid.at(x + step, y + step),
    grid.at(x - step, y + step),
    grid.at(x + step, y - step),
  ]
}

// Some pixels that touch this one are known, and all of those are at full brightness.
pub spec fn is_among_full(grid: Grid, x: Int, y: Int) -> Bool {
  opaque

  (any j in y - 1..y + 2 {
    any i in x - 1..x + 2 { grid.at(i, j) is not none }
  })
    and every j in y - 1..y + 2 {
      every i in x - 1..x + 2 { grid.at(i, j) is none or grid.is_full(i, j) }
    }
}

// One of the two ways that a dead pixel is taken as saturated. sights.stet has the other.
pub spec fn is_saturated_by_touch(grid: Grid, x: Int, y: Int) -> Bool {
  ramp = grid.balance.ramp_for(color_of(grid.pattern, x, y))
  is_among_full(grid, x, y)
    and neighbor_samples(grid, x, y)
      .any(neighbor => neighbor is some(sample) and ramp.level(sample) == 65_535.0)
}

spec fn has_pair(around: [u16?; 8], pair: Int) -> Bool {
  0 <= pair < 4 and around[2 * pair] is not none and around[2 * pair + 1] is not none
}

spec fn is_better(around: [u16?; 8], roughness: [Int; 4], pair: Int, other: Int) -> Bool {
  has_pair(around, pair) and (not has_pair(around, other) or roughness[pair] < roughness[other])
}

// The rounded mean of the first known pair whose direction is the least rough, or of all the known
// neighbors if no two of them are opposite.
pub spec fn mean_of(around: [u16?; 8], roughness: [Int; 4]) -> u16? {
  opaque

  claim (result is none) == around.all(neighbor => neighbor is none)

  var best = 0
  if is_better(around, roughness, 1, best) { best = 1 }
  if is_better(around, roughness, 2, best) { best = 2 }
  if is_better(around, roughness, 3, best) { best = 3 }

  if around[2 * best] is some(a) and around[2 * best + 1] is some(b) {
    return u16((Int(a) + b + 1) / 2)
  }

  count = around.count(neighbor => neighbor is not none)
  if count == 0 {
    none
  } else {
    u16((around.sum(neighbor => Int(neighbor else 0)) + count / 2) / count)
  }
}

// What a dead pixel is given, if it has a known neighbor of its color.
pub spec fn repair(grid: Grid, x: Int, y: Int) -> u16? {
  opaque

  claim (result is none) == neighbor_samples(grid, x, y).all(neighbor => neighbor is none)

  if is_saturated_by_touch(grid, x, y) {
    grid.balance.ramp_for(color_of(grid.pattern, x, y)).white
  } else {
    mean_of(neighbor_samples(grid, x, y), roughness_around(grid, x, y))
  }
}

// Says whether two places are among each other's eight nearest of their color.
pub spec fn are_neighbors(pattern: Pattern, x: Int, y: Int, i: Int, j: Int) -> Bool {
  (across, down) = ((i - x).abs(), (j - y).abs())
  step = if color_of(pattern, x, y) is :green { 1 } else { 2 }
  (across == 2 and down == 0) or (across == 0 and down == 2) or (across == step and down == step)
}

pub proof fn needs_a_neighbor(grid: Grid, x: Int, y: Int) {
  claim (repair(grid, x, y) is not none) == any j in 0..grid.height {
    any i in 0..grid.width {
      are_neighbors(grid.pattern, i, j, x, y) and grid.at(i, j) is not none
    }
  }
}
