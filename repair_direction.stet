// Judges which way a line or an edge runs through a dead pixel, from the known pixels of all three
// colors around it.
//
// It compares levels, and not readings, so two that are both at full brightness or both black agree
// exactly.

import ./model/repair_directions { changes, mean_change, roughness_of, slant_of, squared_gap }

// The levels around a dead pixel, where they're known.
pub data Surroundings {
  is_green: Bool,
  // Its five-by-five square, in reading order.
  square: [u16?; 25],
  // The pixels four to its left, four to its right, four above it and four below it.
  beyond: [u16?; 4],
}

// The pair that would be averaged counts as this many. Otherwise a dot in one of them could be
// outvoted, and spread to the dead pixel.
const own_pair_weight = 4

// About as many pairs as a diagonal has in the square, so that one beyond it counts no more.
const slant_divisor = 16

// Says how much the levels change along the row, the column, the falling diagonal and the rising
// one. For a row or a column, that's 0 only if they don't change at all within the square.
pub fn Surroundings.roughness(self) -> [Int; 4] {
  claim result == roughness_of(@square, @is_green, @beyond)

  slant = @slant() / slant_divisor
  [
    @mean_mismatch(1, 0),
    @mean_mismatch(0, 1),
    @mean_mismatch(1, 1) + max(slant, 0),
    @mean_mismatch(1, -1) + max(-slant, 0),
  ]
}

inline fn Surroundings.at(self, x: Int, y: Int) -> u16? {
  if -2 <= x <= 2 and -2 <= y <= 2 { @square[5 * (y + 2) + x + 2] } else { none }
}

// Compares each pixel of the square with the next of its color in a direction.
inline fn Surroundings.mean_mismatch(self, dx: Int, dy: Int) -> Int {
  require -1 <= dx <= 1, -1 <= dy <= 1
  claim result == mean_change(@square, @is_green, dx, dy)

  var total = 0, count = 0
  for index in 0..25 {
    invariant (total, count) == changes(@square, @is_green, dx, dy, index)

    (x, y) = (index % 5 - 2, index / 5 - 2)
    is_green = (index % 2 == 0) == @is_green
    step = if is_green and dx != 0 and dy != 0 { 1 } else { 2 }

    // In place of the dead pixel, this takes the one before it.
    (first, weight) = if x == 0 and y == 0 {
      (@at(-step * dx, -step * dy), own_pair_weight)
    } else {
      (@at(x, y), 1)
    }

    if first is some(a) and @at(x + step * dx, y + step * dy) is some(b) {
      total += weight * mismatch(a, b)
      count += weight
    }
  }

  if count == 0 { 0 } else { total.ceil_div(count) }
}

// Within the square, a line one pixel wide along one diagonal can look just like a broad one along
// the other. The pixels beyond it tell them apart, since each is in line with two of its corners.
// The result is positive if they favor the rising diagonal, and negative if they favor the falling.
fn Surroundings.slant(self) -> Int {
  claim result == slant_of(@square, @beyond)

  lean(@beyond[0], falling: @at(-2, 2), rising: @at(-2, -2))
    + lean(@beyond[1], falling: @at(2, -2), rising: @at(2, 2))
    + lean(@beyond[2], falling: @at(2, -2), rising: @at(-2, -2))
    + lean(@beyond[3], falling: @at(-2, 2), rising: @at(2, 2))
}

fn lean(beyond: u16?, falling: u16?, rising: u16?) -> Int {
  if beyond is some(level) and falling is some(a) and rising is some(b) {
    mismatch(level, a) - mismatch(level, b)
  } else {
    0
  }
}

// It's squared so that a line that only a few pairs cross outweighs the noise in all of them.
inline fn mismatch(a: u16, b: u16) -> Int {
  claim result == squared_gap(a, b)

  (Int(a) - b) * (Int(a) - b)
}
