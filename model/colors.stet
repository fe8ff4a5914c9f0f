// A pixel's color by its place in the frame, with no tiles or cells.

import /frame { Side }
import /tone { full_tone, to_level }
import ./grid { Grid, color_of }

// Bounces a row or a column off the frame's edges until it's inside.
pub spec fn mirror(at: Int, side: Side) -> Int {
  opaque

  decreases if at < 0 { 1 - 2 * at } else { 2 * at }
  claim 0 <= result < side

  if at < 0 { mirror(-at, side) } else if at >= side { mirror(2 * side - 2 - at, side) } else { at }
}

// The sample at any place, in the frame or beyond it. A grid that's whole has them all.
pub spec fn sample_at(grid: Grid, x: Int, y: Int) -> u16 {
  grid.at(mirror(x, grid.width), mirror(y, grid.height)) else 0
}

pub spec fn tone_at(grid: Grid, x: Int, y: Int) -> F32 {
  opaque

  claim result >= 0.0

  grid.balance.ramp_for(color_of(grid.pattern, x, y)).level(sample_at(grid, x, y)).sqrt()
}

// The rest follows interpolation.stet, edge_direction.stet, ripple.stet, painting.stet and
// highlights.stet, which explain the method. Floats have to match bit for bit, so the arithmetic is
// in the same order.

spec fn is_green(grid: Grid, x: Int, y: Int) -> Bool { color_of(grid.pattern, x, y) is :green }

spec fn mean(a: F32, b: F32) -> F32 { (a + b) * 0.5 }

spec fn mix(a: F32, b: F32, part: F32) -> F32 { a + (b - a) * part }

spec fn share(a: F32, b: F32) -> F32 { a / (a + b) }

spec fn squared(rough: F32) -> F32 { rough * rough + 1.0 / 65_536.0 }

// The gap by a row, if `dx` is 1 and `dy` is 0, or else by a column.
pub spec fn line_gap_at(grid: Grid, x: Int, y: Int, dx: Int, dy: Int) -> F32 {
  opaque

  beside = mean(tone_at(grid, x - dx, y - dy), tone_at(grid, x + dx, y + dy))
  far = mean(tone_at(grid, x - 2 * dx, y - 2 * dy), tone_at(grid, x + 2 * dx, y + 2 * dy))
  own = mean(far, tone_at(grid, x, y))
  if is_green(grid, x, y) { own - beside } else { beside - own }
}

spec fn change_at(grid: Grid, x: Int, y: Int, dx: Int, dy: Int) -> F32 {
  middle = line_gap_at(grid, x, y, dx, dy)
  (line_gap_at(grid, x - 2 * dx, y - 2 * dy, dx, dy) - middle).abs()
    + (line_gap_at(grid, x - dx, y - dy, dx, dy) - line_gap_at(grid, x + dx, y + dy, dx, dy)).abs()
    + (line_gap_at(grid, x + 2 * dx, y + 2 * dy, dx, dy) - middle).abs()
}

pub spec fn roughness_at(grid: Grid, x: Int, y: Int, dx: Int, dy: Int) -> F32 {
  opaque

  change_at(grid, x - dy, y - dx, dx, dy)
    + change_at(grid, x, y, dx, dy)
    + change_at(grid, x + dy, y + dx, dx, dy)
}

pub spec fn smooth_gap_at(grid: Grid, x: Int, y: Int, dx: Int, dy: Int) -> F32 {
  opaque

  beside =
    mean(line_gap_at(grid, x - dx, y - dy, dx, dy), line_gap_at(grid, x + dx, y + dy, dx, dy))
  mean(beside, line_gap_at(grid, x, y, dx, dy))
}

spec fn row_tint_at(grid: Grid, x: Int, y: Int, dx: Int, dy: Int) -> F32 {
  line_gap_at(grid, x - 1, y, dx, dy).abs()
    + line_gap_at(grid, x, y, dx, dy).abs()
    + line_gap_at(grid, x + 1, y, dx, dy).abs()
}

pub spec fn tint_near_at(grid: Grid, x: Int, y: Int, dx: Int, dy: Int) -> F32 {
  opaque

  row_tint_at(grid, x, y - 1, dx, dy)
    + row_tint_at(grid, x, y, dx, dy)
    + row_tint_at(grid, x, y + 1, dx, dy)
}

spec fn larger(a: F32, b: F32) -> F32 {
  if a > b { a } else { b }
}

spec fn bend_at(grid: Grid, x: Int, y: Int, dx: Int, dy: Int) -> F32 {
  (before, after) = (tone_at(grid, x - 2 * dx, y - 2 * dy), tone_at(grid, x + 2 * dx, y + 2 * dy))
  ((after - tone_at(grid, x, y)) - (tone_at(grid, x, y) - before)).abs()
}

pub spec fn line_bends_at(grid: Grid, x: Int, y: Int, dx: Int, dy: Int) -> (F32, F32) {
  opaque

  a = bend_at(grid, x - 2 * dx, y - 2 * dy, dx, dy)
  b = bend_at(grid, x - dx, y - dy, dx, dy)
  c = bend_at(grid, x + dx, y + dy, dx, dy)
  d = bend_at(grid, x + 2 * dx, y + 2 * dy, dx, dy)
  ((a + b) + (c + d), larger(larger(a, b), larger(c, d)))
}

// The total of the bends about a pixel, and the sharpest of them.
pub spec fn bends_at(grid: Grid, x: Int, y: Int, dx: Int, dy: Int) -> (F32, F32) {
  opaque

  a = line_bends_at(grid, x - dy, y - dx, dx, dy)
  b = line_bends_at(grid, x, y, dx, dy)
  c = line_bends_at(grid, x + dy, y + dx, dx, dy)
  (a.0 + b.0 + c.0, larger(larger(a.1, b.1), c.1))
}

spec fn doubt_at(grid: Grid, x: Int, y: Int, dx: Int, dy: Int) -> F32 {
  (along, across) = (bends_at(grid, x, y, dx, dy), bends_at(grid, x, y, dy, dx))
  excuse = roughness_at(grid, x, y, dy, dx)
    - roughness_at(grid, x, y, dx, dy)
    - 1.5 * tint_near_at(grid, x, y, dx, dy)
  crossing = along.0 - 1.5 * across.0 - 5.0 * larger(excuse, 0.0)
  excess = smooth_gap_at(grid, x, y, dx, dy).abs()
    - 2.0 * smooth_gap_at(grid, x, y, dy, dx).abs()
    - larger(roughness_at(grid, x, y, dy, dx), 1.4 * across.1)
  squared(
    roughness_at(grid, x, y, dx, dy) + 3.0 * larger(crossing, 0.0) + 128.0 * larger(excess, 0.0)
  )
}

pub spec fn upright_at(grid: Grid, x: Int, y: Int) -> F32 {
  opaque

  share(doubt_at(grid, x, y, 1, 0), doubt_at(grid, x, y, 0, 1))
}

spec fn smaller(a: F32, b: F32) -> F32 {
  if a < b { a } else { b }
}

spec fn room_between(low: F32, high: F32, a: F32, b: F32) -> F32 {
  larger(larger(low - larger(a, b), smaller(a, b) - high), 0.0)
}

spec fn green_swing_at(grid: Grid, x: Int, y: Int, dx: Int, dy: Int) -> F32 {
  (a, b) = (tone_at(grid, x - 3 * dx, y - 3 * dy), tone_at(grid, x + dx, y + dy))
  (c, d) = (tone_at(grid, x - dx, y - dy), tone_at(grid, x + 3 * dx, y + 3 * dy))
  room_between(smaller(a, b), larger(a, b), c, d)
}

spec fn own_swing_at(grid: Grid, x: Int, y: Int, dx: Int, dy: Int) -> F32 {
  (a, b) = (tone_at(grid, x - 4 * dx, y - 4 * dy), tone_at(grid, x + 4 * dx, y + 4 * dy))
  (c, d) = (tone_at(grid, x - 2 * dx, y - 2 * dy), tone_at(grid, x + 2 * dx, y + 2 * dy))
  own = tone_at(grid, x, y)
  room_between(smaller(smaller(a, b), own), larger(larger(a, b), own), c, d)
}

spec fn cross_at(grid: Grid, x: Int, y: Int, reach: Int) -> F32 {
  in_row = tone_at(grid, x - reach, y) + tone_at(grid, x + reach, y)
  in_column = tone_at(grid, x, y - reach) + tone_at(grid, x, y + reach)
  (in_row + in_column) * 0.25
}

spec fn lift(tone: F32, swing: F32) -> F32 { (tone * tone + swing * swing * 0.25).sqrt() - tone }

pub spec fn ripple_at(grid: Grid, x: Int, y: Int) -> F32 {
  opaque

  green_swing = smaller(green_swing_at(grid, x, y, 1, 0), green_swing_at(grid, x, y, 0, 1))
  own_swing = smaller(own_swing_at(grid, x, y, 1, 0), own_swing_at(grid, x, y, 0, 1))
  lift(cross_at(grid, x, y, 1), green_swing)
    - lift(mean(cross_at(grid, x, y, 2), tone_at(grid, x, y)), own_swing)
}

pub spec fn own_gap_at(grid: Grid, x: Int, y: Int) -> F32 {
  opaque

  mix(smooth_gap_at(grid, x, y, 1, 0), smooth_gap_at(grid, x, y, 0, 1), upright_at(grid, x, y))
    + ripple_at(grid, x, y)
}

spec fn green_at(grid: Grid, x: Int, y: Int) -> F32 { tone_at(grid, x, y) + own_gap_at(grid, x, y) }

spec fn own_gap_between(grid: Grid, x: Int, y: Int, dx: Int, dy: Int) -> F32 {
  mean(own_gap_at(grid, x - dx, y - dy), own_gap_at(grid, x + dx, y + dy))
}

spec fn diagonal_roughness_at(grid: Grid, x: Int, y: Int, dy: Int) -> F32 {
  bend = green_at(grid, x - 1, y - dy) + green_at(grid, x + 1, y + dy) - 2.0 * green_at(grid, x, y)
  (own_gap_at(grid, x - 1, y - dy) - own_gap_at(grid, x + 1, y + dy)).abs() + bend.abs()
}

pub spec fn other_gap_at(grid: Grid, x: Int, y: Int) -> F32 {
  opaque

  rising = share(
    squared(diagonal_roughness_at(grid, x, y, 1)),
    squared(diagonal_roughness_at(grid, x, y, -1)),
  )
  mix(own_gap_between(grid, x, y, 1, 1), own_gap_between(grid, x, y, 1, -1), rising)
}

spec fn other_gap_between(grid: Grid, x: Int, y: Int, dx: Int, dy: Int) -> F32 {
  mean(other_gap_at(grid, x - dx, y - dy), other_gap_at(grid, x + dx, y + dy))
}

// The red, green and blue tones of a pixel, before any highlight brightens them.
pub spec fn tones_at(grid: Grid, x: Int, y: Int) -> (F32, F32, F32) {
  (own, green) = (tone_at(grid, x, y), green_at(grid, x, y))
  if color_of(grid.pattern, x, y) is :red { return (own, green, green - other_gap_at(grid, x, y)) }
  if color_of(grid.pattern, x, y) is :blue { return (green - other_gap_at(grid, x, y), green, own) }

  upright = mean(
    mean(upright_at(grid, x - 1, y), upright_at(grid, x + 1, y)),
    mean(upright_at(grid, x, y - 1), upright_at(grid, x, y + 1)),
  )
  beside =
    own - mix(own_gap_between(grid, x, y, 1, 0), other_gap_between(grid, x, y, 0, 1), upright)
  above = own - mix(other_gap_between(grid, x, y, 1, 0), own_gap_between(grid, x, y, 0, 1), upright)
  if color_of(grid.pattern, x + 1, y) is :red { (beside, own, above) } else { (above, own, beside) }
}

// Says whether the two-by-two square with this top left pixel is all at full brightness.
pub spec fn is_full_square_at(grid: Grid, x: Int, y: Int) -> Bool {
  tone_at(grid, x, y) >= full_tone
    and tone_at(grid, x + 1, y) >= full_tone
    and tone_at(grid, x, y + 1) >= full_tone
    and tone_at(grid, x + 1, y + 1) >= full_tone
}

pub spec fn is_white_at(grid: Grid, x: Int, y: Int) -> Bool {
  is_full_square_at(grid, x - 1, y - 1)
    or is_full_square_at(grid, x, y - 1)
    or is_full_square_at(grid, x - 1, y)
    or is_full_square_at(grid, x, y)
}

spec fn dimmest_at(grid: Grid, x: Int, y: Int, dx: Int, dy: Int) -> F32 {
  in_row = smaller(tone_at(grid, x + dx, y), tone_at(grid, x, y))
  smaller(tone_at(grid, x + dx, y + dy), smaller(tone_at(grid, x, y + dy), in_row))
}

pub spec fn least_tone_at(grid: Grid, x: Int, y: Int) -> F32 {
  opaque

  claim if is_white_at(grid, x, y) { result >= full_tone }

  left = larger(dimmest_at(grid, x, y, -1, -1), dimmest_at(grid, x, y, -1, 1))
  right = larger(dimmest_at(grid, x, y, 1, -1), dimmest_at(grid, x, y, 1, 1))
  full_tone - 4.0 * (full_tone - larger(left, right))
}

pub spec fn rgb_at(grid: Grid, x: Int, y: Int) -> (u16, u16, u16) {
  opaque

  claim if is_white_at(grid, x, y) { result == (65_535, 65_535, 65_535) }

  (red, green, blue) = tones_at(grid, x, y)
  least = least_tone_at(grid, x, y)
  (to_level(larger(red, least)), to_level(larger(green, least)), to_level(larger(blue, least)))
}
