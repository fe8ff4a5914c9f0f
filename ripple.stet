// Keeps fine gray stripes along a diagonal from tinting the area that they cover.
//
// In stripes that repeat every four pixels, each color's pixels swing between two levels. Every
// color has the same mean level, but some may swing further than others. The mean of two tones is
// below the tone of their mean level, and more so the further they swing, so that shows as a gap.

import ./plane { Plane, Spot }
import ./tone { larger, smaller }

// What to add to a red or a blue pixel's gap, so that it compares the colors' mean levels. It's 0
// unless a color swings along both the row and the column, so it leaves edges and lines alone.
pub inline fn ripple_correction(tones: Plane, spot: Spot) -> F32 {
  green = shortfall(
    mean_of_cross(tones, spot, 1),
    smaller(green_swing(tones, spot, 1, 0), green_swing(tones, spot, 0, 1)),
  )
  own = shortfall(
    (mean_of_cross(tones, spot, 2) + tones[spot.here()]) * 0.5,
    smaller(own_swing(tones, spot, 1, 0), own_swing(tones, spot, 0, 1)),
  )
  green - own
}

// How far the mean of two tones that are `swing` apart is below the tone of their mean level.
inline fn shortfall(mean: F32, swing: F32) -> F32 {
  (mean * mean + swing * swing * 0.25).sqrt() - mean
}

inline fn mean_of_cross(tones: Plane, spot: Spot, reach: Int) -> F32 {
  in_row = tones[spot.near(-reach, 0)] + tones[spot.near(reach, 0)]
  in_column = tones[spot.near(0, -reach)] + tones[spot.near(0, reach)]
  (in_row + in_column) * 0.25
}

// These two take every second pixel of a color in a line, and say how far they all are above the
// ones between them, or else below.
inline fn green_swing(tones: Plane, spot: Spot, dx: Int, dy: Int) -> F32 {
  (a, b) = (tones[spot.near(-3 * dx, -3 * dy)], tones[spot.near(dx, dy)])
  clearance(
    smaller(a, b),
    larger(a, b),
    tones[spot.near(-dx, -dy)],
    tones[spot.near(3 * dx, 3 * dy)],
  )
}

inline fn own_swing(tones: Plane, spot: Spot, dx: Int, dy: Int) -> F32 {
  (a, b) = (tones[spot.near(-4 * dx, -4 * dy)], tones[spot.near(4 * dx, 4 * dy)])
  here = tones[spot.here()]
  clearance(
    smaller(smaller(a, b), here),
    larger(larger(a, b), here),
    tones[spot.near(-2 * dx, -2 * dy)],
    tones[spot.near(2 * dx, 2 * dy)],
  )
}

// The room between two tones and those from `low` to `high`, or 0 if they overlap.
inline fn clearance(low: F32, high: F32, a: F32, b: F32) -> F32 {
  larger(larger(low - larger(a, b), smaller(a, b) - high), 0.0)
}
