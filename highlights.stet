// Keeps blown highlights pure white. Estimates alone would let the colors around a highlight tint
// its rim.

import ./plane { Plane, Spot }
import ./tone { full_tone, larger, smaller }

// Says whether a pixel is in a two-by-two square that's all at full brightness. Any such square has
// a sample of every color.
pub spec fn is_in_full_square(tones: Plane, spot: Spot) -> Bool {
  is_full_square(tones, spot, -1, -1)
    or is_full_square(tones, spot, 1, -1)
    or is_full_square(tones, spot, -1, 1)
    or is_full_square(tones, spot, 1, 1)
}

spec fn is_full_square(tones: Plane, spot: Spot, dx: Int, dy: Int) -> Bool {
  tones[spot.here()] == full_tone
    and tones[spot.near(dx, 0)] == full_tone
    and tones[spot.near(0, dy)] == full_tone
    and tones[spot.near(dx, dy)] == full_tone
}

// This is steep enough to leave all but the brightest squares alone, and gentle enough that a few
// counts of noise move a color by about one byte.
const fall_off: F32 = 4.0

// The least tone that a pixel may have in any color. It's full in a full square, and falls away as
// the brightest square dims, so noise can't switch the rim of a highlight between white and a
// fringe. It's never above that square's own tones, so it leaves flat colors and grays as they are.
pub inline fn least_tone(tones: Plane, spot: Spot) -> F32 {
  claim if is_in_full_square(tones, spot) { result >= full_tone }

  dimmest = larger(best_square(tones, spot, -1), best_square(tones, spot, 1))
  full_tone - fall_off * (full_tone - dimmest)
}

// Returns the dimmest tone of the brighter square on a spot's left (-1) or on its right (1).
inline fn best_square(tones: Plane, spot: Spot, dx: Int) -> F32 {
  in_row = smaller(tones[spot.near(dx, 0)], tones[spot.here()])
  upper = smaller(tones[spot.near(dx, -1)], smaller(tones[spot.near(0, -1)], in_row))
  lower = smaller(tones[spot.near(dx, 1)], smaller(tones[spot.near(0, 1)], in_row))
  larger(upper, lower)
}
