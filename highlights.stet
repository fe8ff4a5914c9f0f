// Finds the pixels of blown highlights, which are painted pure white. Estimates alone would let the
// colors around a highlight tint its rim.

import ./plane { Plane, Spot }
import ./tone { full_tone }

// Says whether a pixel is in a two-by-two square that's all at full brightness. Any such square has
// a sample of every color.
pub spec fn is_in_full_square(tones: Plane, spot: Spot) -> Bool {
  is_full_square(tones, spot, -1, -1)
    or is_full_square(tones, spot, 1, -1)
    or is_full_square(tones, spot, -1, 1)
    or is_full_square(tones, spot, 1, 1)
}

spec fn is_full_square(tones: Plane, spot: Spot, dx: Int, dy: Int) -> Bool {
  tones[spot.here()] == full_tone
    and tones[spot.near(dx, 0)] == full_tone
    and tones[spot.near(0, dy)] == full_tone
    and tones[spot.near(dx, dy)] == full_tone
}

// The same test, in a form that's quick as vector code.
pub inline fn is_blown(tones: Plane, spot: Spot) -> Bool {
  brighter(best_square(tones, spot, -1), best_square(tones, spot, 1)) >= full_tone
}

// Returns the dimmest tone of the brighter square on a spot's left (-1) or on its right (1).
inline fn best_square(tones: Plane, spot: Spot, dx: Int) -> F32 {
  in_row = dimmer(tones[spot.near(dx, 0)], tones[spot.here()])
  upper = dimmer(tones[spot.near(dx, -1)], dimmer(tones[spot.near(0, -1)], in_row))
  lower = dimmer(tones[spot.near(dx, 1)], dimmer(tones[spot.near(0, 1)], in_row))
  brighter(upper, lower)
}

// These take one instruction each, where `min` and `max` take several to pass on a NaN.
inline fn dimmer(a: F32, b: F32) -> F32 {
  if a < b { a } else { b }
}

inline fn brighter(a: F32, b: F32) -> F32 {
  if a > b { a } else { b }
}
