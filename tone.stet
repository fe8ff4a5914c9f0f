// A tone is the square root of a level. Colors are interpolated as tones, which are spaced much as
// the eye sees them. As levels, a small error on an edge's bright side would show as a colored
// fringe on its dark side.

import ./balance { full }

pub const full_tone = to_tone(full)

pub inline fn to_tone(level: F32) -> F32 { level.sqrt() }

// An estimate can overshoot either way at a sharp edge, so it's clipped as well as rounded.
pub inline fn to_level(tone: F32) -> u16 {
  claim if tone <= 0.0 { result == 0 }
  claim if tone >= full_tone { result == 65_535 }
  claim if 0.0 <= tone <= full_tone { (F64(result) - F64(tone) * F64(tone)).abs() <= 0.51 }

  u16((tone * tone.abs() + 0.5).to_int_clamped(0, 65_535))
}

// These take one instruction each, where `min` and `max` take several to pass on a NaN.
pub inline fn smaller(a: F32, b: F32) -> F32 {
  if a < b { a } else { b }
}

pub inline fn larger(a: F32, b: F32) -> F32 {
  if a > b { a } else { b }
}
