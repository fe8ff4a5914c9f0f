// Mixes each pixel's red, green and blue by a color matrix, in a way that can't tint a gray.

import ./problem { Problem }

// How much of the old red, green and blue goes into one new color.
pub data Weights { red: F32, green: F32, blue: F32 }

// The rows that give the new red, green and blue. Each is divided by its own sum.
pub data Matrix { red: Weights, green: Weights, blue: Weights }

const max_weight = 16.0

// A row once it's divided by its sum. Green's weight is whatever the other two leave of 1, so the
// three add up to exactly 1 however these were rounded.
pub type Mix { red: F32, blue: F32 }

pub data Mixer { red: Mix, green: Mix, blue: Mix }

pub fn Mixer.new(matrix: Matrix) -> Mixer {
  Mixer { red: Mix(matrix.red), green: Mix(matrix.green), blue: Mix(matrix.blue) }
}

fn Mix.new(row: Weights) -> Mix {
  // As F64s, finite weights always have a finite sum.
  (red, green, blue) = (F64(row.red), F64(row.green), F64(row.blue))
  sum = red + green + blue
  if not (sum.is_finite() and sum > 0.0) { fail Problem.bad_matrix }
  if [red, green, blue].any(weight => (weight / sum).abs() > max_weight) { fail Problem.bad_matrix }

  Mix { red: F32(red / sum), blue: F32(blue / sum) }
}

// Starts from green, and adds a share of how far the others are from it. In a gray that's nothing.
pub inline fn Mix.level(self, red: u16, green: u16, blue: u16) -> u16 {
  shift = @red * (F32(red) - F32(green)) + @blue * (F32(blue) - F32(green))
  u16((F32(green) + shift + 0.5).to_int_clamped(0, 65_535))
}
