// Mixes each pixel's red, green and blue by a color matrix, in a way that can't tint a gray.

part proofs/matrix

import ./problem { Problem }

// How much of the old red, green and blue goes into one new color.
pub data Weights { red: F32, green: F32, blue: F32 }

// The rows that give the new red, green and blue. Each is divided by its own sum.
pub data Matrix { red: Weights, green: Weights, blue: Weights }

const max_weight = 16.0

// A row once it's divided by its sum. Green's weight is whatever the other two leave of 1, so the
// three add up to exactly 1 however these were rounded.
pub type Mix { red: F32, blue: F32 }
  claim -16.0 <= @red <= 16.0 and -16.0 <= @blue <= 16.0

pub data Mixer { red: Mix, green: Mix, blue: Mix }

pub fn Mixer.new(matrix: Matrix) -> Mixer {
  claim succeeds == matrix.is_good()
  claim if fails problem { problem is :bad_matrix }
  claim if succeeds { result.is_for(matrix) }

  Mixer { red: Mix(matrix.red), green: Mix(matrix.green), blue: Mix(matrix.blue) }
}

fn Mix.new(row: Weights) -> Mix {
  claim succeeds == row.is_good()
  claim if succeeds { result.is_for(row) }

  // As F64s, finite weights always have a finite sum.
  (red, green, blue) = (F64(row.red), F64(row.green), F64(row.blue))
  sum = red + green + blue
  if not (sum.is_finite() and sum > 0.0) { fail Problem.bad_matrix }
  if [red, green, blue].any(weight => (weight / sum).abs() > max_weight) { fail Problem.bad_matrix }

  Mix { red: F32(red / sum), blue: F32(blue / sum) }
}

// Starts from green, and adds a share of how far the others are from it. In a gray that's nothing.
pub inline fn Mix.level(self, red: u16, green: u16, blue: u16) -> u16 {
  claim if red == green and blue == green { result == green }
  claim (F64(result) - @exact(red, green, blue).clamp(0.0, 65_535.0)).abs() <= 0.8

  mixed = F32(green) + @shift(above(red, green), above(blue, green))
  prove if red == green and blue == green { mixed == F32(green) }
  prove -4e6 <= mixed <= 4e6
  proof rounds_near(mixed, @exact(red, green, blue))
  proof if red == green and blue == green { keeps_whole_level(mixed, green) }
  nearest(mixed)
}

inline fn above(level: u16, green: u16) -> F32 {
  claim -65_536.0 <= result <= 65_536.0
  claim (F64(result) - (F64(level) - F64(green))).abs() <= 0.0041
  claim if level == green { result == 0.0 }

  difference = i32(level) - green
  proof converts_closely(difference)
  prove (F64(difference) - (F64(level) - F64(green))).abs() <= 1e-5
  F32(difference)
}

inline fn Mix.shift(self, red: F32, blue: F32) -> F32 {
  proved require -65_536.0 <= red <= 65_536.0 and -65_536.0 <= blue <= 65_536.0

  spec exact = F64(@red) * F64(red) + F64(@blue) * F64(blue)
  claim -3e6 <= result <= 3e6
  claim (F64(result) - exact).abs() <= 0.126 + 7e-8 * F64(result).abs()
  claim if red == 0.0 and blue == 0.0 { result == 0.0 }

  @red * red + @blue * blue
}

inline fn nearest(level: F32) -> u16 {
  claim if -4e6 <= level <= 4e6 {
    (F64(result) - F64(level).clamp(0.0, 65_535.0)).abs() <= 0.51
  }

  u16((level + 0.5).to_int_clamped(0, 65_535))
}

spec fn Mix.exact(self, red: u16, green: u16, blue: u16) -> F64 {
  F64(green) + F64(@red) * (F64(red) - F64(green)) + F64(@blue) * (F64(blue) - F64(green))
}

pub spec fn Matrix.is_good(self) -> Bool { @red.is_good() and @green.is_good() and @blue.is_good() }

spec fn Weights.sum(self) -> F64 { F64(@red) + F64(@green) + F64(@blue) }

// A weight once it's divided by its row's sum.
spec fn Weights.share(self, weight: F32) -> F64 { F64(weight) / @sum() }

pub spec fn Weights.is_good(self) -> Bool {
  @sum() > 0.0
    and [@red, @green, @blue].all(weight => weight.is_finite() and -16.0 <= @share(weight) <= 16.0)
}

pub spec fn Mixer.is_for(self, matrix: Matrix) -> Bool {
  @red.is_for(matrix.red) and @green.is_for(matrix.green) and @blue.is_for(matrix.blue)
}

pub spec fn Mix.is_for(self, row: Weights) -> Bool {
  identical(@red, F32(row.share(row.red))) and identical(@blue, F32(row.share(row.blue)))
}

// A result is less than a level from the exact one, so it's at most one from the nearest level.
pub proof fn is_within_a_level(mix: Mix, row: Weights, red: u16, green: u16, blue: u16) {
  require row.is_good(), mix.is_for(row)
  require row.sum() >= 1e-50  // Any positive sum of F32s is, but the prover doesn't know that.

  spec (a, b, c) = (row.share(row.red), row.share(row.green), row.share(row.blue))
  spec exact = a * F64(red) + b * F64(green) + c * F64(blue)
  claim (F64(mix.level(red, green, blue)) - exact.clamp(0.0, 65_535.0)).abs() < 1.0

  shares_add_up(F64(row.red), F64(row.green), F64(row.blue), row.sum())
  matches_weighted_sum(mix, a, b, c, red, green, blue)
}

pub proof fn identity_changes_nothing(mix: Mix, red: u16, green: u16, blue: u16) {
  spec takes_red = mix.is_for(Weights { red: 1.0, green: 0.0, blue: 0.0 })
  spec takes_green = mix.is_for(Weights { red: 0.0, green: 1.0, blue: 0.0 })
  spec takes_blue = mix.is_for(Weights { red: 0.0, green: 0.0, blue: 1.0 })
  claim if takes_red { mix.level(red, green, blue) == red }
  claim if takes_green { mix.level(red, green, blue) == green }
  claim if takes_blue { mix.level(red, green, blue) == blue }

  if takes_red { picks(mix, red, green, blue, red) }
  if takes_green { picks(mix, red, green, blue, green) }
  if takes_blue { picks(mix, red, green, blue, blue) }
}
