// Bounds on the matrix's rounding, a step at a time.

part of matrix

proof fn converts_closely(difference: i32) {
  require -65_535 <= difference <= 65_535
  claim (F64(F32(difference)) - F64(difference)).abs() <= 0.004
}

// A large result has a larger error, but it's clipped.
proof fn rounds_near(mixed: F32, exact: F64) {
  require -4e6 <= mixed <= 4e6, -4e6 <= exact <= 4e6
  require (F64(mixed) - exact).abs() <= 0.27 + 2e-7 * F64(mixed).abs()
  claim (F64(nearest(mixed)) - exact.clamp(0.0, 65_535.0)).abs() <= 0.8
}

proof fn keeps_whole_level(mixed: F32, level: u16) {
  require mixed == F32(level)
  claim nearest(mixed) == level
}

proof fn shares_add_up(a: F64, b: F64, c: F64, sum: F64) {
  require -1e39 <= a <= 1e39, -1e39 <= b <= 1e39, -1e39 <= c <= 1e39
  require 1e-50 <= sum <= 1e40, sum == a + b + c
  require (a / sum).abs() <= 16.0, (b / sum).abs() <= 16.0, (c / sum).abs() <= 16.0
  claim (a / sum + b / sum + c / sum - 1.0).abs() <= 1e-9

  prove a.abs() <= 17.0 * sum and b.abs() <= 17.0 * sum and c.abs() <= 17.0 * sum
}

proof fn matches_weighted_sum(mix: Mix, a: F64, b: F64, c: F64, red: u16, green: u16, blue: u16) {
  require -16.0 <= a <= 16.0, -16.0 <= b <= 16.0, -16.0 <= c <= 16.0
  require (a + b + c - 1.0).abs() <= 1e-9
  require (F64(mix.red) - a).abs() <= 1e-6, (F64(mix.blue) - c).abs() <= 1e-6

  spec (x, y, z) = (F64(red), F64(green), F64(blue))
  claim (mix.exact(red, green, blue) - (a * x + b * y + c * z)).abs() <= 0.15

  prove (F64(mix.red) * (x - y) - a * (x - y)).abs() <= 0.07
  prove (F64(mix.blue) * (z - y) - c * (z - y)).abs() <= 0.07
  prove (y + a * (x - y) + c * (z - y) - (a * x + b * y + c * z)).abs() <= 0.001
}

proof fn picks(mix: Mix, red: u16, green: u16, blue: u16, wanted: u16) {
  require (mix.exact(red, green, blue) - F64(wanted)).abs() <= 0.01
  claim mix.level(red, green, blue) == wanted

  same_level(mix.level(red, green, blue), wanted)
}

proof fn same_level(a: u16, b: u16) {
  require (F64(a) - F64(b)).abs() <= 0.95
  claim a == b
}
