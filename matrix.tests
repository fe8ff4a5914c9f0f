fn row_of(red: F32, green: F32, blue: F32) -> Weights { Weights { red, green, blue } }

test "a row is divided by its sum, and its result is rounded" {
  scale: F32 = each(1.0, 2.0, 0.125)
  mix = Mix(row_of(1.75 * scale, -0.5 * scale, -0.25 * scale))
  expect mix.level(30_728, 20_485, 13_657) == 40_117
  expect mix.level(1001, 1000, 1000) == 1002
}

test "a result is clipped both ways" {
  mix = Mix(row_of(16.0, -15.0, 0.0))
  expect mix.level(65_535, 0, 0) == 65_535
  expect mix.level(0, 65_535, 0) == 0
}

test "the identity matrix changes nothing" (red: u16, green: u16, blue: u16) {
  expect Mix(row_of(1.0, 0.0, 0.0)).level(red, green, blue) == red
  expect Mix(row_of(0.0, 1.0, 0.0)).level(red, green, blue) == green
  expect Mix(row_of(0.0, 0.0, 1.0)).level(red, green, blue) == blue
}

test "the largest and the smallest floats make good rows" {
  weight = each(F32.max_value(), F32.from_bits(1))
  expect Mix(row_of(weight, weight, weight)).level(300, 600, 1200) == 700
}

test "a row that isn't finite, has no positive sum or is too strong is refused" {
  (nan, infinity) = (F32(0.0) / 0.0, F32.infinity())
  bad = each(
    row_of(8.5, -8.0, 0.0),
    row_of(9.0, -17.0, 9.0),
    row_of(0.0, -15.001, 16.001),
    row_of(1.0, -1.0, 0.0),
    row_of(0.0, 0.0, 0.0),
    row_of(-1.0, 0.0, 0.0),
    row_of(1e30, 1.0, -1e30),
    row_of(nan, 0.0, 1.0),
    row_of(0.0, infinity, 1.0),
    row_of(infinity, 1.0, -infinity),
  )
  good = row_of(8.5, 8.5, -16.0)
  _ = Mixer(Matrix { red: good, green: good, blue: good })
  expect Mixer(Matrix { red: bad, green: good, blue: good }) fails :bad_matrix
  expect Mixer(Matrix { red: good, green: bad, blue: good }) fails :bad_matrix
  expect Mixer(Matrix { red: good, green: good, blue: bad }) fails :bad_matrix
}

// A weight in thousandths, once its row is divided.
type Thousandths = Int where -15_990 <= it <= 15_990
type Scale = F32 where 1e-30 <= it <= 1e30

test "any good row keeps a gray's level, and is within a level of the exact result" (
  first: Thousandths,
  second: Thousandths,
  scale: Scale,
  red: u16,
  blue: u16,
) {
  // The third weight is what's left, and it has to be in range too.
  third = (1000 - first - second).clamp(-15_990, 15_990)
  weights = [first, 1000 - first - third, third].map(weight => F32(weight) / 1000.0 * scale)
  mix = Mix(row_of(weights[0], weights[1], weights[2]))
  (a, b, c) = (F64(weights[0]), F64(weights[1]), F64(weights[2]))

  // A strong row clips most colors, so this tries many greens to find the ones that it doesn't.
  for green in u16(0)..=65_535 by 257 {
    expect mix.level(green, green, green) == green
    exact = (a * F64(red) + b * F64(green) + c * F64(blue)) / (a + b + c)
    expect (F64(mix.level(red, green, blue)) - exact.clamp(0.0, 65_535.0)).abs() < 0.75
  }
}
