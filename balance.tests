import sim
import ./tests/helpers/drawn { Gain }

fn levels(balance: Balance, sample: u16) -> [F32; 3] {
  [balance.red.level(sample), balance.green.level(sample), balance.blue.level(sample)]
}

test "the black level is taken off, and the rest is scaled by the gain" {
  balance = Balance(64, 1064, Gains { red: 2.0, green: 1.0, blue: 1.5 })
  expect levels(balance, 0) == [0.0, 0.0, 0.0]
  expect levels(balance, 64) == [0.0, 0.0, 0.0]
  expect levels(balance, 264) == [26_214.0, 13_107.0, 19_660.0]
  expect levels(balance, 864) == [full, 52_428.0, full]
}

test "gains that are all above 1 brighten the picture" {
  balance = Balance(0, 65_535, Gains { red: 4.0, green: 2.0, blue: 3.0 })
  expect levels(balance, 100) == [400.0, 200.0, 300.0]
}

test "a gain below 1 raises the others instead" {
  balance = Balance(0, 65_535, Gains { red: 1.0, green: 0.5, blue: 0.25 })
  expect levels(balance, 100) == [400.0, 200.0, 100.0]
}

test "the most lopsided gains still keep black black" {
  balance = Balance(9, 65_535, Gains { red: F32.max_value(), green: F32.from_bits(1), blue: 1.0 })
  expect levels(balance, 9) == [0.0, 0.0, 0.0]
  expect levels(balance, 10) == [full, 1.0, full]
}

test "a highlight fades into white with no jump" (red: Gain, green: Gain, blue: Gain) {
  balance = Balance(0, 4095, Gains { red, green, blue })
  expect levels(balance, 4094).all(level => full - 17.0 <= level <= full)
}

// A gain in 256ths, which a float holds exactly.
type Steps = Int where 1 <= it <= 1 << 16

// This works in whole numbers, since tests/plain.tests shares the library's float formula.
test "a level is the exact one, rounded, and is full from where the gain clips it" (
  black: u16,
  red: Steps,
  green: Steps,
  blue: Steps,
) {
  if black == 65_535 { return }
  range = 1 + Sim.below(65_535 - black)
  gains = Gains { red: F32(red) / 256.0, green: F32(green) / 256.0, blue: F32(blue) / 256.0 }
  balance = Balance(black, u16(black + range), gains)

  // At a gain of `steps`, a reading that's `above` black is `above * steps / whole` of full.
  whole = min(min(red, green), min(blue, 256)) * range
  for color, steps in [red, green, blue] {
    clips = whole.ceil_div(steps)
    for above in [0, 1, Sim.below(clips), clips - 1, clips, clips + Sim.below(range - clips + 1)] {
      level = levels(balance, u16(black + above))[color].to_int() else panic("it's finite")
      exact = min(above * steps, whole) * 65_535
      expect 100 * (level * whole - exact).abs() <= 51 * whole
    }
  }
}

test "bad levels and gains are refused" {
  expect Balance(64, 64, Gains { red: 1.0, green: 1.0, blue: 1.0 }) fails :white_not_above_black

  bad: F32 = each(0.0, -1.0, F32.infinity(), F32.nan())
  expect Balance(0, 9, Gains { red: bad, green: 1.0, blue: 1.0 }) fails :bad_gain
  expect Balance(0, 9, Gains { red: 1.0, green: bad, blue: 1.0 }) fails :bad_gain
  expect Balance(0, 9, Gains { red: 1.0, green: 1.0, blue: bad }) fails :bad_gain
}
