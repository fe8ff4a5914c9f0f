// Turns raw samples into levels, which run from 0 to `full` in every color, and are equal in a
// gray.

import ./frame { Color }
import ./problem { Problem }

// A level is a whole number that's kept as a float, which is what the interpolation works in.
pub const full: F32 = 65_535.0

// How much each color is multiplied by. If the smallest gain is below 1, all three are divided by
// it, so that a saturated color always reaches full brightness.
pub data Gains { red: F32, green: F32, blue: F32 }

// The line from one color's samples to its levels.
pub type Ramp { black: u16, pub readonly white: u16, slope: F32 }
  claim 0.0 <= @slope <= full

pub data Balance { red: Ramp, green: Ramp, blue: Ramp }

pub fn Balance.new(black: u16, white: u16, gains: Gains) -> Balance {
  claim succeeds
    == (black < white
      and [gains.red, gains.green, gains.blue].all(gain => gain > 0.0 and gain.is_finite()))
  claim if succeeds {
    [result.red, result.green, result.blue].all(ramp => ramp.black == black and ramp.white == white)
  }

  // Each color has its own gain.
  claim if succeeds {
    result.red.has_gain(applied_gain(gains.red, gains))
      and result.green.has_gain(applied_gain(gains.green, gains))
      and result.blue.has_gain(applied_gain(gains.blue, gains))
  }

  if white <= black { fail Problem.white_not_above_black }
  if not (is_usable(gains.red) and is_usable(gains.green) and is_usable(gains.blue)) {
    fail Problem.bad_gain
  }

  unit = F64(min(min(gains.red, gains.green), min(gains.blue, 1.0)))
  Balance {
    red: ramp(black, white, F64(gains.red) / unit),
    green: ramp(black, white, F64(gains.green) / unit),
    blue: ramp(black, white, F64(gains.blue) / unit),
  }
}

spec fn applied_gain(gain: F32, gains: Gains) -> F64 {
  smallest = min(gains.red, min(gains.green, gains.blue))
  F64(gain) / F64(if smallest < 1.0 { smallest } else { 1.0 })
}

// At a gain of 1, the levels run from 0 to 65535 as the samples run from black to white.
spec fn Ramp.has_gain(self, gain: F64) -> Bool {
  identical(@slope, F32(min(gain * 65_535.0 / (F64(@white) - F64(@black)), 65_535.0)))
}

pub fn Balance.ramp_for(self, color: Color) -> Ramp {
  match color {
    :red => @red
    :green => @green
    :blue => @blue
  }
}

fn is_usable(gain: F32) -> Bool { gain > 0.0 and gain.is_finite() }

fn ramp(black: u16, white: u16, gain: F64) -> Ramp {
  proved require black < white and gain >= 0.0

  slope = gain * F64(full) / (F64(white) - F64(black))

  // At a slope of `full`, one step above black is already full. A steeper one would give the same
  // levels, but might not fit in an F32.
  Ramp { black, white, slope: F32(min(slope, F64(full))) }
}

// Every color is clipped at the same level. Otherwise a blown highlight would have the gains' tint.
pub inline fn Ramp.level(self, sample: u16) -> F32 {
  claim 0.0 <= result <= full
  claim if sample >= @white { result == full }

  // The prover only knows that this rounding moves a number by at most 1. A test holds it to a
  // half.
  spec exact = F64(F32(sample) - F32(@black)) * F64(@slope)
  claim if sample < @white { (F64(result) - exact.clamp(0.0, 65_535.0)).abs() <= 1.01 }

  scaled = ((F32(sample) - F32(@black)) * @slope).clamp(0.0, full).round_half_even()
  if sample >= @white { full } else { scaled }
}

// Says whether a sample is at full brightness, whether the sensor clipped it or the gain did.
pub fn Ramp.is_full(self, sample: u16) -> Bool { @level(sample) == full }

// A sample's level, as an integer.
pub fn Ramp.whole_level(self, sample: u16) -> u16 {
  claim (F64(result) - F64(@level(sample))).abs() <= 1.01

  u16(@level(sample).to_int_clamped(0, 65_535))
}

// A higher reading never has a lower level.
pub proof fn levels_rise(line: Ramp, low: u16, high: u16) {
  require low <= high
  claim line.whole_level(low) <= line.whole_level(high)

  (a, b) = (F32(low) - F32(line.black), F32(high) - F32(line.black))
  prove -65_535.0 <= a <= b <= 65_535.0
  prove a * line.slope <= b * line.slope
  prove (a * line.slope).clamp(0.0, full) <= (b * line.slope).clamp(0.0, full)
  prove (a * line.slope).clamp(0.0, full).round_half_even()
    <= (b * line.slope).clamp(0.0, full).round_half_even()
  prove line.level(low) <= line.level(high)
}
