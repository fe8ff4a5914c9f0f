// Turns levels into bytes, by sRGB's curve or by the caller's table.

import ./problem { Problem }

const level_count = 65_536

const srgb_table: List<u8> = List.filled_by(level_count, level => srgb_byte(level))

fn srgb_byte(level: Int) -> u8 {
  light = F64(level) / 65_535.0
  encoded = if light <= 0.0031308 { 12.92 * light } else { 1.055 * light.pow(1.0 / 2.4) - 0.055 }
  u8((255.0 * encoded).round())
}

// A byte for each level.
pub type Curve { bytes: [u8] } where bytes.size == level_count

// An empty table stands for sRGB.
pub fn Curve.new(bytes: [u8]) -> Curve {
  if bytes.is_empty() { return Curve { bytes: srgb_table } }
  if bytes.size != level_count or bytes[level_count - 1] != 255 or not bytes.is_sorted() {
    fail Problem.bad_table
  }

  Curve { bytes }
}

pub inline fn Curve.byte(self, level: u16) -> u8 { @bytes[level] }
