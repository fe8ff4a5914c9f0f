// Turns levels into bytes, by sRGB's curve or by the caller's table.

import ./problem { Problem }

const level_count = 65_536

const srgb_table: List<u8> =
  List.filled_by(level_count, level => srgb_byte(level) else panic("sRGB runs from 0 to 1"))

fn srgb_byte(level: Int) -> u8? {
  light = F64(level) / 65_535.0
  encoded = if light <= 0.0031308 { 12.92 * light } else { 1.055 * light.pow(1.0 / 2.4) - 0.055 }
  u8.of(try (255.0 * encoded).round().to_int())
}

// A byte for each level.
pub type Curve { bytes: [u8] } where bytes.size == level_count
  claim @bytes[65_535] == 255

// An empty table stands for sRGB.
pub fn Curve.new(bytes: [u8]) -> Curve {
  claim succeeds == is_good_table(bytes)
  claim if fails problem { problem is :bad_table }
  claim if succeeds { result.is_for(bytes) }

  if bytes.is_empty() { return Curve { bytes: srgb_table } }
  if bytes.size != level_count or bytes[level_count - 1] != 255 or not bytes.is_sorted() {
    fail Problem.bad_table
  }

  Curve { bytes }
}

pub inline fn Curve.byte(self, level: u16) -> u8 {
  claim if level == 65_535 { result == 255 }

  @bytes[level]
}

pub spec fn is_good_table(bytes: [u8]) -> Bool {
  never_falls = every level in 1..bytes.size { bytes[level - 1] <= bytes[level] }
  bytes.size == 0 or (bytes.size == 65_536 and never_falls and bytes[65_535] == 255)
}

pub spec fn Curve.is_for(self, bytes: [u8]) -> Bool {
  wanted = if bytes.size == 0 { srgb_table[..] } else { bytes }
  every level: u16 { wanted.get(level) == @byte(level) }
}
