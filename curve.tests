import ./tests/helpers/pictures { high_bytes }

// sRGB's curve the other way around, from a byte or a point between two to a level.
fn level_of(byte: F64) -> F64 {
  encoded = byte / 255.0
  65_535.0 * if encoded <= 0.04045 { encoded / 12.92 } else { ((encoded + 0.055) / 1.055).pow(2.4) }
}

test "with no table, every level gets the nearest sRGB byte" {
  curve = Curve([])
  for level in u16(0)..=65_535 {
    byte = F64(curve.byte(level))
    expect level_of(byte - 0.5) < F64(level) < level_of(byte + 0.5)
  }
}

test "a table gives each level its own byte, and needn't start at 0" {
  (rising, white) = (high_bytes(), List.filled(level_count, u8(255)))
  expect [u16(0), 255, 256, 65_535].map(level => Curve(rising).byte(level)) == [0, 0, 1, 255]
  expect Curve(white).byte(0) == 255
}

test "a table of another size, or one that doesn't end at 255, is refused" {
  bytes = each(
    copy high_bytes()[..65_535],
    high_bytes() + [255],
    [255],
    high_bytes().map(byte => min(byte, 254)),
  )
  expect Curve(bytes) fails :bad_table
}

test "a table that falls anywhere is refused" {
  var bytes = high_bytes()
  (level, byte): (Int, u8) = each((0, 1), (30_000, 0), (30_000, 255), (65_534, 254))
  bytes[level] = byte
  expect Curve(bytes) fails :bad_table
}
