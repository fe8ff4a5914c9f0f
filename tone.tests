test "every level comes back from its tone" {
  for level in 0..=65_535 { expect to_level(to_tone(F32(level))) == level }
}

test "an overshoot is clipped" { expect to_level(-20.0) == 0 and to_level(300.0) == 65_535 }
