// Tests that a blown highlight is pure white, and that a color that only partly clips is not.

import sim
import /balance { Gains }
import /frame { Pattern }
import ./helpers/camera { daylight_camera, daylight_gains }
import ./helpers/drawn { Gain, daylight_readings }
import ./helpers/pictures { developed }

test "a saturated area is white up to its edges, whatever the gains and whatever is around it" (
  seed: u16,
  pattern: Pattern,
  red: Gain,
  green: Gain,
  blue: Gain,
) {
  (left, top) = (Sim.below(11), Sim.below(11))
  (right, bottom) = (left + 2 + Sim.below(11 - left), top + 2 + Sim.below(11 - top))
  var samples = daylight_readings(seed, 12 * 12)
  for y in top..bottom {
    for x in left..right { samples[y * 12 + x] = u16(4000 + Sim.below(3)) }
  }

  for gains in [
    daylight_gains,
    Gains { red: 0.3, green: 0.5, blue: 0.9 },
    Gains { red, green, blue },
  ] {
    rgb = developed(daylight_camera(12, 12, pattern, gains).mosaic(samples))
    for y in top..bottom {
      for x in left..right { expect rgb.at(x, y) == [65_535; 3] }
    }
  }
}

test "an area that's saturated in only some colors keeps its hue" {
  camera = daylight_camera(8, 8, :rggb)
  samples = camera.shoot((_, _) => [4095, 4095, 64])
  expect developed(camera.mosaic(samples)).is_all([65_535, 65_535, 0])
}
