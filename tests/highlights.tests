// Tests that a blown highlight is pure white, and that a color that only partly clips is not.

import sim
import /balance { Gains }
import /frame { Pattern }
import ./helpers/camera { Camera, daylight_camera, daylight_gains, ochre }
import ./helpers/drawn { Gain, daylight_readings }
import ./helpers/pictures { developed, finished }

test "a saturated area is white up to its edges, whatever the gains and whatever is around it" (
  seed: u16,
  pattern: Pattern,
  red: Gain,
  green: Gain,
  blue: Gain,
) {
  (left, top) = (Sim.below(11), Sim.below(11))
  (right, bottom) = (left + 2 + Sim.below(11 - left), top + 2 + Sim.below(11 - top))
  var samples = daylight_readings(seed, 12 * 12)
  for y in top..bottom {
    for x in left..right { samples[y * 12 + x] = u16(4000 + Sim.below(3)) }
  }

  for gains in [
    daylight_gains,
    Gains { red: 0.3, green: 0.5, blue: 0.9 },
    Gains { red, green, blue },
  ] {
    rgb = developed(daylight_camera(12, 12, pattern, gains).mosaic(samples))
    for y in top..bottom {
      for x in left..right { expect rgb.at(x, y) == [65_535; 3] }
    }
  }
}

test "an area that's saturated in only some colors keeps its hue" {
  camera = daylight_camera(8, 8, :rggb)
  samples = camera.shoot((_, _) => [4095, 4095, 64])
  expect developed(camera.mosaic(samples)).is_all([65_535, 65_535, 0])
}

// The gains clip its red and its blue, so only its green keeps it from being saturated.
test "a square that's nearly saturated loses its fringe gradually" {
  (green, rim): (Int, [u8; 3]) =
    each((4095, [255, 255, 255]), (4000, [255, 252, 244]), (3900, [255, 249, 232]))
  samples = Camera {}.shoot((x, _) => if x <= 5 { ochre.readings } else { [2300, green, 2800] })
  picture = finished(Camera {}.mosaic(samples))
  for y in 0..12 { expect picture.at(6, y) == rim }
}
