// Frames that are at full brightness in just the places that a test picks, with any levels and
// gains.

import random
import sim
import /balance { Gains }
import /frame { Pattern }
import ../plain
import ./camera { Camera, daylight_gains }

// What a reading comes to at a place, by the plain version.
pub fn level_of(camera: Camera, x: Int, y: Int, reading: Int) -> F32 {
  mosaic = camera.mosaic([])
  plain.level(mosaic, plain.letter(mosaic, x, y), reading)
}

// Returns the lowest reading that's at full brightness at a place.
pub fn lowest_full(camera: Camera, x: Int, y: Int) -> Int {
  var dim = Int(camera.black_level), full = Int(camera.white_level)
  while full - dim > 1 {
    middle = (dim + full) / 2
    if level_of(camera, x, y, middle) == 65_535.0 { full = middle } else { dim = middle }
  }

  full
}

// Random readings, which are at full brightness in just the places that `is_lit` picks. The gains
// clip some of those and the sensor clips others, and many readings only just make or miss it.
pub fn expose(seed: Int, camera: Camera, is_lit: fn(Int, Int) -> Bool) -> List<u16> {
  var rng = random.new(seed), samples = List<u16>()
  for y in 0..camera.height {
    for x in 0..camera.width {
      lowest = lowest_full(camera, x, y)
      samples.push(u16(match (is_lit(x, y), rng.below(3)) {
        (true, 0) => lowest
        (true, 1) => lowest + rng.below(camera.white_level - lowest + 1)
        (true, _) => lowest + rng.below(65_536 - lowest)
        (false, 0) => lowest - 1
        (false, _) => rng.below(lowest)
      }))
    }
  }

  samples
}

// A 12 by 12 camera with random black and white levels.
pub fn camera_with_any_levels(pattern: Pattern, gains: Gains) -> Camera {
  white_level = u16(sim.one_of([1, 255, 1023, 4000, 16_383, 65_535]))
  black_level = u16(Sim.below(white_level))
  Camera { pattern, gains, black_level, white_level }
}

// Daylight's gains, some that clip every color before the sensor does, some below 1, and `drawn`.
pub fn gains_to_try(drawn: Gains) -> [Gains; 4] {
  [
    daylight_gains,
    Gains { red: 3.0, green: 1.5, blue: 5.0 },
    Gains { red: 0.3, green: 0.9, blue: 0.5 },
    drawn,
  ]
}
