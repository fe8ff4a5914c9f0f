// Frames that are at full brightness in just the places that a test picks, with any levels and
// gains.

import ../plain
import ./camera { Camera }

// What a reading comes to at a place, by the plain version.
pub fn level_of(camera: Camera, x: Int, y: Int, reading: Int) -> F32 {
  mosaic = camera.mosaic([])
  plain.level(mosaic, plain.letter(mosaic, x, y), reading)
}
