// A simulated camera, and the surfaces that the tests point it at.

import random
import /balance { Gains }
import /dead_list { Pixel }
import /demosaic { Mosaic }
import /frame { Pattern }

// What a red, a green and a blue pixel read.
pub type Readings = [Int; 3]

// A surface's readings, and the bytes that they're finished as, with the identity matrix and sRGB.
// The named ones are for a camera with the usual levels and gains.
pub data Surface { readings: Readings, bytes: [u8; 3] }

pub const ink = Surface { readings: [456, 656, 506], bytes: [91, 91, 91] }
pub const mid_gray = Surface { readings: [956, 1656, 1131], bytes: [163, 163, 163] }
pub const paper = Surface { readings: [1456, 2656, 1756], bytes: [207, 207, 207] }
pub const light_gray = Surface { readings: [1929, 3601, 2347], bytes: [240, 240, 240] }
pub const sky = Surface { readings: [1244, 2651, 2155], bytes: [190, 207, 230] }
pub const ochre = Surface { readings: [1244, 1263, 307], bytes: [190, 140, 40] }
pub const yellow = Surface { readings: [1929, 3601, 307], bytes: [240, 240, 40] }
pub const skin = Surface { readings: [1156, 1456, 756], bytes: [182, 152, 126] }
pub const brick = Surface { readings: [1456, 656, 506], bytes: [207, 91, 91] }

// The sensor clips a lamp in every color. It clips only the green of a glare, and the gains clip
// the rest.
pub const lamp = Surface { readings: [4095, 4095, 4095], bytes: [255, 255, 255] }
pub const glare = Surface { readings: [3000, 4095, 3000], bytes: [255, 255, 255] }

// Its red and green are at full brightness, and its blue is far from it.
pub const bright_yellow = Surface { readings: [3000, 4095, 500], bytes: [255, 255, 90] }

pub const usual_gains = Gains { red: 2.0, green: 1.0, blue: 1.6 }

// A test names just what's unusual about its camera.
pub data Camera {
  width: Int = 12,
  height: Int = 12,
  pattern: Pattern = :rggb,
  black_level: u16 = 256,
  white_level: u16 = 4095,
  gains: Gains = usual_gains,
  covered_columns: u32 = 0,
  // Each reading is moved up or down at random, by up to this many counts.
  jitter: Int = 0,
  seed: Int = 0,
}

pub const medium_camera = Camera { width: 24, height: 24 }
pub const large_camera = Camera { width: 32, height: 32 }

pub const daylight_gains = Gains { red: 2.1, green: 1.0, blue: 1.6 }

// A 12-bit sensor that can read above its white level, and whose red gain isn't a whole number.
pub fn daylight_camera(
  width: Int,
  height: Int,
  pattern: Pattern,
  gains: Gains = daylight_gains,
) -> Camera {
  Camera { width, height, pattern, black_level: 64, white_level: 4000, gains }
}

// A 16-bit sensor with no gains, whose readings are its levels.
pub fn linear_camera(width: Int, height: Int, pattern: Pattern) -> Camera {
  gains = Gains { red: 1.0, green: 1.0, blue: 1.0 }
  Camera { width, height, pattern, black_level: 0, white_level: 65_535, gains }
}

// Returns 0 for a pixel that records red, 1 for green and 2 for blue.
pub fn Camera.color_at(self, x: Int, y: Int) -> Int {
  "rgb".find(@pattern.name[y % 2 * 2 + x % 2]) else panic("it's a color")
}

pub fn Camera.shoot(self, readings_at: fn(Int, Int) -> Readings) -> List<u16> {
  var rng = random.new(@seed), samples = List<u16>()
  for y in 0..@height {
    for x in 0..@width {
      samples.push(u16(readings_at(x, y)[@color_at(x, y)] + rng.below(2 * @jitter + 1) - @jitter))
    }
  }

  samples
}

pub fn Camera.mosaic(self, samples: [u16], dead_pixels: [Pixel] = []) -> Mosaic {
  Mosaic {
    samples,
    width: u32(@width),
    height: u32(@height),
    stride: u32(@width),
    pattern: @pattern,
    black_level: @black_level,
    white_level: @white_level,
    gains: @gains,
    dead_pixels,
    covered_columns: @covered_columns,
  }
}

// The same samples, with every dead pixel reading `reading`.
pub fn stuck(mosaic: Mosaic, reading: u16) -> List<u16> {
  var samples = copy mosaic.samples
  for pixel in mosaic.dead_pixels { samples[pixel.y * mosaic.stride + pixel.x] = reading }
  samples
}

pub fn for_each_color<T>(value: fn(Int) -> T) -> [T; 3] { [value(0), value(1), value(2)] }
