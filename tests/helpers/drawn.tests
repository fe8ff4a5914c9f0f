// Inputs that are drawn at random. `Sim` and a test's seed choose anew on each run.

import random
import sim
import /balance { Gains }
import /dead_list { Pixel }
import /frame { Pattern }
import /matrix { Matrix }
import /picture { Crop }
import ./camera { Camera }
import ./pictures { matrix_of }

// A small frame's width or height.
pub type SmallSide = u32 where 2 <= it <= 20

// This is enough for two of the largest blocks, and part of a third.
pub type MediumSide = u32 where 2 <= it <= 36

pub type Gain = F32 where it > 0.0 and it.is_finite()

// Random readings, from `least` up to just under `least + spread`.
pub fn noise(edit rng: random.Rng, count: Int, least: Int, spread: Int) -> List<u16> {
  var readings = List<u16>()
  for _ in 0..count { readings.push(u16(least + rng.below(spread))) }
  readings
}

// Random readings for a daylight camera. Most are dim, some are below its black level, and some are
// above its white level.
pub fn daylight_readings(seed: Int, count: Int) -> List<u16> {
  var rng = random.new(seed), readings = List<u16>()
  for _ in 0..count {
    readings.push(u16(rng.below(if rng.below(4) == 0 { 5000 } else { 1500 })))
  }

  readings
}

// Random pixels, with repeats. The first two-by-two are spared, so that every color has a live one,
// and so does the first column.
pub fn scatter(seed: Int, width: Int, height: Int, count: Int) -> List<Pixel> {
  var rng = random.new(seed), pixels = List<Pixel>()
  for _ in 0..count {
    pixel = Pixel { x: u32(rng.below(width)), y: u32(rng.below(height)) }
    if pixel.x >= 2 or pixel.y >= 2 { pixels.push(pixel) }
  }

  pixels
}

// The same, but the two-by-two that's spared may be anywhere.
pub fn scatter_anywhere(seed: Int, width: Int, height: Int, count: Int) -> List<Pixel> {
  (right, down) = (Sim.below(width - 1), Sim.below(height - 1))
  scatter(seed, width, height, count)
    .map(pixel => Pixel { x: u32((pixel.x + right) % width), y: u32((pixel.y + down) % height) })
}

// A camera with any pattern, and the gains that white balance usually calls for.
pub fn any_camera(edit rng: random.Rng, width: Int, height: Int) -> Camera {
  gains = [15, 3, 15].map(spread => 1.0 + F32(rng.below(spread)) / 10.0)
  Camera {
    width,
    height,
    pattern: Pattern.all[rng.below(4)],
    gains: Gains { red: gains[0], green: gains[1], blue: gains[2] },
    seed: rng.below(1 << 32),
  }
}

// A crop with at least one pixel, in a picture of this size.
pub fn any_crop(width: Int, height: Int) -> Crop {
  (x, y) = (u32(Sim.below(width)), u32(Sim.below(height)))
  Crop { x, y, width: u32(1 + Sim.below(width - x)), height: u32(1 + Sim.below(height - y)) }
}

// Rows of any scale, from mild ones to nearly the strongest that are allowed.
pub fn any_matrix(edit rng: random.Rng) -> Matrix {
  var rows = [[F32(0); 3]; 3]
  for edit row in rows {
    strength = [100, 750][rng.below(2)]
    (first, second) = (rng.below(2 * strength) - strength, rng.below(2 * strength) - strength)
    scale = F32(1 + rng.below(1000)) / 777.0
    for i, weight in [first, second, 100 - first - second] { row[i] = F32(weight) * scale }
  }

  matrix_of(rows)
}
