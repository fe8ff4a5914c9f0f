// Tests that a flat color stays flat, and that grays along rows and columns stay sharp and gray.

import random
import sim
import /balance { Gains }
import /demosaic { Mosaic }
import /frame { Pattern }
import ./helpers/camera { Readings, daylight_camera, linear_camera, stuck }
import ./helpers/drawn { SmallSide, scatter_anywhere }
import ./helpers/exposure { level_of }
import ./helpers/pictures { developed }

test "a flat color stays flat up to the frame's corners" (
  width: SmallSide,
  height: SmallSide,
  pattern: Pattern,
) {
  camera = daylight_camera(width, height, pattern, Gains { red: 1.5, green: 1.0, blue: 2.0 })
  samples = camera.shoot((_, _) => [64 + 984, 64 + 492, 64 + 123])
  expect developed(camera.mosaic(samples)).is_all([24_576, 8192, 4096])
}

test "any flat color stays flat, however many pixels are dead" (
  seed: u16,
  width: SmallSide,
  height: SmallSide,
  pattern: Pattern,
  color: [u16; 3],
) {
  camera = linear_camera(width, height, pattern)
  samples = camera.shoot((_, _) => [color[0], color[1], color[2]])
  dead_pixels = scatter_anywhere(seed, width, height, Sim.below(3 * width * height))
  mosaic = camera.mosaic(samples, dead_pixels)
  expect developed(Mosaic { ..mosaic, samples: stuck(mosaic, seed) }).is_all(color)
}

// Expects a gray scene that only changes from column to column to come back exactly, and then the
// same scene on its side.
fn expect_sharp_stripes(grays: [u16], length: u32, pattern: Pattern) {
  upright = List.filled_by(grays.size * length, i => grays[i % grays.size])
  on_its_side = List.filled_by(grays.size * length, i => grays[i / length])
  expect developed(linear_camera(grays.size, length, pattern).mosaic(upright)).values
    == upright.flat_map(gray => [gray; 3])
  expect developed(linear_camera(length, grays.size, pattern).mosaic(on_its_side)).values
    == on_its_side.flat_map(gray => [gray; 3])
}

test "a gray edge along any row or column stays sharp and gray, even at the frame's rim" (
  width: SmallSide,
  height: SmallSide,
  pattern: Pattern,
  before: u16,
  after: u16,
) {
  edge = 1 + Sim.below(width - 1)
  expect_sharp_stripes(
    List.filled_by(width, x => if x < edge { before } else { after }),
    height,
    pattern,
  )
}

test "any number of gray edges stay sharp and gray, however close together" (
  width: SmallSide,
  height: SmallSide,
  pattern: Pattern,
  grays: [u16; 3],
) {
  expect_sharp_stripes(List.filled_by(width, _ => grays[Sim.below(3)]), height, pattern)
}

// These look just as smooth across their edges as along them. So do the narrow frames, once they're
// mirrored.
test "gray stripes that repeat every two or four pixels stay gray" {
  pattern = each(Pattern.all)
  expect_sharp_stripes([0, 1], 2, pattern)
  expect_sharp_stripes([40_000, 300, 300], 5, pattern)
  expect_sharp_stripes(
    List.filled_by(16, x => if x % 2 == 0 { u16(9000) } else { 500 }),
    8,
    pattern,
  )
  expect_sharp_stripes(
    List.filled_by(16, x => if x % 4 == 0 { u16(9000) } else { 500 }),
    8,
    pattern,
  )
}

// A sensor's readings are whole numbers, so under real gains a gray is never quite gray. Here one
// step of red is 35 levels.
test "fine gray stripes stay gray under daylight gains" {
  (bright, dark): (Readings, Readings) = ([1376, 2819, 1786], [251, 458, 310])
  (width, period) = each((16, 2), (16, 4), (2, 2), (3, 4))
  camera = daylight_camera(width, 8, :rggb)
  samples = camera.shoot((x, _) => if x % period == 0 { bright } else { dark })
  for i, level in developed(camera.mosaic(samples)).values {
    gray = if i / 3 % width % period == 0 { 45_875 } else { 6554 }
    expect (level - gray).abs() <= 35
  }
}

// A gain in hundredths, over the range that white balance calls for.
type Percent = Int where 100 <= it <= 400

// How far apart two levels look.
fn tones_apart(a: F32, b: F32) -> F32 { (a.sqrt() - b.sqrt()).abs() }

// The wrong direction gives an error as large as the stripes' contrast, however clean the samples.
test "gray stripes have no more false color than noise accounts for, whatever the gains" (
  seed: u16,
  width: SmallSide,
  height: SmallSide,
  pattern: Pattern,
  percents: [Percent; 3],
  is_upright: Bool,
) {
  var rng = random.new(seed), grays = List<F32>()
  for _ in 0..2 + Sim.below(5) { grays.push(F32(3000 + rng.below(60_000))) }
  scene = List.filled_by(width * height, i => {
    grays[(if is_upright { i % width } else { i / width }) % grays.size]
  })

  gains = percents.map(percent => F32(percent) / 100.0)
  camera = daylight_camera(width, height, pattern, Gains {
    red: gains[0],
    green: gains[1],
    blue: gains[2],
  })

  range = F32(camera.white_level - camera.black_level)
  jitter = sim.one_of([0, 1, 4])
  var samples = List<u16>(), worst_noise: F32 = 0.0
  for i, gray in scene {
    (x, y) = (i % width, i / width)
    gain = gains[camera.color_at(x, y)]
    above = (gray / 65_535.0 * range / gain).round().to_int() else panic("it's finite")
    sample = camera.black_level + above + rng.below(2 * jitter + 1) - jitter
    samples.push(u16(sample))
    worst_noise = max(worst_noise, tones_apart(level_of(camera, x, y, sample), gray))
  }

  // Stripes that are very faint can't be told from the noise, so there's room for those.
  for i, level in developed(camera.mosaic(samples)).values {
    expect tones_apart(F32(level), scene[i / 3]) <= 20.0 * worst_noise
  }
}
