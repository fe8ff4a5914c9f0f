// Compares finished pictures of gray stripes that lean, or run along a diagonal, with the scenes
// that they were shot from.

import math { pi, tau }
import random
import /frame { Pattern }
import /picture { Crop }
import ./helpers/camera {
  Camera, Surface, ink, large_camera, medium_camera, mid_gray, paper, for_each_color,
}
import ./helpers/drawn { any_camera }
import ./helpers/pictures { distance, finished, finished_crop, shrunk_by }

const twill = [ink, mid_gray, paper, mid_gray]

test "smooth gray stripes along a diagonal stay gray, at full size and shrunk" {
  (slope, start) = each((1, 0), (1, 1), (-1, 24))
  samples = medium_camera.shoot((x, y) => twill[(x + slope * y + start) % 4].readings)
  mosaic = medium_camera.mosaic(samples)

  picture = finished(mosaic)
  for y in 8..16 {
    for x in 8..16 {
      expect distance(picture.at(x, y), twill[(x + slope * y + start) % 4].bytes) <= 2
    }
  }

  shrunk = finished_crop(mosaic, shrunk_by(4), Crop { x: 2, y: 2, width: 2, height: 2 })
  for pixel in shrunk.values.chunks(3) { expect distance(pixel, mid_gray.bytes) <= 2 }
}

// A gray whose level is this share of full brightness, with its byte by sRGB's formula.
fn Camera.gray(self, share: F64) -> Surface {
  readings = for_each_color(color => {
    gain = [@gains.red, @gains.green, @gains.blue][color]
    256 + ((share * 3839.0 / F64(gain)).round().to_int() else panic("it's finite"))
  })

  curved = if share <= 0.0031308 { 12.92 * share } else { 1.055 * share.pow(1.0 / 2.4) - 0.055 }
  Surface { readings, bytes: [u8((255.0 * curved).round()); 3] }
}

test "any gray wave that repeats every four pixels along a diagonal stays gray" (seed: u16) {
  var rng = random.new(seed)
  for slope in [1, -1] {
    camera = any_camera(edit rng, 20 + rng.below(4), 20 + rng.below(4))

    // Many of the waves reach black or full brightness, or start on a pixel.
    high = [1.0, rng.float(), rng.float().powi(4)][rng.below(3)]
    low = [0.0, high * rng.float()][rng.below(2)]
    start = [F64(rng.below(4)), 4.0 * rng.float()][rng.below(2)]
    wave = List.filled_by(4, step => {
      camera.gray(low + (high - low) * (1.0 + ((F64(step) + start) * pi / 2.0).sin()) / 2.0)
    })

    samples = camera.shoot((x, y) => wave[(x + slope * y).floor_mod(4)].readings)
    picture = finished(camera.mosaic(samples))
    for y in 8..camera.height - 8 {
      for x in 8..camera.width - 8 {
        pixel = picture.at(x, y)
        expect distance(pixel, wave[(x + slope * y).floor_mod(4)].bytes) <= 2
        expect tint(pixel) <= 2
      }
    }
  }
}

// Their readings look like lines of many colors that run the other way.
test "the finest gray stripes stay gray as they fade, or lean by a few degrees" {
  (lean, fade) = each((0.0, 0.03), (0.02, 0.0), (0.05, 0.0))
  camera = Camera { ..medium_camera, pattern: each(Pattern.all) }
  grays = List.filled_by(24 * 24, i => {
    (x, y) = (F64(i % 24), F64(i / 24))
    camera.gray((0.4 + 0.3 * ((x + lean * y) * pi).cos()) * (1.0 - fade * y))
  })

  samples = camera.shoot((x, y) => grays[y * 24 + x].readings)
  picture = finished(camera.mosaic(samples))
  for y in 6..18 {
    for x in 0..24 {
      expect distance(picture.at(x, y), grays[y * 24 + x].bytes) <= 2
    }
  }
}

// Gray stripes whose share of full brightness is a cosine. It goes through `across` cycles for each
// column and `down` for each row, from `start` cycles at the frame's top left pixel.
data Wave { across: F64, down: F64, mean: F64 = 0.35, swing: F64 = 0.15, start: F64 = 0.0 }

fn Camera.shoot_wave(self, wave: Wave) -> List<u16> {
  @shoot((x, y) => {
    cycles = wave.start + wave.across * F64(x) + wave.down * F64(y)
    @gray(wave.mean + wave.swing * (tau * cycles).cos()).readings
  })
}

// How far apart a pixel's highest and lowest bytes are.
fn tint(pixel: [u8]) -> Int { distance(pixel, [pixel[1], pixel[2], pixel[0]]) }

// The strongest tint that's 8 pixels or more from the frame's edge.
fn Camera.worst_tint(self, wave: Wave) -> Int {
  samples = @shoot_wave(wave)
  picture = finished(@mosaic(samples))
  var worst = 0
  for y in 8..@height - 8 {
    for x in 8..@width - 8 { worst = max(worst, tint(picture.at(x, y))) }
  }

  worst
}

// It repeats every 2.3 pixels, and leans by 16 degrees.
const weave = Wave { across: 0.42, down: 0.12 }

test "a fine gray weave that leans keeps its levels" {
  samples = large_camera.shoot_wave(weave)
  expect samples[..4] == [1216, 1095, 1082, 1563]

  picture = finished(large_camera.mosaic(samples))
  expect distance(picture.at(16, 16), [138; 3]) <= 10
  expect distance(picture.at(16, 18), [181; 3]) <= 10
}

test "a fine gray weave stays gray whichever way it leans, in any pattern" {
  (across, down) = each((0.42, 0.12), (0.42, -0.12), (0.12, 0.42), (-0.12, 0.42))
  camera = Camera { ..large_camera, pattern: each(Pattern.all) }
  expect camera.worst_tint(Wave { across, down }) <= 10
}

test "a fine gray weave stays gray if it leans by 28 degrees, or is faint" {
  wave = each(Wave { across: 0.38, down: 0.2 }, Wave { ..weave, swing: 0.05 })
  expect large_camera.worst_tint(wave) <= 10
}

test "three counts of noise put no bands in a fine gray weave" (seed: u16) {
  expect Camera { ..large_camera, jitter: 3, seed }.worst_tint(weave) <= 10
}

test "a fine gray weave has no bands once it's shrunk" {
  samples = large_camera.shoot_wave(weave)
  crop = Crop { x: 2, y: 2, width: 4, height: 4 }
  shrunk = finished_crop(large_camera.mosaic(samples), shrunk_by(4), crop)
  for pixel in shrunk.values.chunks(3) { expect tint(pixel) <= 5 }
}

// A wave between two shares of full brightness, which repeats every 2.25 to 8 pixels and runs
// within 30 degrees of a row or a column. Many are as fine as that, or lean as far.
fn any_leaning_wave(edit rng: random.Rng, low: F64, high: F64) -> Wave {
  period = 2.25 + [0.0, 0.35, 1.75, 5.75][rng.below(4)] * rng.float()
  degrees = min(30.0, 36.0 * rng.float()) * [1.0, -1.0][rng.below(2)]
  angle = (degrees + [0.0, 90.0][rng.below(2)]).to_radians()
  Wave {
    across: angle.cos() / period,
    down: angle.sin() / period,
    mean: (low + high) / 2.0,
    swing: (high - low) / 2.0,
    start: rng.float(),
  }
}

fn any_large_camera(edit rng: random.Rng, jitter: Int) -> Camera {
  Camera { ..large_camera, pattern: Pattern.all[rng.below(4)], jitter, seed: rng.below(1 << 32) }
}

test "any fine gray wave stays gray as it leans, with or without noise" (seed: u16) {
  var rng = random.new(seed)
  for jitter in [0, 3] {
    camera = any_large_camera(edit rng, jitter)
    (a, b) = (0.2 + 0.3 * rng.float(), 0.2 + 0.3 * rng.float())
    expect camera.worst_tint(any_leaning_wave(edit rng, min(a, b), max(a, b))) <= 10
    expect camera.worst_tint(any_leaning_wave(edit rng, 0.2, 0.5)) <= 10
  }
}

// A strong wave's tones have harmonics that are too fine for the sensor, so some tint is left, and
// more as the wave's dark side nears black. These are the limits that README.md promises.
test "a strong gray wave that leans has no more tint than its strength accounts for" (seed: u16) {
  var rng = random.new(seed)
  for (low, high, limit) in [(0.1, 0.7, 26), (0.05, 0.95, 50), (0.0, 1.0, 87)] {
    camera = any_large_camera(edit rng, 3 * rng.below(2))
    expect camera.worst_tint(any_leaning_wave(edit rng, low, high)) <= limit
  }
}
