// Compares finished pictures with the scenes that they were shot from. Unlike the plain version and
// the model, a scene shares none of the library's rules.

import math { pi, tau }
import random
import ./balance { Gains }
import ./frame { Pattern, reflect }
import ./picture { Crop }
import ./tests/helpers/camera {
  Camera, Readings, Surface, ink, large_camera, light_gray, medium_camera, mid_gray, ochre, paper,
  sky, yellow,
}
import ./tests/helpers/pictures { distance, finished, finished_crop, shrunk_by }

fn for_each_color<T>(value: fn(Int) -> T) -> [T; 3] { [value(0), value(1), value(2)] }

// Shoots lines along the columns, or else along the rows, and returns each line's pixels.
fn Camera.shoot_lines(
  self,
  is_upright: Bool,
  surface_of: fn(Int) -> Surface,
) -> List<List<List<u8>>> {
  samples = @shoot((x, y) => surface_of(if is_upright { x } else { y }).readings)
  picture = finished(@mosaic(samples))
  if is_upright {
    List.filled_by(@width, x => List.filled_by(@height, y => copy picture.at(x, y)))
  } else {
    List.filled_by(@height, y => List.filled_by(@width, x => copy picture.at(x, y)))
  }
}

fn expect_color(line: [List<u8>], surface: Surface, tolerance: Int = 2) {
  for pixel in line { expect distance(pixel, surface.bytes) <= tolerance }
}

fn two_bars(at: Int) -> Surface {
  if at == 7 or at == 11 { ink } else { sky }
}

fn ochre_line(at: Int) -> Surface {
  if 8 <= at <= 10 { ochre } else { light_gray }
}

test "the sky between two gray bars isn't dotted" {
  expect_color(medium_camera.shoot_lines(each(true, false), two_bars)[9], sky)
}

test "nor is any gap in a railing" {
  lines = medium_camera.shoot_lines(each(true, false), at => if at % 4 == 3 { ink } else { sky })
  for at in [5, 9, 13, 17, 21] { expect_color(lines[at], sky) }
}

test "the middle of an ochre line is ochre" {
  expect_color(medium_camera.shoot_lines(true, ochre_line)[9], ochre)
}

test "so is the last column, when an edge is two pixels from the frame's side" {
  expect_color(
    medium_camera.shoot_lines(true, x => if x >= 22 { ochre } else { light_gray })[23],
    ochre,
  )
}

test "the middle of a yellow bar is yellow" {
  expect_color(
    medium_camera.shoot_lines(true, x => if x % 5 >= 3 { light_gray } else { yellow })[11],
    yellow,
  )
}

test "three counts of noise don't dot the sky between bars, or the ochre line" (seed: u16) {
  camera = Camera { ..medium_camera, jitter: 3, seed }
  expect_color(camera.shoot_lines(true, two_bars)[9], sky, tolerance: 5)
  expect_color(camera.shoot_lines(true, ochre_line)[9], ochre, tolerance: 5)
}

// A color of any brightness, which may be black or clipped in some of its readings.
fn any_readings(edit rng: random.Rng, least: Int) -> Readings {
  for_each_color(color => (least - 200 + rng.below([2300, 4200, 2800][color])).clamp(least, 4095))
}

// Two colors that are unrelated, or alike, or the same in some of their readings.
fn any_two_surfaces(edit rng: random.Rng, camera: Camera, least: Int) -> [Surface; 2] {
  first = any_readings(edit rng, least)
  var second = any_readings(edit rng, least)
  for color in 0..3 {
    match rng.below(4) {
      0 => second[color] = first[color]
      1 => second[color] += (first[color] - second[color]) * 9 / 10
      else => {}
    }
  }

  [camera.surface(first), camera.surface(second)]
}

// A flat area shows what color some readings are.
fn Camera.surface(self, readings: Readings) -> Surface {
  small = Camera { ..self, width: 2, height: 2, jitter: 0 }
  samples = small.shoot((_, _) => readings)
  bytes = finished(small.mosaic(samples)).values
  Surface { readings, bytes: [bytes[0], bytes[1], bytes[2]] }
}

fn any_camera(edit rng: random.Rng, width: Int, height: Int) -> Camera {
  gains = [15, 3, 15].map(spread => 1.0 + F32(rng.below(spread)) / 10.0)
  Camera {
    width,
    height,
    pattern: Pattern.all[rng.below(4)],
    gains: Gains { red: gains[0], green: gains[1], blue: gains[2] },
    seed: rng.below(1 << 32),
  }
}

// Gives each line one of two colors, at random or in a short run that repeats.
fn any_lines(edit rng: random.Rng, count: Int) -> List<Int> {
  var run = List<Int>()
  for _ in 0..3 + rng.below(if rng.below(2) == 0 { 5 } else { count }) { run.push(rng.below(2)) }
  List.filled_by(count, at => run[at % run.size])
}

// Says whether a line is among nine that take turns, whose readings fit either direction.
fn is_in_finest_stripes(colors: [Int], at: Int) -> Bool {
  for first in at - 8..=at {
    run = List.filled_by(9, i => colors[reflect(first + i, colors.size)])
    if [0, 1, 2, 3, 4, 5, 6, 7].all(i => run[i] != run[i + 1]) { return true }
  }

  false
}

fn matches_its_neighbors(colors: [Int], at: Int) -> Bool {
  [at - 1, at + 1].all(beside => colors[reflect(beside, colors.size)] == colors[at])
}

test "lines in any two colors are even, and true where their neighbors match them" (seed: u16) {
  var rng = random.new(seed)
  for is_upright in [true, false, true, false] {
    camera = any_camera(edit rng, 8 + rng.below(17), 8 + rng.below(17))
    surfaces = any_two_surfaces(edit rng, camera, 256)
    colors = any_lines(edit rng, if is_upright { camera.width } else { camera.height })
    for at, line in camera.shoot_lines(is_upright, at => surfaces[colors[at]]) {
      if is_in_finest_stripes(colors, at) { continue }
      for a in line { expect line.all(b => distance(a, b) <= 2) }
      if matches_its_neighbors(colors, at) { expect_color(line, surfaces[colors[at]]) }
    }
  }
}

// The mean of a line's even pixels, or of its odd ones.
fn mean_of_alternate(line: [List<u8>], first: Int) -> [u8; 3] {
  pairs = line.size / 2
  for_each_color(color => {
    u8((line.chunks(2).map(pair => Int(pair[first][color])).sum() + pairs / 2) / pairs)
  })
}

// Noise averages out along a line, and dots don't. The readings are at least 50 counts above black,
// since any nearer, the noise alone moves the mean.
test "three counts of noise put no dots in lines of any two colors" (seed: u16) {
  var rng = random.new(seed)
  for (is_upright, width, height) in [(true, 14, 48), (false, 48, 14)] {
    camera = Camera { ..any_camera(edit rng, width, height), jitter: 3 }
    surfaces = any_two_surfaces(edit rng, camera, 306)
    colors = any_lines(edit rng, 14)
    for at, line in camera.shoot_lines(is_upright, at => surfaces[colors[at]]) {
      if is_in_finest_stripes(colors, at) { continue }
      (even, odd) = (mean_of_alternate(line, 0), mean_of_alternate(line, 1))
      expect distance(even, odd) <= 2
      if matches_its_neighbors(colors, at) {
        expect distance(even, surfaces[colors[at]].bytes) <= 2
      }
    }
  }
}

// Noise takes its green in and out of full brightness, and the gains clip its red and blue.
const barely_white = Surface { readings: [2300, 4095, 2800], bytes: [255, 255, 255] }

test "noise doesn't speckle the edge of a white that's only just saturated" (seed: u16) {
  (is_upright, edge) = (each(true, false), each(11, 12))
  lines = Camera { ..medium_camera, jitter: 3, seed }.shoot_lines(is_upright, at => if at < edge {
    ochre
  } else {
    barely_white
  })

  for a in lines[edge] { expect lines[edge].all(b => distance(a, b) <= 5) }
}

const twill = [ink, mid_gray, paper, mid_gray]

test "smooth gray stripes along a diagonal stay gray, at full size and shrunk" {
  (slope, start) = each((1, 0), (1, 1), (-1, 24))
  samples = medium_camera.shoot((x, y) => twill[(x + slope * y + start) % 4].readings)
  mosaic = medium_camera.mosaic(samples)

  picture = finished(mosaic)
  for y in 8..16 {
    for x in 8..16 {
      expect distance(picture.at(x, y), twill[(x + slope * y + start) % 4].bytes) <= 2
    }
  }

  shrunk = finished_crop(mosaic, shrunk_by(4), Crop { x: 2, y: 2, width: 2, height: 2 })
  for pixel in shrunk.values.chunks(3) { expect distance(pixel, mid_gray.bytes) <= 2 }
}

// A gray whose level is this share of full brightness, with its byte by sRGB's formula.
fn Camera.gray(self, share: F64) -> Surface {
  readings = for_each_color(color => {
    gain = [@gains.red, @gains.green, @gains.blue][color]
    256 + ((share * 3839.0 / F64(gain)).round().to_int() else panic("it's finite"))
  })

  curved = if share <= 0.0031308 { 12.92 * share } else { 1.055 * share.pow(1.0 / 2.4) - 0.055 }
  Surface { readings, bytes: [u8((255.0 * curved).round()); 3] }
}

test "any gray wave that repeats every four pixels along a diagonal stays gray" (seed: u16) {
  var rng = random.new(seed)
  for slope in [1, -1] {
    camera = any_camera(edit rng, 20 + rng.below(4), 20 + rng.below(4))

    // Many of the waves reach black or full brightness, or start on a pixel.
    high = [1.0, rng.float(), rng.float().powi(4)][rng.below(3)]
    low = [0.0, high * rng.float()][rng.below(2)]
    start = [F64(rng.below(4)), 4.0 * rng.float()][rng.below(2)]
    wave = List.filled_by(4, step => {
      camera.gray(low + (high - low) * (1.0 + ((F64(step) + start) * pi / 2.0).sin()) / 2.0)
    })

    samples = camera.shoot((x, y) => wave[(x + slope * y).floor_mod(4)].readings)
    picture = finished(camera.mosaic(samples))
    for y in 8..camera.height - 8 {
      for x in 8..camera.width - 8 {
        pixel = picture.at(x, y)
        expect distance(pixel, wave[(x + slope * y).floor_mod(4)].bytes) <= 2
        expect tint(pixel) <= 2
      }
    }
  }
}

// Their readings look like lines of many colors that run the other way.
test "the finest gray stripes stay gray as they fade, or lean by a few degrees" {
  (lean, fade) = each((0.0, 0.03), (0.02, 0.0), (0.05, 0.0))
  camera = Camera { ..medium_camera, pattern: each(Pattern.all) }
  grays = List.filled_by(24 * 24, i => {
    (x, y) = (F64(i % 24), F64(i / 24))
    camera.gray((0.4 + 0.3 * ((x + lean * y) * pi).cos()) * (1.0 - fade * y))
  })

  samples = camera.shoot((x, y) => grays[y * 24 + x].readings)
  picture = finished(camera.mosaic(samples))
  for y in 6..18 {
    for x in 0..24 {
      expect distance(picture.at(x, y), grays[y * 24 + x].bytes) <= 2
    }
  }
}

// Gray stripes whose share of full brightness is a cosine. It goes through `across` cycles for each
// column and `down` for each row, from `start` cycles at the frame's top left pixel.
data Wave { across: F64, down: F64, mean: F64 = 0.35, swing: F64 = 0.15, start: F64 = 0.0 }

fn Camera.shoot_wave(self, wave: Wave) -> List<u16> {
  @shoot((x, y) => {
    cycles = wave.start + wave.across * F64(x) + wave.down * F64(y)
    @gray(wave.mean + wave.swing * (tau * cycles).cos()).readings
  })
}

// How far apart a pixel's highest and lowest bytes are.
fn tint(pixel: [u8]) -> Int { distance(pixel, [pixel[1], pixel[2], pixel[0]]) }

// The strongest tint that's 8 pixels or more from the frame's edge.
fn Camera.worst_tint(self, wave: Wave) -> Int {
  samples = @shoot_wave(wave)
  picture = finished(@mosaic(samples))
  var worst = 0
  for y in 8..@height - 8 {
    for x in 8..@width - 8 { worst = max(worst, tint(picture.at(x, y))) }
  }

  worst
}

// It repeats every 2.3 pixels, and leans by 16 degrees.
const weave = Wave { across: 0.42, down: 0.12 }

test "a fine gray weave that leans keeps its levels" {
  samples = large_camera.shoot_wave(weave)
  expect samples[..4] == [1216, 1095, 1082, 1563]

  picture = finished(large_camera.mosaic(samples))
  expect distance(picture.at(16, 16), [138; 3]) <= 10
  expect distance(picture.at(16, 18), [181; 3]) <= 10
}

test "it stays gray whichever way it leans, in any pattern" {
  (across, down) = each((0.42, 0.12), (0.42, -0.12), (0.12, 0.42), (-0.12, 0.42))
  camera = Camera { ..large_camera, pattern: each(Pattern.all) }
  expect camera.worst_tint(Wave { across, down }) <= 10
}

test "it stays gray if it leans by 28 degrees, or is faint" {
  wave = each(Wave { across: 0.38, down: 0.2 }, Wave { ..weave, swing: 0.05 })
  expect large_camera.worst_tint(wave) <= 10
}

test "three counts of noise put no bands in it" (seed: u16) {
  expect Camera { ..large_camera, jitter: 3, seed }.worst_tint(weave) <= 10
}

test "it has no bands once it's shrunk" {
  samples = large_camera.shoot_wave(weave)
  crop = Crop { x: 2, y: 2, width: 4, height: 4 }
  shrunk = finished_crop(large_camera.mosaic(samples), shrunk_by(4), crop)
  for pixel in shrunk.values.chunks(3) { expect tint(pixel) <= 5 }
}

// A wave between two shares of full brightness, which repeats every 2.25 to 8 pixels and runs
// within 30 degrees of a row or a column. Many are as fine as that, or lean as far.
fn any_leaning_wave(edit rng: random.Rng, low: F64, high: F64) -> Wave {
  period = 2.25 + [0.0, 0.35, 1.75, 5.75][rng.below(4)] * rng.float()
  degrees = min(30.0, 36.0 * rng.float()) * [1.0, -1.0][rng.below(2)]
  angle = (degrees + [0.0, 90.0][rng.below(2)]).to_radians()
  Wave {
    across: angle.cos() / period,
    down: angle.sin() / period,
    mean: (low + high) / 2.0,
    swing: (high - low) / 2.0,
    start: rng.float(),
  }
}

fn any_large_camera(edit rng: random.Rng, jitter: Int) -> Camera {
  Camera { ..large_camera, pattern: Pattern.all[rng.below(4)], jitter, seed: rng.below(1 << 32) }
}

test "any fine gray wave stays gray as it leans, with or without noise" (seed: u16) {
  var rng = random.new(seed)
  for jitter in [0, 3] {
    camera = any_large_camera(edit rng, jitter)
    (a, b) = (0.2 + 0.3 * rng.float(), 0.2 + 0.3 * rng.float())
    expect camera.worst_tint(any_leaning_wave(edit rng, min(a, b), max(a, b))) <= 10
    expect camera.worst_tint(any_leaning_wave(edit rng, 0.2, 0.5)) <= 10
  }
}

// A strong wave's tones have harmonics that are too fine for the sensor, so some tint is left. Each
// limit is the worst that the library gave when it judged directions by their gaps alone.
test "a stronger one has no more tint than its strength accounts for" (seed: u16) {
  var rng = random.new(seed)
  for (low, high, limit) in [(0.1, 0.7, 26), (0.05, 0.95, 50), (0.0, 1.0, 87)] {
    camera = any_large_camera(edit rng, 3 * rng.below(2))
    expect camera.worst_tint(any_leaning_wave(edit rng, low, high)) <= limit
  }
}

test "the sky between two bars keeps its color in a frame of that size" (seed: u16) {
  expect_color(large_camera.shoot_lines(true, two_bars)[9], sky)
  noisy = Camera { ..large_camera, jitter: 3, seed }
  expect_color(noisy.shoot_lines(true, two_bars)[9], sky, tolerance: 5)
}

// Only the tones' bends tell which way it runs, so a cure for fine gray stripes may harm it. Its
// bars' fringes make a pixel's mean error up to about 10, and dots would make it over 30.
test "a railing that leans isn't dotted" {
  (slope, is_upright) = (each(0.04, -0.1, 0.2, -0.3, 0.4), each(true, false))
  camera = Camera { ..large_camera, pattern: each(Pattern.all) }

  // A pixel may have any number of eighths of a bar in it.
  shades = List.filled_by(9, eighths => {
    camera.surface(for_each_color(color => {
      (eighths * ink.readings[color] + (8 - eighths) * sky.readings[color]) / 8
    }))
  })

  scene = List.filled_by(32 * 32, i => {
    (across, along) = if is_upright { (i % 32, i / 32) } else { (i / 32, i % 32) }
    start = 8 * across + Int((8.0 * slope * F64(along)).round())
    shades[List.filled_by(8, k => (start + k).floor_mod(32)).count(at => at < 8)]
  })

  samples = camera.shoot((x, y) => scene[y * 32 + x].readings)
  picture = finished(camera.mosaic(samples))
  var total = 0
  for y in 8..24 {
    for x in 8..24 { total += distance(picture.at(x, y), scene[y * 32 + x].bytes) }
  }

  expect total <= 11 * 256
}
