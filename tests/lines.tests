// Compares finished pictures of colored lines with the scenes that they were shot from. Unlike the
// plain version and the model, a scene shares none of the library's rules.

import random
import /frame { Pattern, reflect }
import ./helpers/camera {
  Camera, Readings, Surface, ink, large_camera, light_gray, medium_camera, ochre, sky, yellow,
  for_each_color,
}
import ./helpers/drawn { any_camera }
import ./helpers/pictures { distance, finished, surface_of }

// Shoots lines along the columns, or else along the rows, and returns each line's pixels.
fn Camera.shoot_lines(
  self,
  is_upright: Bool,
  surface_at: fn(Int) -> Surface,
) -> List<List<List<u8>>> {
  samples = @shoot((x, y) => surface_at(if is_upright { x } else { y }).readings)
  picture = finished(@mosaic(samples))
  if is_upright {
    List.filled_by(@width, x => List.filled_by(@height, y => copy picture.at(x, y)))
  } else {
    List.filled_by(@height, y => List.filled_by(@width, x => copy picture.at(x, y)))
  }
}

fn expect_color(line: [List<u8>], surface: Surface, tolerance: Int = 2) {
  for pixel in line { expect distance(pixel, surface.bytes) <= tolerance }
}

fn two_bars(at: Int) -> Surface {
  if at == 7 or at == 11 { ink } else { sky }
}

fn ochre_line(at: Int) -> Surface {
  if 8 <= at <= 10 { ochre } else { light_gray }
}

test "the sky between two gray bars isn't dotted" {
  camera = each(medium_camera, large_camera)
  expect_color(camera.shoot_lines(each(true, false), two_bars)[9], sky)
}

test "no gap in a railing is dotted" {
  lines = medium_camera.shoot_lines(each(true, false), at => if at % 4 == 3 { ink } else { sky })
  for at in [5, 9, 13, 17, 21] { expect_color(lines[at], sky) }
}

test "the middle of an ochre line is ochre" {
  expect_color(medium_camera.shoot_lines(true, ochre_line)[9], ochre)
}

test "the last column has its color, when an edge is two pixels from the frame's side" {
  expect_color(
    medium_camera.shoot_lines(true, x => if x >= 22 { ochre } else { light_gray })[23],
    ochre,
  )
}

test "the middle of a yellow bar is yellow" {
  expect_color(
    medium_camera.shoot_lines(true, x => if x % 5 >= 3 { light_gray } else { yellow })[11],
    yellow,
  )
}

test "three counts of noise don't dot the sky between bars, or the ochre line" (seed: u16) {
  for clean in [medium_camera, large_camera] {
    camera = Camera { ..clean, jitter: 3, seed }
    expect_color(camera.shoot_lines(true, two_bars)[9], sky, tolerance: 5)
    expect_color(camera.shoot_lines(true, ochre_line)[9], ochre, tolerance: 5)
  }
}

test "the fringe between a red and a yellow is the same all the way down" {
  samples = Camera {}.shoot((x, _) => if x <= 5 { [1630, 256, 256] } else { [1630, 3004, 256] })
  picture = finished(Camera {}.mosaic(samples))
  for y in 0..12 {
    expect picture.at(4, y) == [220, 0, 0] and picture.at(5, y) == [117, 0, 0]
    expect picture.at(6, y) == [220, 220, 117] and picture.at(7, y) == [220, 220, 0]
  }
}

// A color of any brightness, which may be black or clipped in some of its readings.
fn any_readings(edit rng: random.Rng, least: Int) -> Readings {
  for_each_color(color => (least - 200 + rng.below([2300, 4200, 2800][color])).clamp(least, 4095))
}

// Two colors that are unrelated, or alike, or the same in some of their readings.
fn any_two_surfaces(edit rng: random.Rng, camera: Camera, least: Int) -> [Surface; 2] {
  first = any_readings(edit rng, least)
  var second = any_readings(edit rng, least)
  for color in 0..3 {
    match rng.below(4) {
      0 => second[color] = first[color]
      1 => second[color] += (first[color] - second[color]) * 9 / 10
      else => {}
    }
  }

  [surface_of(camera, first), surface_of(camera, second)]
}

// Gives each line one of two colors, at random or in a short run that repeats.
fn any_lines(edit rng: random.Rng, count: Int) -> List<Int> {
  var run = List<Int>()
  for _ in 0..3 + rng.below(if rng.below(2) == 0 { 5 } else { count }) { run.push(rng.below(2)) }
  List.filled_by(count, at => run[at % run.size])
}

// Says whether a line is among nine that take turns, whose readings fit either direction.
fn is_in_finest_stripes(colors: [Int], at: Int) -> Bool {
  for first in at - 8..=at {
    run = List.filled_by(9, i => colors[reflect(first + i, colors.size)])
    if [0, 1, 2, 3, 4, 5, 6, 7].all(i => run[i] != run[i + 1]) { return true }
  }

  false
}

fn matches_its_neighbors(colors: [Int], at: Int) -> Bool {
  [at - 1, at + 1].all(beside => colors[reflect(beside, colors.size)] == colors[at])
}

test "lines in any two colors are even, and true where their neighbors match them" (seed: u16) {
  var rng = random.new(seed)
  for is_upright in [true, false, true, false] {
    camera = any_camera(edit rng, 8 + rng.below(17), 8 + rng.below(17))
    surfaces = any_two_surfaces(edit rng, camera, 256)
    colors = any_lines(edit rng, if is_upright { camera.width } else { camera.height })
    for at, line in camera.shoot_lines(is_upright, at => surfaces[colors[at]]) {
      if is_in_finest_stripes(colors, at) { continue }
      for a in line { expect line.all(b => distance(a, b) <= 2) }
      if matches_its_neighbors(colors, at) { expect_color(line, surfaces[colors[at]]) }
    }
  }
}

// The mean of a line's even pixels, or of its odd ones.
fn mean_of_alternate(line: [List<u8>], first: Int) -> [u8; 3] {
  pairs = line.size / 2
  for_each_color(color => {
    u8((line.chunks(2).map(pair => Int(pair[first][color])).sum() + pairs / 2) / pairs)
  })
}

// Noise averages out along a line, and dots don't. The readings are at least 50 counts above black,
// since any nearer, the noise alone moves the mean.
test "three counts of noise put no dots in lines of any two colors" (seed: u16) {
  var rng = random.new(seed)
  for (is_upright, width, height) in [(true, 14, 48), (false, 48, 14)] {
    camera = Camera { ..any_camera(edit rng, width, height), jitter: 3 }
    surfaces = any_two_surfaces(edit rng, camera, 306)
    colors = any_lines(edit rng, 14)
    for at, line in camera.shoot_lines(is_upright, at => surfaces[colors[at]]) {
      if is_in_finest_stripes(colors, at) { continue }
      (even, odd) = (mean_of_alternate(line, 0), mean_of_alternate(line, 1))
      expect distance(even, odd) <= 2
      if matches_its_neighbors(colors, at) {
        expect distance(even, surfaces[colors[at]].bytes) <= 2
      }
    }
  }
}

// Noise takes its green in and out of full brightness, and the gains clip its red and blue.
const barely_white = Surface { readings: [2300, 4095, 2800], bytes: [255, 255, 255] }

test "noise doesn't speckle the edge of a white that's only just saturated" (seed: u16) {
  (is_upright, edge) = (each(true, false), each(11, 12))
  lines = Camera { ..medium_camera, jitter: 3, seed }.shoot_lines(is_upright, at => if at < edge {
    ochre
  } else {
    barely_white
  })

  for a in lines[edge] { expect lines[edge].all(b => distance(a, b) <= 5) }
}

// Only the tones' bends tell which way it runs, so a cure for fine gray stripes may harm it. Its
// bars' fringes make a pixel's mean error up to about 10, and dots would make it over 30.
test "a railing that leans isn't dotted" {
  (slope, is_upright) = (each(0.04, -0.1, 0.2, -0.3, 0.4), each(true, false))
  camera = Camera { ..large_camera, pattern: each(Pattern.all) }

  // A pixel may have any number of eighths of a bar in it.
  shades = List.filled_by(9, eighths => {
    surface_of(camera, for_each_color(color => {
      (eighths * ink.readings[color] + (8 - eighths) * sky.readings[color]) / 8
    }))
  })

  scene = List.filled_by(32 * 32, i => {
    (across, along) = if is_upright { (i % 32, i / 32) } else { (i / 32, i % 32) }
    start = 8 * across + Int((8.0 * slope * F64(along)).round())
    shades[List.filled_by(8, k => (start + k).floor_mod(32)).count(at => at < 8)]
  })

  samples = camera.shoot((x, y) => scene[y * 32 + x].readings)
  picture = finished(camera.mosaic(samples))
  var total = 0
  for y in 8..24 {
    for x in 8..24 { total += distance(picture.at(x, y), scene[y * 32 + x].bytes) }
  }

  expect total <= 11 * 256
}
