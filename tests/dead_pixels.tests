// Tests that dead pixels don't show, whatever they read. dead_in_highlights.tests has those that
// are taken as saturated.

import random
import sim
import /balance { Gains }
import /dead_list { Pixel }
import /demosaic { Mosaic }
import /frame { Pattern }
import /picture { Crop }
import ./helpers/camera { Camera, Readings, daylight_camera, glare, ink, paper, stuck }
import ./helpers/drawn { Gain, SmallSide, daylight_readings, scatter }
import ./helpers/exposure { camera_with_any_levels, expose, gains_to_try, level_of, lowest_full }
import ./helpers/pictures { developed, developed_crop }

test "what dead pixels read makes no difference" (
  seed: u16,
  width: SmallSide,
  height: SmallSide,
  pattern: Pattern,
  stuck_at: u16,
) {
  samples = daylight_readings(seed, width * height)
  for tenths in [1, 6, 30] {
    dead_pixels = scatter(seed, width, height, width * height * tenths / 10)
    mosaic = daylight_camera(width, height, pattern).mosaic(samples, dead_pixels)
    expect developed(Mosaic { ..mosaic, samples: stuck(mosaic, stuck_at) }) == developed(mosaic)
  }
}

// A 12 by 12 RGGB frame. Each of `changes` is a column, a row and what that pixel reads instead.
fn drawing(
  ground: Readings,
  figure: Readings,
  is_figure: fn(Int, Int) -> Bool,
  changes: [(Int, Int, u16)] = [],
) -> List<u16> {
  var samples = Camera {}.shoot((x, y) => if is_figure(x, y) { figure } else { ground })
  for (x, y, sample) in changes { samples[y * 12 + x] = sample }
  samples
}

// Expects a pixel to have a color, and listing it as dead to change nothing in the picture.
fn expect_no_trace(samples: [u16], x: u32, y: u32, color: [u16; 3]) {
  rgb = developed(Camera {}.mosaic(samples, [Pixel { x, y }]))
  expect rgb.at(x, y) == color
  expect rgb == developed(Camera {}.mosaic(samples))
}

test "a dead pixel leaves no speck on or beside a thin upright line" {
  samples = drawing(paper.readings, ink.readings, (x, _) => x == 6)
  for y in [u32(6), 5] { expect_no_trace(samples, 6, y, [6828; 3]) }
  for x in [u32(4), 5, 8] { expect_no_trace(samples, x, 6, [40_970; 3]) }
}

test "a dead pixel leaves no speck in the middle of a line that's three pixels wide" {
  expect_no_trace(drawing(paper.readings, ink.readings, (x, _) => 4 <= x <= 6), 5, 5, [6828; 3])
}

test "a dead pixel leaves no speck on a level line with a little noise" {
  samples = drawing(paper.readings, ink.readings, (_, y) => y == 6, [(4, 6, 454), (8, 6, 458)])
  expect_no_trace(samples, 6, 6, [6828; 3])
}

test "a dead pixel leaves no speck on a red line over green" {
  samples = drawing([456, 1856, 756], [1456, 656, 506], (x, _) => 6 <= x <= 7)
  expect_no_trace(samples, 6, 6, [40_970, 6828, 3414])
}

test "a dead pixel leaves no speck on a line over a white that the gains clipped" {
  changes: [(Int, Int, u16); 6] = [
    (4, 6, 2200),
    (8, 6, 4000),
    (4, 4, 2500),
    (4, 8, 2500),
    (6, 4, 454),
    (6, 8, 458),
  ]
  expect_no_trace(drawing(glare.readings, ink.readings, (x, _) => x == 6, changes), 6, 6, [6828; 3])
}

test "a dead pixel leaves no speck on a diagonal line" {
  slope = each(1, -1)
  samples = drawing(paper.readings, ink.readings, (x, y) => (x - 6 - slope * (y - 6)).abs() <= 1)
  rgb = developed(Camera {}.mosaic(samples, [Pixel { x: 6, y: 6 }]))
  expect rgb.at(6, 6)[0] == 6828
}

test "a dead pixel leaves no notch in the straight rim of a highlight that the gains clipped" {
  samples = drawing(paper.readings, glare.readings, (x, _) => x >= 6, [
    (6, 4, 2200),
    (8, 6, 2200),
    (6, 8, 4000),
  ])
  expect_no_trace(samples, 6, 6, [65_535; 3])
}

test "a crop along a thin line has no speck, whatever its dead pixel reads" {
  samples = drawing(paper.readings, ink.readings, (x, _) => x == 6, [(6, 6, each(0, 65_535))])
  dead_pixels = [Pixel { x: 6, y: 6 }]
  mosaic = Camera {}.mosaic(samples, dead_pixels)
  expect developed_crop(mosaic, Crop { x: 6, y: 5, width: 1, height: 3 }).is_all([6828; 3])
}

// Paints stripes over the five-by-five square around a pixel. Along a stripe, each color has one
// level, though its readings vary where that's black or full brightness.
fn paint_stripes(edit rng: random.Rng, edit samples: [u16], camera: Camera, center: Pixel) {
  is_upright = rng.below(2) == 0
  parts = [rng.below(1000), rng.below(1000)]
  for across in -2..=2 {
    kinds = [rng.below(4), rng.below(4)]
    for along in -2..=2 {
      (dx, dy) = if is_upright { (across, along) } else { (along, across) }
      (x, y) = (center.x + dx, center.y + dy)
      (black, full) = (Int(camera.black_level), lowest_full(camera, x, y))
      kind = kinds[along.floor_mod(2)]
      samples[y * 12 + x] = u16(match kind {
        0 | 1 => black + (full - black) * parts[kind] / 1000
        2 => rng.below(black + 1)
        else => full + rng.below(65_536 - full)
      })
    }
  }
}

fn is_full_at(camera: Camera, samples: [u16], x: Int, y: Int) -> Bool {
  level_of(camera, x, y, samples[y * camera.width + x]) == 65_535.0
}

// This is for a pixel whose five-by-five square is otherwise live.
fn would_be_saturated(camera: Camera, samples: [u16], pixel: Pixel) -> Bool {
  steps = [(-1, -1), (0, -1), (1, -1), (-1, 0), (1, 0), (-1, 1), (0, 1), (1, 1)]
  is_green = camera.color_at(pixel.x, pixel.y) == 1
  steps.all(((dx, dy)) => is_full_at(camera, samples, pixel.x + dx, pixel.y + dy))
    and (is_green
      or steps.any(((dx, dy)) => is_full_at(camera, samples, pixel.x + 2 * dx, pixel.y + 2 * dy)))
}

// Outside its square there's noise, and there may be other dead pixels.
test "a lone dead pixel among stripes along rows or columns changes nothing in the picture" (
  seed: u16,
  pattern: Pattern,
  red: Gain,
  green: Gain,
  blue: Gain,
) {
  var rng = random.new(seed)
  lone = Pixel { x: u32(2 + rng.below(8)), y: u32(2 + rng.below(8)) }
  others = scatter(seed, 12, 12, sim.one_of([0, 20, 200]))
    .filter(pixel => (Int(pixel.x) - lone.x).abs() > 2 or (Int(pixel.y) - lone.y).abs() > 2)

  for gains in gains_to_try(Gains { red, green, blue }) {
    camera = camera_with_any_levels(pattern, gains)
    var samples = expose(seed, camera, (x, y) => (x * y + seed) % 5 == 0)
    paint_stripes(edit rng, edit samples, camera, lone)

    if would_be_saturated(camera, samples, lone) { continue }
    expect developed(camera.mosaic(samples, others + [lone]))
      == developed(camera.mosaic(samples, others))
  }
}

// The row and the column change just as much here.
test "a tie between a dead pixel's row and its column goes to the row" {
  (in_row, in_column, red): (u16, u16, u16) = each((1356, 1556, 37_556), (1556, 1356, 44_384))
  var samples = Camera {}.shoot((_, _) => paper.readings)
  for at in [4, 8] {
    (samples[6 * 12 + at], samples[at * 12 + 6]) = (in_row, in_column)
  }

  expect developed(Camera {}.mosaic(samples, [Pixel { x: 6, y: 6 }])).at(6, 6)[0] == red
}

// The mean of 100, 700 and 702 rounds to 501. With the first raised to black, it would be 553.
test "with no opposite neighbors, a repair is the mean of the raw readings, even one below black" {
  var samples = Camera {}.shoot((_, _) => paper.readings)
  for (x, y, reading) in [(2, 0, 100), (0, 2, 700), (2, 2, 702)] {
    samples[y * 12 + x] = u16(reading)
  }

  expect developed(Camera {}.mosaic(samples, [Pixel { x: 0, y: 0 }])).at(0, 0)[0] == 8365
}
