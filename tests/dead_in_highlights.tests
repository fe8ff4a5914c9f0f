// Tests which dead pixels are taken as saturated: a highlight's leave no spot in it, and a bright
// color's don't turn it white.

import random
import sim
import /balance { Gains }
import /dead_list { Pixel }
import /demosaic { Mosaic }
import /frame { Pattern }
import /picture { Crop }
import ./helpers/camera {
  Camera, Readings, Surface, bright_yellow, daylight_camera, glare, ink, lamp, medium_camera, stuck,
  usual_gains,
}
import ./helpers/drawn { Gain, SmallSide, any_crop, daylight_readings, scatter, scatter_anywhere }
import ./helpers/exposure { camera_with_any_levels, expose, gains_to_try }
import ./helpers/pictures { Picture, developed, developed_crop, distance, finished, is_in }
import ./plain

test "a frame that the sensor blew out is white however many of its pixels are dead" (
  seed: u16,
  width: SmallSide,
  height: SmallSide,
  pattern: Pattern,
) {
  dead_pixels = scatter(seed, width, height, Sim.below(4 * width * height))
  samples = List.filled(width * height, u16(4000))
  mosaic = daylight_camera(width, height, pattern).mosaic(samples, dead_pixels)
  expect developed(Mosaic { ..mosaic, samples: stuck(mosaic, 0) }).is_all([65_535; 3])
}

test "a frame that the gains blew out is white however many of its pixels are dead" (
  seed: u16,
  pattern: Pattern,
  red: Gain,
  green: Gain,
  blue: Gain,
) {
  dead_pixels = scatter_anywhere(seed, 12, 12, Sim.below(4 * 12 * 12))
  for gains in gains_to_try(Gains { red, green, blue }) {
    camera = camera_with_any_levels(pattern, gains)
    samples = expose(seed, camera, (_, _) => true)
    mosaic = camera.mosaic(samples, dead_pixels)
    expect developed(Mosaic { ..mosaic, samples: stuck(mosaic, 0) }).is_all([65_535; 3])
  }
}

const glint = Crop { x: 4, y: 4, width: 4, height: 4 }

// A 12 by 12 RGGB frame that's dim everywhere but in the glint.
fn shoot_glint(lit: Readings) -> List<u16> {
  Camera {}.shoot((x, y) => if is_in(glint, x, y) { lit } else { [300; 3] })
}

test "a dead pixel leaves no spot in a small highlight that the sensor clipped" {
  var samples = shoot_glint([4000; 3])
  dead = Pixel { x: each(5, 6), y: each(5, 6) }
  samples[dead.y * 12 + dead.x] = 0
  rgb = developed(daylight_camera(12, 12, :rggb).mosaic(samples, [dead]))
  expect rgb.cut_out(glint).is_all([65_535; 3])
}

test "a dead pixel leaves no spot in a small highlight that the gains clipped" {
  (lit, gains, at): (Readings, Gains, u32) = each(
    (glare.readings, usual_gains, 5),
    (glare.readings, usual_gains, 6),
    ([2176, 4095, 2656], usual_gains, 5),  // These are the lowest readings at full brightness.
    ([2200, 2200, 2200], Gains { red: 4.0, green: 2.0, blue: 3.2 }, 5),
    (glare.readings, Gains { red: 0.5, green: 0.25, blue: 0.4 }, 5),
  )
  var samples = shoot_glint(lit)
  samples[at * 12 + at] = each(0, 65_535)
  dead = [Pixel { x: at, y: at }]
  mosaic = Camera { gains }.mosaic(samples, dead)
  expect developed(mosaic).cut_out(glint).is_all([65_535; 3])
  expect developed_crop(mosaic, Crop { x: 5, y: 5, width: 3, height: 3 }).is_all([65_535; 3])
}

// The pixels where some rows cross the columns with the same numbers.
fn crossings(lines: [u32]) -> List<Pixel> { lines.flat_map(y => lines.map(x => Pixel { x, y })) }

test "a dead cluster leaves no spot inside a highlight" {
  lit = each(lamp, glare).readings
  lines: List<u32> = each([7, 8, 9], [7, 9], [7, 8, 9, 10, 11, 12, 13, 14, 15, 16])
  stuck_at: u16 = each(0, 65_535)

  samples =
    medium_camera.shoot((x, y) => if 6 <= x <= 17 and 6 <= y <= 17 { lit } else { [400; 3] })
  dead_pixels = crossings(lines)
  mosaic = medium_camera.mosaic(samples, dead_pixels)
  picture = finished(Mosaic { ..mosaic, samples: stuck(mosaic, stuck_at) })
  for y in 6..=17 {
    for x in 6..=17 { expect picture.at(x, y) == [255; 3] }
  }

  expect picture == finished(medium_camera.mosaic(samples))
}

// Expects a highlight to be white, and the picture to be the one that it would be with no pixel
// dead, even though the dead ones are stuck at 0.
fn expect_hidden(mosaic: Mosaic, highlight: Crop) {
  rgb = developed(Mosaic { ..mosaic, samples: stuck(mosaic, 0) })
  expect rgb.cut_out(highlight).is_all([65_535; 3])
  expect rgb == developed(Mosaic { ..mosaic, dead_pixels: [] })
}

// In a highlight of at least 4 by 4, a pixel that's off the rim has three or more neighbors of its
// color, so three dead pixels always leave each other a live one. A frame's edge isn't a rim.
test "a few dead pixels inside a highlight change nothing in the picture, whatever clipped it" (
  seed: u16,
  pattern: Pattern,
  red: Gain,
  green: Gain,
  blue: Gain,
) {
  (width, height) = (4 + Sim.below(3), 4 + Sim.below(3))
  (left, top) = (Sim.below(13 - width), Sim.below(13 - height))
  area = Crop { x: u32(left), y: u32(top), width: u32(width), height: u32(height) }
  dead_pixels = List.filled_by(1 + Sim.below(3), _ => Pixel {
    x: off_the_rim(left, width),
    y: off_the_rim(top, height),
  })

  for gains in gains_to_try(Gains { red, green, blue }) {
    camera = camera_with_any_levels(pattern, gains)
    samples = expose(seed, camera, (x, y) => is_in(area, x, y))
    expect_hidden(camera.mosaic(samples, dead_pixels), area)
  }
}

// Picks one of a highlight's rows or columns that has no unlit one beside it.
fn off_the_rim(start: Int, size: Int) -> u32 {
  first = if start == 0 { 0 } else { start + 1 }
  end = if start + size == 12 { 12 } else { start + size - 1 }
  u32(first + Sim.below(end - first))
}

// At least 3 by 3, and anywhere in a 12 by 12 frame.
fn any_area() -> Crop {
  (width, height) = (3 + Sim.below(10), 3 + Sim.below(10))
  (x, y) = (Sim.below(13 - width), Sim.below(13 - height))
  Crop { x: u32(x), y: u32(y), width: u32(width), height: u32(height) }
}

// A few, many or all of the pixels off an area's rim, apart from one of each color. Those three may
// be anywhere in the area.
fn cluster_inside(area: Crop, camera: Camera) -> List<Pixel> {
  count = sim.one_of([4, 30, 1000])
  var rng = random.new(Sim.below(1000)), inside = List<Pixel>(), dead = List<Pixel>()
  for y in area.y..area.y + area.height {
    for x in area.x..area.x + area.width { inside.push(Pixel { x, y }) }
  }

  rng.shuffle(edit inside)
  var spared = Set<Int>()
  for pixel in inside {
    color = camera.color_at(pixel.x, pixel.y)
    is_on_rim = [(-1, 0), (1, 0), (0, -1), (0, 1)].any(((dx, dy)) => {
      (x, y) = (pixel.x + dx, pixel.y + dy)
      0 <= x < 12 and 0 <= y < 12 and not is_in(area, x, y)
    })

    if spared.has(color) and not is_on_rim and dead.size < count { dead.push(pixel) }
    spared.add(color)
  }

  dead
}

// Around the highlight, none, some or most of the pixels are at full brightness too.
test "any number of dead pixels inside a highlight change nothing, if it has a live one of each color" (
  seed: u16,
  pattern: Pattern,
  red: Gain,
  green: Gain,
  blue: Gain,
) {
  specks = scatter(seed, 12, 12, sim.one_of([0, 30, 200]))
  for gains in gains_to_try(Gains { red, green, blue }) {
    (camera, area) = (camera_with_any_levels(pattern, gains), any_area())
    samples = expose(
      seed,
      camera,
      (x, y) => is_in(area, x, y) or specks.has(Pixel { x: u32(x), y: u32(y) }),
    )
    dead_pixels = cluster_inside(area, camera)
    expect_hidden(camera.mosaic(samples, dead_pixels), area)
  }
}

test "dead pixels inside a highlight that reads the white level don't change the repairs outside it" (
  seed: u16,
  pattern: Pattern,
) {
  area = any_area()
  var samples = daylight_readings(seed, 12 * 12).map(sample => sample % 1500)
  for i in 0..12 * 12 {
    if is_in(area, i % 12, i / 12) { samples[i] = 4000 }
  }

  outside = scatter(seed, 12, 12, 20).filter(pixel => not is_in(area, pixel.x, pixel.y))
  camera = daylight_camera(12, 12, pattern)
  dead_pixels = outside + cluster_inside(area, camera)
  expect developed(camera.mosaic(samples, dead_pixels))
    == developed(camera.mosaic(samples, outside))
}

test "dead pixels among ragged highlights match the plain version, in any crop and whatever they read" (
  seed: u16,
  pattern: Pattern,
  red: Gain,
  green: Gain,
  blue: Gain,
  stuck_at: u16,
) {
  unlit = scatter(seed + 65_536, 12, 12, Sim.below(60))
  dead_pixels = scatter(seed, 12, 12, sim.one_of([10, 60, 300]))
  crop = any_crop(12, 12)
  for gains in gains_to_try(Gains { red, green, blue }) {
    camera = camera_with_any_levels(pattern, gains)
    samples = expose(seed, camera, (x, y) => not unlit.has(Pixel { x: u32(x), y: u32(y) }))
    mosaic = camera.mosaic(samples, dead_pixels)
    whole = developed(mosaic)
    expect whole.values == plain.develop(mosaic)
    expect developed(Mosaic { ..mosaic, samples: stuck(mosaic, stuck_at) }) == whole
    expect developed_crop(mosaic, crop) == whole.cut_out(crop)
  }
}

test "a dead blue pixel in a bright yellow stays yellow" {
  samples = Camera {}.shoot((_, _) => bright_yellow.readings)
  expect developed(Camera {}.mosaic(samples, [Pixel { x: 5, y: 5 }])).is_all([65_535, 65_535, 6664])
}

test "a dead cluster in a bright yellow stays yellow" {
  samples = medium_camera.shoot((_, _) => bright_yellow.readings)
  dead_pixels = crossings([7, 8, 9])
  picture = finished(medium_camera.mosaic(samples, dead_pixels))
  expect picture.is_all(bright_yellow.bytes)
}

// A band of dead lines, which are `count` columns or rows from `first` on. It starts `inset` pixels
// along them, and ends as many before the frame does.
data Band { first: Int, count: Int, inset: Int }

// Finishes a 24 by 24 frame whose first eight lines are a lamp, with a band that runs out of those
// and into the ground.
fn finish_band(band: Band, ground: Surface, pattern: Pattern, is_upright: Bool) -> Picture<u8> {
  var dead_pixels = List<Pixel>()
  for along in band.inset..24 - band.inset {
    for across in band.first..band.first + band.count {
      (x, y) = if is_upright { (across, along) } else { (along, across) }
      dead_pixels.push(Pixel { x: u32(x), y: u32(y) })
    }
  }

  camera = Camera { ..medium_camera, pattern }
  samples = camera.shoot((x, y) => {
    along = if is_upright { y } else { x }
    if along < 8 { lamp.readings } else { ground.readings }
  })

  finished(camera.mosaic(samples, dead_pixels))
}

// Expects the last six lines, which are far from the lamp, to have the ground's color.
fn expect_no_white_along(band: Band, ground: Surface, pattern: Pattern, is_upright: Bool) {
  picture = finish_band(band, ground, pattern, is_upright)
  for along in 18..24 {
    for across in 0..24 {
      pixel = if is_upright { picture.at(across, along) } else { picture.at(along, across) }
      expect distance(pixel, ground.bytes) <= 2
    }
  }
}

// In the yellow, every live pixel that touches a dead line may be at full brightness.
test "dead pixels that lead out of a highlight don't carry its white along" {
  band = each(
    Band { first: 8, count: 1, inset: 0 },
    Band { first: 9, count: 1, inset: 0 },
    Band { first: 8, count: 2, inset: 0 },
    Band { first: 6, count: 12, inset: 4 },
  )
  expect_no_white_along(band, each(bright_yellow, ink), each(Pattern.all), each(true, false))
}

// Both of the lines beside this band have the same two colors, so it can hide the third.
const odd_band = Band { first: 7, count: 11, inset: 4 }

test "a wide band with an odd number of dead lines doesn't carry a highlight's white into the dark" {
  expect_no_white_along(odd_band, ink, each(Pattern.all), each(true, false))
}

// As RGGB, the live pixels beside the band are red and green, so they read as the lamp's do. As
// BGGR, they're green and blue.
test "dead pixels that hide a yellow's blue may come out white" {
  (pattern, in_band) = each((Pattern.rggb, lamp), (Pattern.bggr, bright_yellow))
  picture = finish_band(odd_band, bright_yellow, pattern, true)
  expect picture.at(12, 18) == in_band.bytes
  expect picture.at(12, 23) == bright_yellow.bytes and picture.at(3, 12) == bright_yellow.bytes
}
