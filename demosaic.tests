import random
import sim
import ./tests/plain

type Side = u32 where 2 <= it <= 20
type Gain = F32 where it > 0.0 and it.is_finite()

const daylight = Gains { red: 2.1, green: 1.0, blue: 1.6 }

// A 12-bit sensor's frame.
fn mosaic_of(samples: [u16], width: u32, pattern: Pattern, gains: Gains = daylight) -> Mosaic {
  height = u32(samples.size / width)
  Mosaic {
    samples,
    width,
    height,
    stride: width,
    pattern,
    black_level: 64,
    white_level: 4000,
    gains,
    dead_pixels: [],
  }
}

// Random samples, with some below the black level and some above the white level.
fn noise(seed: Int, count: Int) -> List<u16> {
  var rng = random.new(seed), samples = List<u16>()
  for _ in 0..count {
    samples.push(u16(rng.below(if rng.below(4) == 0 { 5000 } else { 1500 })))
  }

  samples
}

// Random pixels, with repeats. The first two-by-two are spared, so that every color has a live one.
fn scatter(seed: Int, width: Int, height: Int, count: Int) -> List<Pixel> {
  var rng = random.new(seed), pixels = List<Pixel>()
  for _ in 0..count {
    pixel = Pixel { x: u32(rng.below(width)), y: u32(rng.below(height)) }
    if pixel.x >= 2 or pixel.y >= 2 { pixels.push(pixel) }
  }

  pixels
}

fn developed(mosaic: Mosaic) -> List<u16> {
  var out = List.filled(3 * Int(mosaic.width) * mosaic.height, u16(0))
  develop(mosaic, edit out, 3 * mosaic.width)
  out
}

fn cropped(mosaic: Mosaic, crop: Crop) -> List<u16> {
  var out = List.filled(3 * Int(crop.width) * crop.height, u16(0))
  develop_crop(mosaic, crop, edit out, 3 * crop.width)
  out
}

fn cut_out(whole: [u16], width: u32, crop: Crop) -> List<u16> {
  var out = List<u16>()
  for y in crop.y..crop.y + crop.height {
    start = 3 * (Int(y) * width + crop.x)
    out.extend(whole[start..start + 3 * crop.width])
  }

  out
}

// Random pixels, with repeats. Unlike in `scatter`, the two-by-two that's spared may be anywhere.
fn scatter_anywhere(seed: Int, width: Int, height: Int, count: Int) -> List<Pixel> {
  (right, down) = (Sim.below(width - 1), Sim.below(height - 1))
  scatter(seed, width, height, count)
    .map(pixel => Pixel { x: u32((pixel.x + right) % width), y: u32((pixel.y + down) % height) })
}

fn pixel_at(rgb: [u16], width: Int, x: Int, y: Int) -> [u16] { rgb.chunk(y * width + x, 3) }

test "a saturated area is white up to its edges, whatever the gains and whatever is around it" (
  seed: u16,
  pattern: Pattern,
  red: Gain,
  green: Gain,
  blue: Gain,
) {
  (left, top) = (Sim.below(11), Sim.below(11))
  (right, bottom) = (left + 2 + Sim.below(11 - left), top + 2 + Sim.below(11 - top))
  var samples = noise(seed, 12 * 12)
  for y in top..bottom {
    for x in left..right { samples[y * 12 + x] = u16(4000 + Sim.below(3)) }
  }

  for gains in [daylight, Gains { red: 0.3, green: 0.5, blue: 0.9 }, Gains { red, green, blue }] {
    rgb = developed(mosaic_of(samples, 12, pattern, gains))
    for y in top..bottom {
      for x in left..right { expect pixel_at(rgb, 12, x, y) == [65_535; 3] }
    }
  }
}

test "an area that's saturated in only some colors keeps its hue" {
  samples = List.filled_by(8 * 8, i => if i % 2 == 1 and i / 8 % 2 == 1 { u16(64) } else { 4095 })
  expect developed(mosaic_of(samples, 8, :rggb))
    .chunks(3)
    .all(pixel => pixel == [65_535, 65_535, 0])
}

test "a saturated frame is white however many of its pixels are dead" (
  seed: u16,
  width: Side,
  height: Side,
  pattern: Pattern,
) {
  dead_pixels = scatter(seed, width, height, Sim.below(4 * width * height))
  var samples = List.filled(width * height, u16(4000))
  for pixel in dead_pixels { samples[pixel.y * width + pixel.x] = 0 }

  mosaic = Mosaic { ..mosaic_of(samples, width, pattern), dead_pixels }
  expect developed(mosaic).all(value => value == 65_535)
}

test "a dead pixel inside a small highlight leaves no spot in it" {
  var samples = List.filled(12 * 12, u16(300))
  for y in 4..8 {
    for x in 4..8 { samples[y * 12 + x] = 4000 }
  }

  dead = Pixel { x: each(5, 6), y: each(5, 6) }
  samples[dead.y * 12 + dead.x] = 0
  rgb = developed(Mosaic { ..mosaic_of(samples, 12, :rggb), dead_pixels: [dead] })
  for y in 4..8 {
    for x in 4..8 { expect pixel_at(rgb, 12, x, y) == [65_535; 3] }
  }
}

const noon = Gains { red: 2.0, green: 1.0, blue: 1.6 }

// A 12 by 12 frame whose red, green and blue read `lit` inside `area`. It's dim everywhere else.
fn lit_samples(area: Crop, lit: [u16; 3]) -> List<u16> {
  var samples = List.filled(12 * 12, u16(300))
  for y in area.y..area.y + area.height {
    for x in area.x..area.x + area.width { samples[y * 12 + x] = lit[x % 2 + y % 2] }
  }

  samples
}

fn rggb_with_dead(samples: [u16], gains: Gains, dead: [Pixel]) -> Mosaic {
  Mosaic {
    ..mosaic_of(samples, 12, :rggb, gains),
    black_level: 256,
    white_level: 4095,
    dead_pixels: dead,
  }
}

const glint = Crop { x: 4, y: 4, width: 4, height: 4 }

test "a dead pixel leaves no spot in a highlight that the gains clipped" {
  (lit, gains, at): ([u16; 3], Gains, u32) = each(
    ([3000, 4095, 3000], noon, 5),
    ([3000, 4095, 3000], noon, 6),
    ([2176, 4095, 2656], noon, 5),  // These are the lowest readings at full brightness.
    ([2200, 2200, 2200], Gains { red: 4.0, green: 2.0, blue: 3.2 }, 5),
    ([3000, 4095, 3000], Gains { red: 0.5, green: 0.25, blue: 0.4 }, 5),
  )
  var samples = lit_samples(glint, lit)
  samples[at * 12 + at] = each(0, 65_535)
  dead = [Pixel { x: at, y: at }]
  mosaic = rggb_with_dead(samples, gains, dead)
  expect cut_out(developed(mosaic), 12, glint) == [65_535; 3 * 16]
  expect cropped(mosaic, Crop { x: 5, y: 5, width: 3, height: 3 }) == [65_535; 3 * 9]
}

test "a dead blue pixel in a bright yellow stays yellow" {
  samples = lit_samples(Crop { x: 0, y: 0, width: 12, height: 12 }, [3000, 4095, 500])
  dead = [Pixel { x: 5, y: 5 }]
  expect developed(rggb_with_dead(samples, noon, dead))
    .chunks(3)
    .all(pixel => pixel == [65_535, 65_535, 6664])
}

// Returns the lowest reading that's at full brightness at a place.
fn lowest_full(mosaic: Mosaic, x: Int, y: Int) -> Int {
  var dim = Int(mosaic.black_level), full = Int(mosaic.white_level)
  while full - dim > 1 {
    middle = (dim + full) / 2
    if plain.level(mosaic, plain.letter(mosaic, x, y), middle) == 65_535.0 {
      full = middle
    } else {
      dim = middle
    }
  }

  full
}

// Random readings for a sensor, which are at full brightness in just the places that `is_lit`
// picks. The gains clip some of those and the sensor clips others, and many readings only just make
// or miss it.
fn expose(seed: Int, sensor: Mosaic, is_lit: fn(Int, Int) -> Bool) -> List<u16> {
  var rng = random.new(seed), samples = List<u16>()
  for y in 0..Int(sensor.height) {
    for x in 0..Int(sensor.width) {
      lowest = lowest_full(sensor, x, y)
      samples.push(u16(match (is_lit(x, y), rng.below(3)) {
        (true, 0) => lowest
        (true, 1) => lowest + rng.below(sensor.white_level - lowest + 1)
        (true, _) => lowest + rng.below(65_536 - lowest)
        (false, 0) => lowest - 1
        (false, _) => rng.below(lowest)
      }))
    }
  }

  samples
}

// A 12 by 12 frame with random levels, and no samples yet.
fn any_sensor(pattern: Pattern, gains: Gains) -> Mosaic {
  white_level = u16(sim.one_of([1, 255, 1023, 4000, 16_383, 65_535]))
  black_level = u16(Sim.below(white_level))
  Mosaic { ..mosaic_of([], 12, pattern, gains), height: 12, black_level, white_level }
}

// Usual gains, some that clip every color before the sensor does, some below 1, and then `drawn`.
fn gains_to_try(drawn: Gains) -> [Gains; 4] {
  [
    daylight,
    Gains { red: 3.0, green: 1.5, blue: 5.0 },
    Gains { red: 0.3, green: 0.9, blue: 0.5 },
    drawn,
  ]
}

test "a frame that the gains blew out is white however many of its pixels are dead" (
  seed: u16,
  pattern: Pattern,
  red: Gain,
  green: Gain,
  blue: Gain,
) {
  dead_pixels = scatter_anywhere(seed, 12, 12, Sim.below(4 * 12 * 12))
  for gains in gains_to_try(Gains { red, green, blue }) {
    sensor = any_sensor(pattern, gains)
    var samples = expose(seed, sensor, (_, _) => true)
    for pixel in dead_pixels { samples[pixel.y * 12 + pixel.x] = 0 }

    expect developed(Mosaic { ..sensor, samples, dead_pixels }).all(value => value == 65_535)
  }
}

// In a highlight of at least 4 by 4, a pixel that's off the rim has three or more neighbors of its
// color, so three dead pixels always leave each other a live one. A frame's edge isn't a rim.
test "a few dead pixels inside a highlight change nothing in the picture, whatever clipped it" (
  seed: u16,
  pattern: Pattern,
  red: Gain,
  green: Gain,
  blue: Gain,
) {
  (width, height) = (4 + Sim.below(3), 4 + Sim.below(3))
  (left, top) = (Sim.below(13 - width), Sim.below(13 - height))
  area = Crop { x: u32(left), y: u32(top), width: u32(width), height: u32(height) }
  dead_pixels = List.filled_by(1 + Sim.below(3), _ => Pixel {
    x: off_the_rim(left, width),
    y: off_the_rim(top, height),
  })

  for gains in gains_to_try(Gains { red, green, blue }) {
    sensor = any_sensor(pattern, gains)
    samples = expose(seed, sensor, (x, y) => 0 <= x - left < width and 0 <= y - top < height)
    var stuck = copy samples
    for pixel in dead_pixels { stuck[pixel.y * 12 + pixel.x] = 0 }

    rgb = developed(Mosaic { ..sensor, samples: stuck, dead_pixels })
    expect cut_out(rgb, 12, area).all(value => value == 65_535)
    expect rgb == developed(Mosaic { ..sensor, samples })
  }
}

// Picks one of a highlight's rows or columns that has no unlit one beside it.
fn off_the_rim(start: Int, size: Int) -> u32 {
  first = if start == 0 { 0 } else { start + 1 }
  end = if start + size == 12 { 12 } else { start + size - 1 }
  u32(first + Sim.below(end - first))
}

fn is_in(area: Crop, x: Int, y: Int) -> Bool {
  0 <= x - area.x < area.width and 0 <= y - area.y < area.height
}

// At least 3 by 3, and anywhere in a 12 by 12 frame.
fn any_area() -> Crop {
  (width, height) = (3 + Sim.below(10), 3 + Sim.below(10))
  (x, y) = (Sim.below(13 - width), Sim.below(13 - height))
  Crop { x: u32(x), y: u32(y), width: u32(width), height: u32(height) }
}

// A few, many or all of the pixels off an area's rim, apart from one of each color. Those three may
// be anywhere in the area.
fn cluster_inside(area: Crop, sensor: Mosaic) -> List<Pixel> {
  count = sim.one_of([4, 30, 1000])
  var rng = random.new(Sim.below(1000)), inside = List<Pixel>(), dead = List<Pixel>()
  for y in area.y..area.y + area.height {
    for x in area.x..area.x + area.width { inside.push(Pixel { x, y }) }
  }

  rng.shuffle(edit inside)
  var spared = Set<u8>()
  for pixel in inside {
    letter = plain.letter(sensor, pixel.x, pixel.y)
    is_on_rim = [(-1, 0), (1, 0), (0, -1), (0, 1)].any(((dx, dy)) => {
      (x, y) = (pixel.x + dx, pixel.y + dy)
      0 <= x < 12 and 0 <= y < 12 and not is_in(area, x, y)
    })

    if spared.has(letter) and not is_on_rim and dead.size < count { dead.push(pixel) }
    spared.add(letter)
  }

  dead
}

// Around the highlight, none, some or most of the pixels are at full brightness too.
test "nor do any number of them, if the highlight has a live pixel of each color" (
  seed: u16,
  pattern: Pattern,
  red: Gain,
  green: Gain,
  blue: Gain,
) {
  specks = scatter(seed, 12, 12, sim.one_of([0, 30, 200]))
  for gains in gains_to_try(Gains { red, green, blue }) {
    (sensor, area) = (any_sensor(pattern, gains), any_area())
    samples = expose(
      seed,
      sensor,
      (x, y) => is_in(area, x, y) or specks.has(Pixel { x: u32(x), y: u32(y) }),
    )
    dead_pixels = cluster_inside(area, sensor)
    var stuck = copy samples
    for pixel in dead_pixels { stuck[pixel.y * 12 + pixel.x] = 0 }

    rgb = developed(Mosaic { ..sensor, samples: stuck, dead_pixels })
    expect cut_out(rgb, 12, area).all(value => value == 65_535)
    expect rgb == developed(Mosaic { ..sensor, samples })
  }
}

test "nor do they change the repairs outside a highlight that reads the white level" (
  seed: u16,
  pattern: Pattern,
) {
  area = any_area()
  var samples = noise(seed, 12 * 12).map(sample => sample % 1500)
  for i in 0..12 * 12 {
    if is_in(area, i % 12, i / 12) { samples[i] = 4000 }
  }

  outside = scatter(seed, 12, 12, 20).filter(pixel => not is_in(area, pixel.x, pixel.y))
  mosaic = Mosaic { ..mosaic_of(samples, 12, pattern), dead_pixels: outside }
  dead_pixels = outside + cluster_inside(area, mosaic)
  expect developed(Mosaic { ..mosaic, dead_pixels }) == developed(mosaic)
}

test "dead pixels among ragged highlights match the plain version, in any crop and whatever they read" (
  seed: u16,
  pattern: Pattern,
  red: Gain,
  green: Gain,
  blue: Gain,
  stuck_at: u16,
) {
  unlit = scatter(seed + 65_536, 12, 12, Sim.below(60))
  dead_pixels = scatter(seed, 12, 12, sim.one_of([10, 60, 300]))
  (left, top) = (u32(Sim.below(12)), u32(Sim.below(12)))
  crop = Crop {
    x: left,
    y: top,
    width: u32(1 + Sim.below(12 - left)),
    height: u32(1 + Sim.below(12 - top)),
  }

  for gains in gains_to_try(Gains { red, green, blue }) {
    sensor = any_sensor(pattern, gains)
    samples = expose(seed, sensor, (x, y) => not unlit.has(Pixel { x: u32(x), y: u32(y) }))
    var stuck = copy samples
    for pixel in dead_pixels { stuck[pixel.y * 12 + pixel.x] = stuck_at }

    mosaic = Mosaic { ..sensor, samples, dead_pixels }
    whole = developed(mosaic)
    expect whole == plain.develop(mosaic)
    expect developed(Mosaic { ..mosaic, samples: stuck }) == whole
    expect cropped(mosaic, crop) == cut_out(whole, 12, crop)
  }
}
