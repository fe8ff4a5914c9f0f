// A slow and plain version of the library, for tests to compare it with. It works on the whole
// frame at once, by coordinates, with no tiles, cells or vectors, and calls none of the library's
// code.

import /demosaic { Mosaic }
import /finisher { Finish }

// A number for each pixel of the frame, and of a border around it.
type Grid { values: List<F32>, width: Int, border: Int }

fn grid(mosaic: Mosaic, border: Int, value: fn(Int, Int) -> F32) -> Grid {
  var values = List<F32>()
  for y in -border..mosaic.height + border {
    for x in -border..mosaic.width + border { values.push(value(x, y)) }
  }

  Grid { values, width: mosaic.width + 2 * border, border }
}

fn Grid.at(self, x: Int, y: Int) -> F32 {
  require -@border <= x < @width - @border

  @values[(y + @border) * @width + x + @border]
}

fn Grid.pair(self, x: Int, y: Int, dx: Int, dy: Int) -> F32 {
  (@at(x - dx, y - dy) + @at(x + dx, y + dy)) / 2.0
}

// Returns 'r', 'g' or 'b'.
pub fn letter(mosaic: Mosaic, x: Int, y: Int) -> u8 {
  mosaic.pattern.name[y.floor_mod(2) * 2 + x.floor_mod(2)]
}

fn bounce(at: Int, side: Int) -> Int {
  if at < 0 { bounce(-at, side) } else if at >= side { bounce(2 * side - 2 - at, side) } else { at }
}

// Walks from a pixel to the first known one, and says whether that's at full brightness.
fn first_is_full(
  mosaic: Mosaic,
  known: Map<(Int, Int), Int>,
  x: Int,
  y: Int,
  dx: Int,
  dy: Int,
) -> Bool? {
  var i = x + dx, j = y + dy
  while 0 <= i < mosaic.width and 0 <= j < mosaic.height {
    if known_level(mosaic, known, i, j) is some(found) { return found == 65_535 }
    (i, j) = (i + dx, j + dy)
  }

  none
}

fn fill_highlights(mosaic: Mosaic, dead: Set<(Int, Int)>, edit known: Map<(Int, Int), Int>) {
  ringed = dead.keys().filter(((x, y)) => {
    [0, 1, 2, 3, 5, 6, 7, 8].all(
      k => first_is_full(mosaic, known, x, y, k % 3 - 1, k / 3 - 1) != false
    )
  })

  for is_first in [true, false] {
    saturated = ringed.filter(((x, y)) => {
      lit = [(2, 0), (0, 2), (1, 1), (1, -1)].map(((dx, dy)) => {
        letter(mosaic, x + dx, y + dy) == letter(mosaic, x, y)
          and [-1, 1].any(n => first_is_full(mosaic, known, x, y, n * dx, n * dy) == true)
      })

      if is_first { lit.has(true) } else { lit[0] and lit[1] }
    })

    for place in saturated { known[place] = mosaic.white_level }
  }
}

// Sweeps the frame until no dead pixel is left, or none of those left can be mended.
fn mend(mosaic: Mosaic) -> Map<(Int, Int), Int> {
  dead = Set.of(mosaic.dead_pixels.map(pixel => (Int(pixel.x), Int(pixel.y))))
  var known = Map<(Int, Int), Int>()
  for y in 0..Int(mosaic.height) {
    for x in 0..Int(mosaic.width) {
      if not dead.has((x, y)) { known[(x, y)] = mosaic.samples[y * mosaic.stride + x] }
    }
  }

  fill_highlights(mosaic, dead, edit known)
  loop {
    var found = List<(Int, Int, Int)>()
    for (x, y) in dead {
      if not known.has((x, y)) and guess(mosaic, known, x, y) is some(sample) {
        found.push((x, y, sample))
      }
    }

    if found.is_empty() { return known }
    for (x, y, sample) in found { known[(x, y)] = sample }
  }
}

fn known_level(mosaic: Mosaic, known: Map<(Int, Int), Int>, x: Int, y: Int) -> Int? {
  level(mosaic, letter(mosaic, x, y), try known.get((x, y))).to_int()
}

// The mean squared change from each pixel to the next of its color, in a dead pixel's square.
fn change_near(
  mosaic: Mosaic,
  known: Map<(Int, Int), Int>,
  x: Int,
  y: Int,
  dx: Int,
  dy: Int,
) -> Int {
  var changes = List<Int>()
  for j in y - 2..=y + 2 {
    for i in x - 2..=x + 2 {
      here = known_level(mosaic, known, i, j) else continue
      var step = if letter(mosaic, i + dx, j + dy) == letter(mosaic, i, j) { 1 } else { 2 }
      is_own_pair = (i + step * dx, j + step * dy) == (x, y)
      if is_own_pair { step *= 2 }

      (next_i, next_j) = (i + step * dx, j + step * dy)
      if (next_i - x).abs() > 2 or (next_j - y).abs() > 2 { continue }
      next = known_level(mosaic, known, next_i, next_j) else continue
      changes.grow_by(if is_own_pair { 4 } else { 1 }, (next - here).pow(2))
    }
  }

  if changes.is_empty() { 0 } else { changes.sum().ceil_div(changes.size) }
}

// How much worse the pixels four away match the square's corners along one diagonal than the other.
fn change_far(mosaic: Mosaic, known: Map<(Int, Int), Int>, x: Int, y: Int, slope: Int) -> Int {
  var total = 0
  for (dx, dy) in [(1, 0), (-1, 0), (0, 1), (0, -1)] {
    (i, j) = (x + 4 * dx, y + 4 * dy)
    if not (0 <= i < mosaic.width and 0 <= j < mosaic.height) { continue }
    halfway = known_level(mosaic, known, x + 2 * dx, y + 2 * dy)
    far = (known_level(mosaic, known, i, j) else halfway) else continue
    (aside_x, aside_y) = (2 * dy * slope, 2 * dx * slope)
    along = known_level(mosaic, known, x + 2 * dx - aside_x, y + 2 * dy - aside_y) else continue
    across = known_level(mosaic, known, x + 2 * dx + aside_x, y + 2 * dy + aside_y) else continue
    total += (far - along).pow(2) - (far - across).pow(2)
  }

  max(total, 0) / 16
}

fn guess(mosaic: Mosaic, known: Map<(Int, Int), Int>, x: Int, y: Int) -> Int? {
  directions = [(1, 0), (0, 1), (1, 1), (1, -1)].sorted_by(((dx, dy)) => {
    change_near(mosaic, known, x, y, dx, dy) + change_far(mosaic, known, x, y, dx * dy)
  })

  lines = directions.map(((dx, dy)) => {
    step = if letter(mosaic, x + dx, y + dy) == letter(mosaic, x, y) { 1 } else { 2 }
    [-step, step].filter_map(n => known.get((x + n * dx, y + n * dy)).map(sample => sample))
  })

  touching = [0, 1, 2, 3, 5, 6, 7, 8].filter_map(k => {
    (i, j) = (x + k % 3 - 1, y + k / 3 - 1)
    known.get((i, j)).map(sample => level(mosaic, letter(mosaic, i, j), sample))
  })

  if not touching.is_empty()
      and touching.all(brightness => brightness == 65_535.0)
      and lines.flatten().any(sample => level(mosaic, letter(mosaic, x, y), sample) == 65_535.0) {
    return Int(mosaic.white_level)
  }

  pairs = lines.filter(line => line.size == 2)
  used = if pairs.is_empty() { lines.flatten() } else { pairs[0] }
  if used.is_empty() { none } else { (2 * used.sum() + used.size) / (2 * used.size) }
}

// Returns what a reading of the color 'r', 'g' or 'b' comes to, after the black level and the
// gains.
pub fn level(mosaic: Mosaic, color: u8, sample: Int) -> F32 {
  if sample >= mosaic.white_level { return 65_535.0 }
  if sample <= mosaic.black_level { return 0.0 }

  gains = mosaic.gains
  gain = match color {
    'r' => gains.red
    'g' => gains.green
    else => gains.blue
  }

  smallest = min(gains.red, min(gains.green, gains.blue))
  boosted = if smallest < 1.0 { F64(gain) / F64(smallest) } else { F64(gain) }
  slope = F32(boosted * 65_535.0 / F64(mosaic.white_level - mosaic.black_level))
  min(F32(sample - mosaic.black_level) * slope, 65_535.0).round_half_even()
}

fn line_gaps(mosaic: Mosaic, tones: Grid, dx: Int, dy: Int) -> Grid {
  grid(mosaic, 4, (x, y) => {
    gap = tones.pair(x, y, dx, dy) - (tones.pair(x, y, 2 * dx, 2 * dy) + tones.at(x, y)) / 2.0
    if letter(mosaic, x, y) == 'g' { -gap } else { gap }
  })
}

fn roughness(gaps: Grid, x: Int, y: Int, dx: Int, dy: Int) -> F32 {
  var total: F32 = 0.0
  for across in -1..=1 {
    var line: F32 = 0.0
    for along in -1..=1 {
      (i, j) = (x + along * dx + across * dy, y + along * dy + across * dx)
      line += (gaps.at(i - dx, j - dy) - gaps.at(i + dx, j + dy)).abs()
    }

    total += line
  }

  total
}

fn tint_near(gaps: Grid, x: Int, y: Int) -> F32 {
  var total: F32 = 0.0
  for j in y - 1..=y + 1 {
    var row: F32 = 0.0
    for i in x - 1..=x + 1 { row += gaps.at(i, j).abs() }
    total += row
  }

  total
}

fn share(a: F32, b: F32) -> F32 { a / (a + b) }

fn squared(rough: F32) -> F32 { rough * rough + 1.0 / 65_536.0 }

fn smoothed(gaps: Grid, x: Int, y: Int, dx: Int, dy: Int) -> F32 {
  (gaps.pair(x, y, dx, dy) + gaps.at(x, y)) / 2.0
}

// The total of the bends in each color's tones, and the sharpest of them.
fn bends(tones: Grid, x: Int, y: Int, dx: Int, dy: Int) -> (F32, F32) {
  var total: F32 = 0.0, sharpest: F32 = 0.0
  for across in -1..=1 {
    line = [-2, -1, 1, 2].map(along => {
      (i, j) = (x + along * dx + across * dy, y + along * dy + across * dx)
      (before, after) = (tones.at(i - 2 * dx, j - 2 * dy), tones.at(i + 2 * dx, j + 2 * dy))
      ((after - tones.at(i, j)) + (before - tones.at(i, j))).abs()
    })

    total += (line[0] + line[1]) + (line[2] + line[3])
    for bend in line { sharpest = max(sharpest, bend) }
  }

  (total, sharpest)
}

// `crossing` has the gaps in the other direction.
fn doubt(tones: Grid, gaps: Grid, crossing: Grid, x: Int, y: Int, dx: Int, dy: Int) -> F32 {
  (along, _) = bends(tones, x, y, dx, dy)
  (across, sharpest) = bends(tones, x, y, dy, dx)
  (rough, rough_across) = (roughness(gaps, x, y, dx, dy), roughness(crossing, x, y, dy, dx))
  excused = 5.0 * max(rough_across - rough - 1.5 * tint_near(gaps, x, y), 0.0)
  excess = smoothed(gaps, x, y, dx, dy).abs()
    - 2.0 * smoothed(crossing, x, y, dy, dx).abs()
    - max(rough_across, 1.4 * sharpest)
  squared(rough + 3.0 * max(along - 1.5 * across - excused, 0.0) + 128.0 * max(excess, 0.0))
}

fn mix(a: F32, b: F32, part: F32) -> F32 { a + (b - a) * part }

// How far a color's pixels zigzag in both the row and the column, from `reach` pixels before a
// place to `reach` after it.
fn swing(tones: Grid, x: Int, y: Int, reach: Int) -> F32 {
  var least = F32.max_value()
  for (dx, dy) in [(1, 0), (0, 1)] {
    var above = F32.max_value(), below = F32.max_value()
    for first in -reach..=reach by 4 {
      for second in 2 - reach..=reach by 4 {
        rise = tones.at(x + first * dx, y + first * dy) - tones.at(x + second * dx, y + second * dy)
        (above, below) = (min(above, rise), min(below, -rise))
      }
    }

    least = min(least, max(max(above, below), 0.0))
  }

  least
}

fn ripple(tones: Grid, x: Int, y: Int) -> F32 {
  green = (tones.pair(x, y, 1, 0) + tones.pair(x, y, 0, 1)) / 2.0
  own = ((tones.pair(x, y, 2, 0) + tones.pair(x, y, 0, 2)) / 2.0 + tones.at(x, y)) / 2.0
  lifted(green, swing(tones, x, y, 3) / 2.0) - lifted(own, swing(tones, x, y, 4) / 2.0)
}

fn lifted(mean: F32, deviation: F32) -> F32 { (mean * mean + deviation * deviation).sqrt() - mean }

// The dimmest tone of the brightest two-by-two square that a pixel is in.
fn brightest_square(tones: Grid, x: Int, y: Int) -> F32 {
  var brightest: F32 = 0.0
  for (left, top) in [(x - 1, y - 1), (x, y - 1), (x - 1, y), (x, y)] {
    var dimmest = F32.max_value()
    for k in 0..4 { dimmest = min(dimmest, tones.at(left + k % 2, top + k / 2)) }
    brightest = max(brightest, dimmest)
  }

  brightest
}

// The mean of the live readings in the covered columns, or the level that was passed if no column
// is covered.
pub fn black_level(mosaic: Mosaic) -> u16 {
  if mosaic.covered_columns == 0 { return mosaic.black_level }

  var readings = List<Int>()
  for y in 0..mosaic.height {
    for x in 0..mosaic.covered_columns {
      if mosaic.dead_pixels.any(pixel => pixel.x == x and pixel.y == y) { continue }
      readings.push(mosaic.samples[y * mosaic.stride + x])
    }
  }

  u16((2 * readings.sum() + readings.size) / (2 * readings.size))
}

// Returns the whole picture, with no padding between its rows.
pub fn develop(given: Mosaic) -> List<u16> {
  mosaic = Mosaic { ..given, black_level: black_level(given) }
  known = mend(mosaic)
  tones = grid(mosaic, 6, (x, y) => {
    sample = known.get((bounce(x, mosaic.width), bounce(y, mosaic.height)))
      else panic("a whole color is dead")
    level(mosaic, letter(mosaic, x, y), sample).sqrt()
  })

  across = line_gaps(mosaic, tones, 1, 0)
  down = line_gaps(mosaic, tones, 0, 1)
  upright = grid(mosaic, 2, (x, y) => {
    share(doubt(tones, across, down, x, y, 1, 0), doubt(tones, down, across, x, y, 0, 1))
  })

  own = grid(mosaic, 2, (x, y) => {
    (by_row, by_column) = (smoothed(across, x, y, 1, 0), smoothed(down, x, y, 0, 1))
    if letter(mosaic, x, y) == 'g' {
      0.0
    } else {
      mix(by_row, by_column, upright.at(x, y)) + ripple(tones, x, y)
    }
  })

  green = grid(mosaic, 2, (x, y) => tones.at(x, y) + own.at(x, y))
  other = grid(mosaic, 1, (x, y) => {
    rough = [1, -1].map(
      dy => (own.at(x - 1, y - dy) - own.at(x + 1, y + dy)).abs()
        + (2.0 * green.pair(x, y, 1, dy) - 2.0 * green.at(x, y)).abs()
    )
    mix(own.pair(x, y, 1, 1), own.pair(x, y, 1, -1), share(squared(rough[0]), squared(rough[1])))
  })

  var out = List<u16>()
  for y in 0..Int(mosaic.height) {
    for x in 0..Int(mosaic.width) {
      full = F32(65_535).sqrt()
      least = full - 4.0 * (full - brightest_square(tones, x, y))
      for wanted in "rgb".bytes {
        estimate = if wanted == letter(mosaic, x, y) {
          tones.at(x, y)
        } else if wanted == 'g' {
          green.at(x, y)
        } else if letter(mosaic, x, y) != 'g' {
          green.at(x, y) - other.at(x, y)
        } else {
          beside = if wanted == letter(mosaic, x + 1, y) {
            own.pair(x, y, 1, 0)
          } else {
            other.pair(x, y, 1, 0)
          }

          above = if wanted == letter(mosaic, x, y + 1) {
            own.pair(x, y, 0, 1)
          } else {
            other.pair(x, y, 0, 1)
          }

          green.at(x, y)
            - mix(beside, above, (upright.pair(x, y, 1, 0) + upright.pair(x, y, 0, 1)) / 2.0)
        }

        value = max(estimate, least)
        out.push(if value < 0.0 { 0 } else { u16((value * value + 0.5).to_int_clamped(0, 65_535)) })
      }
    }
  }

  out
}

// The mean level of one color in the block that makes a finished pixel.
fn block_mean(linear: [u16], mosaic: Mosaic, factor: Int, x: Int, y: Int, color: Int) -> F64 {
  var levels = List<Int>()
  for j in y * factor..min((y + 1) * factor, mosaic.height) {
    for i in x * factor..min((x + 1) * factor, mosaic.width) {
      levels.push(linear[3 * (j * mosaic.width + i) + color])
    }
  }

  (F64(levels.sum()) / F64(levels.size) + 0.5).floor()
}

fn byte_for(level: F64, curve: [u8]) -> u8 {
  if not curve.is_empty() { return curve[Int(level)] }

  v = level / 65_535.0
  u8((255.0 * if v <= 0.0031308 { 12.92 * v } else { 1.055 * v.pow(1.0 / 2.4) - 0.055 }).round())
}

// Returns the bytes of one finished pixel, given the whole `linear` picture. The matrix may be a
// level off, so `error` is added to each of its results.
pub fn finish_pixel(
  linear: [u16],
  mosaic: Mosaic,
  how: Finish,
  x: Int,
  y: Int,
  error: F64,
) -> List<u8> {
  means = [0, 1, 2].map(color => block_mean(linear, mosaic, how.factor, x, y, color))
  bytes = [how.matrix.red, how.matrix.green, how.matrix.blue].map(row => {
    (a, b, c) = (F64(row.red), F64(row.green), F64(row.blue))
    mixed = (a * means[0] + b * means[1] + c * means[2]) / (a + b + c)
    byte_for((mixed.round() + error).clamp(0.0, 65_535.0), how.curve)
  })

  how.layout.name.bytes.map(letter => if "rgb".find(letter) is some(at) { bytes[at] } else { 255 })
}
