import random
import sim
import ./balance { Gains }
import ./frame { Pattern }
import ./tests/helpers/camera { Camera, Readings }

const side = 12

fn unit_balance() -> Balance { Balance(0, 4000, Gains { red: 1.0, green: 1.0, blue: 1.0 }) }

// Records a gray scene on a sensor whose dead pixels are stuck at 65535, and mends it.
fn mend(pattern: Pattern, dead: [Pixel], scene: fn(Int, Int) -> u16) -> List<u16> {
  var samples = record(scene)
  for pixel in dead { samples[pixel.y * side + pixel.x] = 65_535 }
  mended = Mended(Frame(samples, side, side, side, pattern), dead, unit_balance())

  var out = List.filled(side * side, u16(0))
  for y in 0..side { mended.read(0, u32(y), edit out.chunk(y, side)) }
  out
}

fn record(scene: fn(Int, Int) -> u16) -> List<u16> {
  List.filled_by(side * side, i => scene(i % side, i / side))
}

fn pixels_where(is_dead: fn(Int, Int) -> Bool) -> List<Pixel> {
  all_pixels = List.filled_by(side * side, i => Pixel { x: u32(i % side), y: u32(i / side) })
  all_pixels.filter(pixel => is_dead(pixel.x, pixel.y))
}

fn two_tones(is_bright: Bool) -> u16 {
  if is_bright { 3000 } else { 200 }
}

test "a dead pixel on either side of an edge is mended along it" {
  pattern = each(Pattern.rggb, :grbg)
  (dx, dy) = each((1, 0), (0, 1), (1, 1), (1, -1))
  edge = 6 * (dx + dy) + each(0, 1)
  expect mend(pattern, [Pixel { x: 6, y: 6 }], (x, y) => two_tones(x * dx + y * dy < edge))
    == record((x, y) => two_tones(x * dx + y * dy < edge))
}

test "a dead column is mended from both sides" {
  dead = pixels_where((x, _) => x == 5)
  expect mend(each(Pattern.all), dead, (x, y) => u16(100 * x + 7 * y))
    == record((x, y) => u16(100 * x + 7 * y))
}

test "one live pixel of each color is enough for a whole frame" {
  dead = pixels_where((x, y) => x + y > 2 or x == 2 or y == 2 or (x, y) == (0, 1))
  expect mend(:rggb, dead, (x, y) => u16(1 + x % 2 + y % 2))
    == record((x, y) => u16(1 + x % 2 + y % 2))
}

test "a color with no live pixel is refused" {
  color = each(0..3)
  expect mend(
    :rggb,
    pixels_where((x, y) => x % 2 + y % 2 == color),
    (_, _) => 9,
  ) fails :whole_color_dead
}

test "a dead pixel outside the frame is refused" {
  samples = record((_, _) => 9)
  outside = each(Pixel { x: side, y: 0 }, Pixel { x: 0, y: side })
  expect Mended(
    Frame(samples, side, side, side, :rggb),
    [outside],
    unit_balance(),
  ) fails :dead_pixel_outside_frame
}

test "the list's order and its repeats make no difference" {
  dead = pixels_where((x, y) => 2 < x < 10 and 1 < y < 9)
  expect mend(:gbrg, dead.reversed() + dead[..9], (x, y) => u16(x * x * y))
    == mend(:gbrg, dead, (x, y) => u16(x * x * y))
}

test "a dead pixel isn't taken as saturated just because the other colors are" {
  expect mend(:rggb, [Pixel { x: 6, y: 6 }], (x, y) => if x % 2 + y % 2 == 0 {
    500
  } else {
    4095
  })[6 * side + 6] == 500
}

// With these gains, red is at full brightness from 2000, green from 3200 and blue from 2500.
test "a dead pixel stands in as the white level only if every color around it is at full brightness" {
  balance = Balance(0, 4000, Gains { red: 2.0, green: 1.25, blue: 1.6 })
  (lit, expected): ([u16; 3], u16) = each(
    ([2000, 3200, 2500], 4000),
    ([1999, 3200, 2500], 1999),
    ([2000, 3199, 2500], 2000),
    ([2000, 3200, 2499], 2000),
  )
  samples = record((x, y) => lit[x % 2 + y % 2])
  mended = Mended(Frame(samples, side, side, side, :rggb), [Pixel { x: 6, y: 6 }], balance)
  expect mended.known(6, 6) == expected
}

// A step straight across stripes that run along a row, a column or either diagonal.
const across_stripes: [(Int, Int); 4] = [(0, 1), (1, 0), (1, -1), (1, 1)]
const jitter = 3

// Any two of these are either the same in a color, or clearly apart. No gain up to 4 clips them.
fn any_stripe(edit rng: random.Rng) -> Readings {
  [100 + 200 * rng.below(5), 100 + 200 * rng.below(5), 100 + 200 * rng.below(5)]
}

// Expects a dead pixel to be mended to within the noise, anywhere that's two or more pixels from
// the frame's edge. `stripe_at` gives the stripes' colors by how far they are from that pixel.
fn expect_mended_along(edit rng: random.Rng, across: (Int, Int), stripe_at: fn(Int) -> Readings) {
  (dead_x, dead_y) = (2 + rng.below(side - 4), 2 + rng.below(side - 4))
  gains = List.filled_by(3, _ => 1.0 + F32(rng.below(31)) / 10.0)
  camera = Camera { pattern: Pattern.all[rng.below(4)], jitter, seed: rng.below(1 << 32) }
  samples = camera.shoot((x, y) => stripe_at((x - dead_x) * across.0 + (y - dead_y) * across.1))
  mended = Mended(
    Frame(samples, side, side, side, camera.pattern),
    [Pixel { x: u32(dead_x), y: u32(dead_y) }],
    Balance(0, 4000, Gains { red: gains[0], green: gains[1], blue: gains[2] }),
  )
  repaired = mended.known(dead_x, dead_y) else panic("it's mended")
  expect (Int(repaired) - stripe_at(0)[camera.color_at(dead_x, dead_y)]).abs() <= jitter
}

test "noise doesn't turn a repair across a line of any width, color or direction" (seed: u16) {
  var rng = random.new(seed)
  across = sim.one_of(across_stripes)
  for width in 1..=8 {
    for start in -width - 1..=2 {
      (line, ground) = (any_stripe(edit rng), any_stripe(edit rng))
      expect_mended_along(edit rng, across, at => if 0 <= at - start < width {
        line
      } else {
        ground
      })
    }
  }
}

test "noise doesn't turn a repair across any number of lines, however close together" (seed: u16) {
  var rng = random.new(seed)
  for across in across_stripes {
    for period in 2..=9 {
      colors = [any_stripe(edit rng), any_stripe(edit rng), any_stripe(edit rng)]
      stripes = List.filled_by(period, _ => colors[rng.below(3)])
      expect_mended_along(edit rng, across, at => stripes[at.floor_mod(period)])
    }
  }
}

test "a bright dot doesn't spread to a dead pixel near it" {
  pattern = each(Pattern.rggb, :grbg)
  dot = (each(2..=10), each(2..=10))
  mended = mend(pattern, [Pixel { x: 6, y: 6 }], (x, y) => two_tones((x, y) == dot))
  expect mended[6 * side + 6] == 200
}

test "a thin line carries on across a dead column" {
  (pattern, top, width) = (each(Pattern.all), each(4, 5), each(1..=3))
  expect mend(pattern, pixels_where((x, _) => x == 5), (_, y) => two_tones(0 <= y - top < width))
    == record((_, y) => two_tones(0 <= y - top < width))
}

// The square of (4, 4) fits both diagonals. Of the pixels beyond it, two favor each, so leaving out
// (8, 4) would tip the balance.
test "a lone dead pixel on a level line doesn't turn the repair of one that's four away" {
  bright = [(2, 6), (6, 2), (8, 2), (10, 2), (0, 4), (4, 8)]
  (first, lone) = (Pixel { x: 4, y: 4 }, Pixel { x: 8, y: 4 })
  is_flipped = each(false, true)
  scene = record((x, y) => two_tones(bright.has((x, if is_flipped { 8 - y } else { y }))))
  expect mend(:rggb, [first, lone], (x, y) => scene[y * side + x])
    == mend(:rggb, [first], (x, y) => scene[y * side + x])
}
