import random
import sim
import ./balance { Gains }
import ./demosaic { Mosaic, develop, develop_crop, finish, finish_crop }
import ./finisher { Finish }
import ./frame { Pattern }
import ./matrix { Matrix, Weights }
import ./picture { Crop }
import ./plain

// Measures a frame that's 3 wide and 2 high, with one sample of padding between its rows.
fn measured(samples: [u16; 7], columns: u32, dead: [(u32, u32)] = []) -> u16 {
  measure_black(Frame(samples, 3, 2, 4, :rggb), columns, dead.map(((x, y)) => Pixel { x, y }))
}

const readings: [u16; 7] = [10, 20, 300, 9999, 30, 100, 500]

test "the level is the mean of the covered columns, in all colors" {
  expect measured(readings, 1) == 20
  expect measured(readings, 2) == 40
  expect measured(readings, 3) == 160
  expect measured([65_535; 7], 3) == 65_535
}

test "it's rounded to the nearest whole number, halves up" {
  expect measured([1, 0, 0, 0, 0, 0, 0], 1) == 1
  expect measured([1, 0, 0, 0, 0, 0, 0], 2) == 0
  expect measured([1, 0, 0, 0, 0, 0, 0], 2, [(1, 1)]) == 0
  expect measured([2, 0, 0, 0, 0, 0, 0], 2, [(1, 1)]) == 1
}

test "a dead pixel is left out once, however often it's listed, and only if it's covered" {
  expect measured(readings, 2, [(1, 1)]) == 20
  expect measured(readings, 2, [(1, 1), (0, 0), (1, 1)]) == 25
  expect measured(readings, 2, [(2, 0), (2, 1)]) == 40

  // It's mending that refuses these.
  expect measured(readings, 2, [(0, 2), (u32.max_value(), 0), (1, u32.max_value())]) == 40
}

test "more columns than the frame has are refused, and so are columns that are all dead" {
  expect measured(readings, each(4, u32.max_value())) fails :too_many_covered_columns
  expect measured(readings, 1, [(0, 1), (0, 0)]) fails :covered_columns_dead
  expect measured(readings, 1, [(0, 1), (0, 1)]) == 10
}

// A 12 by 12 RGGB frame of gray, whose first `columns` columns read what `covered` says.
fn gray_beside(columns: Int, covered: fn(Int, Int) -> u16) -> List<u16> {
  gray: [u16; 3] = [680, 1080, 780]
  List.filled_by(12 * 12, i => {
    (x, y) = (i % 12, i / 12)
    if x < columns { covered(x, y) } else { gray[x % 2 + y % 2] }
  })
}

fn mosaic_of(samples: [u16], covered_columns: u32 = 2) -> Mosaic {
  Mosaic {
    samples,
    width: 12,
    height: 12,
    stride: 12,
    pattern: :rggb,
    black_level: 256,
    white_level: 4095,
    gains: Gains { red: 2.0, green: 1.0, blue: 1.6 },
    dead_pixels: [],
    covered_columns,
  }
}

fn shrunk_by(factor: u32) -> Finish {
  matrix = Matrix {
    red: Weights { red: 1.0, green: 0.0, blue: 0.0 },
    green: Weights { red: 0.0, green: 1.0, blue: 0.0 },
    blue: Weights { red: 0.0, green: 0.0, blue: 1.0 },
  }

  Finish { factor, matrix, curve: [], layout: :rgb }
}

fn expect_flat(mosaic: Mosaic, linear: [u16; 3], finished: [u8; 3]) {
  var levels = List.filled(3 * 12 * 12, u16(7)), bytes = List.filled(3 * 12 * 12, u8(7))
  develop(mosaic, edit levels, 3 * 12)
  finish(mosaic, shrunk_by(1), edit bytes, 3 * 12)
  expect levels.chunks(3).all(pixel => pixel == linear)
  expect bytes.chunks(3).all(pixel => pixel == finished)
}

// The patch is a crop that's well clear of the covered columns.
fn expect_patch(mosaic: Mosaic, color: [u16; 3]) {
  var out = List.filled(3 * 4 * 4, u16(7))
  develop_crop(mosaic, Crop { x: 7, y: 5, width: 4, height: 4 }, edit out, 3 * 4)
  expect out.chunks(3).all(pixel => pixel == color)
}

// Expects the same refusal of whole pictures and of empty crops, with nothing written.
fn expect_refusal(mosaic: Mosaic, problem: Problem) {
  var levels = List.filled(3 * 12 * 12, u16(7)), bytes = List.filled(3 * 12 * 12, u8(7))
  empty = Crop { x: 0, y: 0, width: 0, height: 0 }
  expect develop(mosaic, edit levels, 3 * 12) fails a and a == problem
  expect develop_crop(mosaic, empty, edit levels, 0) fails b and b == problem
  expect finish(mosaic, shrunk_by(1), edit bytes, 3 * 12) fails c and c == problem
  expect finish_crop(mosaic, shrunk_by(1), empty, edit bytes, 0) fails d and d == problem
  expect levels.all(level => level == 7) and bytes.all(byte => byte == 7)
}

test "a shot with the lens cap on is black, and not purple" {
  samples = List.filled(12 * 12, u16(280))
  expect_flat(mosaic_of(samples, each(2, 12)), [0; 3], [0; 3])
  expect_flat(mosaic_of(samples, 0), [819, 410, 656], [29, 18, 25])
}

test "the measured level takes the place of any that's passed" {
  samples = gray_beside(2, (_, _) => 280)
  mosaic = Mosaic { ..mosaic_of(samples), black_level: each(256, 0, 65_535) }
  expect_patch(mosaic, [13_743; 3])

  var out = List.filled(3 * 2 * 2, u8(7))
  finish_crop(mosaic, shrunk_by(3), Crop { x: 2, y: 1, width: 2, height: 2 }, edit out, 3 * 2)
  expect out == [126; 12]
}

test "a level of 280 and a half is 281, and one just under it is 280" {
  var samples = gray_beside(2, (x, _) => u16(280 + x))
  expect_patch(mosaic_of(samples), [13_712, 13_729, 13_719])
  samples[1] = 280
  expect_patch(mosaic_of(samples), [13_743; 3])
}

test "a crop's level comes from every row, and from none of the padding" {
  samples = gray_beside(1, (_, y) => if y < 6 { 260 } else { 300 })
  padded = samples.chunks(12).map(row => row + [65_535]).flatten()
  expect_patch(mosaic_of(samples, 1), [13_743; 3])
  expect_patch(Mosaic { ..mosaic_of(padded, 1), stride: 13 }, [13_743; 3])
}

test "the measured level may be 0" {
  samples = gray_beside(2, (_, _) => 0)
  expect_patch(mosaic_of(samples), [21_765, 17_284, 19_973])
}

test "a call with more covered columns than the frame is wide is refused" {
  samples = List.filled(12 * 12, u16(280))
  expect_refusal(mosaic_of(samples, each(13, u32.max_value())), :too_many_covered_columns)
}

test "the measured level has to be below the white level" {
  (below, at) = (gray_beside(2, (_, _) => 4094), gray_beside(2, (_, _) => 4095))
  expect_flat(mosaic_of(below), [0; 3], [0; 3])
  expect_refusal(mosaic_of(at), :white_not_above_black)
}

test "a stuck pixel in the covered columns doesn't shift the picture" {
  stuck_at: u16 = each(0, 4095, 65_535)
  samples = gray_beside(2, (x, y) => if (x, y) == (1, 3) { stuck_at } else { 280 })
  dead_pixels = [Pixel { x: 1, y: 3 }, Pixel { x: 1, y: 3 }]
  expect_patch(Mosaic { ..mosaic_of(samples), dead_pixels }, [13_743; 3])
}

test "a dead column is only refused if it's the only covered one" {
  samples = gray_beside(2, (x, _) => if x == 0 { 65_535 } else { 280 })
  dead_pixels = List.filled_by(12, y => Pixel { x: 0, y: u32(y) })
  expect_patch(Mosaic { ..mosaic_of(samples, 2), dead_pixels }, [13_743; 3])
  expect_refusal(Mosaic { ..mosaic_of(samples, 1), dead_pixels }, :covered_columns_dead)
}

test "a dead pixel below the covered columns is still refused" {
  samples = gray_beside(2, (_, _) => 280)
  dead_pixels = [Pixel { x: 0, y: 12 }]
  expect_refusal(Mosaic { ..mosaic_of(samples), dead_pixels }, :dead_pixel_outside_frame)
}

type Side = u32 where 2 <= it <= 20

// The whole linear picture, and the whole finished one.
fn pictures(mosaic: Mosaic, factor: u32) -> (List<u16>, List<u8>) {
  size = 3 * Int(mosaic.width) * mosaic.height
  var levels = List.filled(size, u16(7)), bytes = List.filled(size, u8(7))
  develop(mosaic, edit levels, 3 * mosaic.width)
  finish(mosaic, shrunk_by(factor), edit bytes, 3 * mosaic.width)
  (levels, bytes)
}

test "any covered columns give the picture of their level, whatever the dead pixels read" (
  seed: u16,
  width: Side,
  height: Side,
  pattern: Pattern,
  black_level: u16,
  stuck_at: u16,
) {
  var rng = random.new(seed), samples = List<u16>(), dead_pixels = List<Pixel>()
  stride = u32(width + Sim.below(3))
  for _ in 0..(height - 1) * stride + width { samples.push(u16(rng.below(4095))) }

  // The first two-by-two are spared, so that every color and the first column have a live pixel.
  var stuck = copy samples
  for _ in 0..width * height * sim.one_of([0, 1, 6, 30]) / 10 {
    pixel = Pixel { x: u32(rng.below(width)), y: u32(rng.below(height)) }
    if pixel.x < 2 and pixel.y < 2 { continue }
    dead_pixels.push(pixel)
    stuck[pixel.y * stride + pixel.x] = stuck_at
  }

  sensor = mosaic_of(samples, u32(1 + Sim.below(width)))
  mosaic = Mosaic { ..sensor, width, height, stride, pattern, black_level, dead_pixels }
  uncovered = Mosaic { ..mosaic, black_level: plain.black_level(mosaic), covered_columns: 0 }
  factor = u32(1 + Sim.below(16))
  both = pictures(mosaic, factor)
  expect both.0 == plain.develop(mosaic)
  expect both == pictures(uncovered, factor)
  expect both == pictures(Mosaic { ..mosaic, samples: stuck }, factor)
}
