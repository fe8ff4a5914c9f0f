// Tests `finish` and `finish_crop`, as a caller sees them.

import random
import sim
import ./balance { Gains }
import ./dead_list { Pixel }
import ./demosaic { Mosaic, finish, finish_crop }
import ./finisher { Finish, Layout }
import ./frame { Pattern }
import ./matrix { Matrix, Weights }
import ./plain
import ./problem { Problem }
import ./tile

// What a red, a green and a blue pixel read.
type Surface = [u16; 3]

const skin: Surface = [1156, 1456, 756]
const brick: Surface = [1456, 656, 506]
const paper: Surface = [1456, 2656, 1756]
const ink: Surface = [456, 656, 506]
const sky: Surface = [3000, 4095, 3000]

// The samples of a 12 by 12 RGGB frame that only changes from column to column.
fn columns(surface_at: fn(Int) -> Surface) -> List<u16> {
  List.filled_by(12 * 12, i => surface_at(i % 12)[i % 2 + i / 12 % 2])
}

fn mosaic_of(samples: [u16]) -> Mosaic {
  Mosaic {
    samples,
    width: 12,
    height: 12,
    stride: 12,
    pattern: :rggb,
    black_level: 256,
    white_level: 4095,
    gains: Gains { red: 2.0, green: 1.0, blue: 1.6 },
    dead_pixels: [],
  }
}

fn matrix_of(rows: [[F32; 3]; 3]) -> Matrix {
  weights = rows.map(row => Weights { red: row[0], green: row[1], blue: row[2] })
  Matrix { red: weights[0], green: weights[1], blue: weights[2] }
}

const vivid = matrix_of([[1.75, -0.5, -0.25], [-0.25, 1.5, -0.25], [0.0, -0.5, 1.5]])
const identity = matrix_of([[1.0, 0.0, 0.0], [0.0, 1.0, 0.0], [0.0, 0.0, 1.0]])

fn usual() -> Finish { Finish { factor: 1, matrix: vivid, curve: [], layout: :rgb } }

fn with_first_row(red: F32, green: F32, blue: F32) -> Finish {
  Finish { ..usual(), matrix: Matrix { ..vivid, red: Weights { red, green, blue } } }
}

// The whole finished picture, with no padding between its rows.
fn finished(mosaic: Mosaic, how: Finish) -> List<u8> {
  row_size = how.layout.pixel_size() * Int(mosaic.width).ceil_div(how.factor)
  var out = List.filled(row_size * Int(mosaic.height).ceil_div(how.factor), u8(7))
  finish(mosaic, how, edit out, u32(row_size))
  out
}

fn expect_flat(surface: Surface, how: Finish, pixel: [u8]) {
  samples = columns(_ => surface)
  expect finished(mosaic_of(samples), how) == List.filled(12 * 12, copy pixel).flatten()
}

test "skin is finished in each layout" {
  expect_flat(skin, usual(), [205, 149, 110])
  expect_flat(skin, Finish { ..usual(), layout: :rgba }, [205, 149, 110, 255])
  expect_flat(skin, Finish { ..usual(), layout: :bgra }, [110, 149, 205, 255])
  expect_flat(skin, Finish { ..usual(), matrix: identity }, [182, 152, 126])
}

test "a matrix's rows may be scaled differently" {
  matrix = matrix_of([[3.5, -1.0, -0.5], [-1.0, 6.0, -1.0], [0.0, -0.25, 0.75]])
  how = Finish { ..usual(), matrix }
  expect_flat(skin, how, [205, 149, 110])
  expect_flat(paper, how, [207; 3])
  expect_flat(ink, how, [91; 3])
  expect_flat(sky, how, [255; 3])
  expect_flat(brick, how, [255, 0, 91])
}

test "the strongest rows leave paper gray" {
  expect_flat(paper, with_first_row(16.0, -15.0, 0.0), [207; 3])
  expect_flat(paper, with_first_row(32.0, -30.0, 0.0), [207; 3])
}

fn high_bytes() -> List<u8> { List.filled_by(65_536, level => u8(level / 256)) }

test "a table takes the place of sRGB" {
  curve = high_bytes()
  how = Finish { ..usual(), curve }
  expect_flat(skin, how, [156, 76, 40])
  expect_flat(paper, how, [160; 3])
  expect_flat(sky, how, [255; 3])
}

fn inked_paper() -> List<u16> {
  columns(x => if x == 6 or x == 11 { ink } else { paper })
}

fn rows_of_grays(grays: [u8], rows: Int) -> List<u8> {
  List.filled(rows, grays.flat_map(gray => [gray; 3])).flatten()
}

test "a block is the mean of the pixels that it has" {
  samples = inked_paper()
  mosaic = mosaic_of(samples)
  expect finished(mosaic, Finish { ..usual(), factor: 4 }) == rows_of_grays([207, 187, 187], 3)
  expect finished(mosaic, Finish { ..usual(), factor: 5 }) == rows_of_grays([207, 191, 163], 3)
  expect finished(mosaic, Finish { ..usual(), factor: 16 }) == [194; 3]
}

test "the mean is taken before the matrix clips a color" {
  samples = columns(x => if x <= 5 { brick } else { paper })
  expect finished(mosaic_of(samples), Finish { ..usual(), factor: 12 }) == [228, 150, 163]
}

test "a shrunk crop may have an odd stride, and has to fit its picture and its buffer" {
  var samples = inked_paper()
  samples[6 * 12 + 6] = each(0, 65_535)
  dead_pixels = [Pixel { x: 6, y: 6 }]
  mosaic = Mosaic { ..mosaic_of(samples), dead_pixels }
  how = Finish { ..usual(), factor: 5, layout: :bgra }
  crop = Crop { x: 1, y: 1, width: 2, height: 2 }

  var out = List.filled(17, u8(7))
  expect finish_crop(mosaic, how, crop, edit out[..16], 9) fails :output_too_small
  expect finish_crop(mosaic, how, crop, edit out, 7) fails :output_rows_overlap
  for outside in [
    Crop { ..crop, x: 2 },
    Crop { ..crop, y: 2 },
    Crop { ..crop, x: u32.max_value() },
    Crop { x: 4, y: 0, width: 0, height: 0 },
  ] {
    expect finish_crop(mosaic, how, outside, edit out, 9) fails :crop_outside_frame
  }

  finish_crop(mosaic, how, Crop { x: 3, y: 1, width: 0, height: 2 }, edit out, 0)
  finish_crop(mosaic, how, Crop { x: 1, y: 3, width: 2, height: 0 }, edit out, 0)
  expect out == [7; 17]

  finish_crop(mosaic, how, crop, edit out, 9)
  row: List<u8> = [191, 191, 191, 255, 163, 163, 163, 255]
  expect out == row + [7] + row
}

const empty_crop = Crop { x: 0, y: 0, width: 0, height: 0 }

// Expects the same refusal of a whole picture and of an empty crop, with nothing written.
fn expect_refusal(mosaic: Mosaic, how: Finish, problem: Problem) {
  var out = List.filled(3 * 12 * 12, u8(7))
  expect finish(mosaic, how, edit out, 3 * 12) fails whole and whole == problem
  expect finish_crop(mosaic, how, empty_crop, edit out, 0) fails empty and empty == problem
  expect out.all(byte => byte == 7)
}

test "a factor outside 1 to 16 is refused" {
  samples = columns(_ => paper)
  how = Finish { ..usual(), factor: each(0, 17, u32.max_value()) }
  expect_refusal(mosaic_of(samples), how, :bad_factor)
}

test "so is a bad matrix" {
  samples = columns(_ => paper)
  how = each(
    with_first_row(8.5, -8.0, 0.0),
    with_first_row(1.0, -1.0, 0.0),
    with_first_row(-1.0, 0.0, 0.0),
    with_first_row(0.0 / 0.0, 0.0, 1.0),
  )
  expect_refusal(mosaic_of(samples), how, :bad_matrix)
}

test "so is a bad table" {
  samples = columns(_ => paper)
  var falling = high_bytes()
  falling[0] = 1
  curve = each(copy high_bytes()[..65_535], falling, high_bytes().map(byte => min(byte, 254)))
  expect_refusal(mosaic_of(samples), Finish { ..usual(), curve }, :bad_table)
}

test "so is a mosaic that couldn't be developed" {
  samples = columns(_ => paper)
  good = mosaic_of(samples)
  outside = [Pixel { x: 12, y: 0 }]
  top_left = [Pixel { x: 0, y: 0 }]
  no_gain = Gains { ..good.gains, blue: 0.0 }
  expect_refusal(Mosaic { ..good, width: 1 }, usual(), :frame_too_small)
  expect_refusal(Mosaic { ..good, stride: 11 }, usual(), :sample_rows_overlap)
  expect_refusal(Mosaic { ..good, samples: samples[1..] }, usual(), :too_few_samples)
  expect_refusal(Mosaic { ..good, white_level: 256 }, usual(), :white_not_above_black)
  expect_refusal(Mosaic { ..good, gains: no_gain }, usual(), :bad_gain)
  expect_refusal(Mosaic { ..good, dead_pixels: outside }, usual(), :dead_pixel_outside_frame)
  tiny = Mosaic { ..good, width: 2, height: 2, dead_pixels: top_left }
  expect_refusal(tiny, usual(), :whole_color_dead)
}

type Side = u32 where 2 <= it <= 36

// Random readings, from `least` up to just under `least + spread`.
fn noise(edit rng: random.Rng, count: Int, least: Int, spread: Int) -> List<u16> {
  var values = List<u16>()
  for _ in 0..count { values.push(u16(least + rng.below(spread))) }
  values
}

// A 16-bit sensor with no gains, whose readings are its levels.
fn linear_mosaic(samples: [u16], width: u32, pattern: Pattern) -> Mosaic {
  Mosaic {
    ..mosaic_of(samples),
    width,
    height: u32(samples.size / width),
    stride: width,
    pattern,
    black_level: 0,
    white_level: 65_535,
    gains: Gains { red: 1.0, green: 1.0, blue: 1.0 },
  }
}

// A table with a byte for each of the 256 levels from `least` on, so that one level's error shows.
fn magnifier(least: Int) -> List<u8> {
  List.filled(least, u8(0)) + List.filled_by(256, i => u8(i)) + List.filled(65_280 - least, u8(255))
}

// Rows of any scale, from mild ones to nearly the strongest that are allowed.
fn any_matrix(edit rng: random.Rng) -> Matrix {
  var rows = [[F32(0); 3]; 3]
  for edit row in rows {
    strength = [100, 750][rng.below(2)]
    (first, second) = (rng.below(2 * strength) - strength, rng.below(2 * strength) - strength)
    scale = F32(1 + rng.below(1000)) / 777.0
    for i, weight in [first, second, 100 - first - second] { row[i] = F32(weight) * scale }
  }

  matrix_of(rows)
}

// Expects a crop to have the plain version's bytes, to within `error` levels before the curve, and
// the bytes between and after its rows to be kept.
fn expect_plain_crop(
  linear: [u16],
  mosaic: Mosaic,
  how: Finish,
  crop: Crop,
  padding: Int,
  error: F64,
) {
  size = how.layout.name.size
  stride = size * crop.width + padding
  var out = List.filled(stride * crop.height, u8(7))
  finish_crop(mosaic, how, crop, edit out, u32(stride))

  for y in 0..Int(crop.height) {
    row = out.chunk(y, stride)
    expect row[size * crop.width..].all(byte => byte == 7)
    for x in 0..Int(crop.width) {
      low = plain.finish_pixel(linear, mosaic, how, crop.x + x, crop.y + y, -error)
      high = plain.finish_pixel(linear, mosaic, how, crop.x + x, crop.y + y, error)
      for i, byte in row.chunk(x, size) { expect low[i] <= byte <= high[i] }
    }
  }
}

fn any_crop(mosaic: Mosaic, factor: Int) -> Crop {
  (width, height) = (Int(mosaic.width).ceil_div(factor), Int(mosaic.height).ceil_div(factor))
  (x, y) = (u32(Sim.below(width)), u32(Sim.below(height)))
  Crop { x, y, width: u32(1 + Sim.below(width - x)), height: u32(1 + Sim.below(height - y)) }
}

test "any crop is within a level of the plain version, with any matrix" (
  seed: u16,
  width: Side,
  height: Side,
  pattern: Pattern,
  factor: Factor,
  layout: Layout,
) {
  var rng = random.new(seed)
  is_magnified = rng.below(2) == 0
  samples = if is_magnified {
    noise(edit rng, width * height, 50_000, 60)
  } else {
    noise(edit rng, width * height, 0, 65_536)
  }

  curve = if is_magnified { magnifier(49_900) } else { List<u8>() }
  mosaic = linear_mosaic(samples, width, pattern)
  how = Finish { factor: u32(factor), matrix: any_matrix(edit rng), curve, layout }
  expect_plain_crop(plain.develop(mosaic), mosaic, how, any_crop(mosaic, factor), Sim.below(4), 1.0)
}

test "with the identity matrix, a crop of several tiles has exactly the plain version's means" {
  set_time_limit(120s)
  (width, height) = (u32(tile.max_width + 27), u32(tile.max_height + 21))
  var rng = random.new(1)
  samples = noise(edit rng, width * height, 60_050, 150)
  dead_pixels = [Pixel { x: 240, y: 48 }, Pixel { x: width - 1, y: height - 1 }]
  mosaic = Mosaic { ..linear_mosaic(samples, width, :gbrg), dead_pixels }
  linear = plain.develop(mosaic)
  curve = magnifier(60_000)

  for factor in 1..=16 {
    how = Finish { factor: u32(factor), matrix: identity, curve, layout: Layout.all[factor % 3] }
    (across, down) = (u32(Int(width).ceil_div(factor)), u32(Int(height).ceil_div(factor)))
    crop = Crop { x: 1, y: 1, width: across - 1, height: down - 1 }
    expect_plain_crop(linear, mosaic, how, crop, factor % 4, 0.0)
  }
}

test "a crop is that area of the whole finished picture, whatever the dead pixels read" (
  seed: u16,
  width: Side,
  height: Side,
  pattern: Pattern,
  factor: Factor,
  layout: Layout,
  stuck_at: u16,
) {
  var rng = random.new(seed), dead_pixels = List<Pixel>()
  samples = noise(edit rng, width * height, 0, 65_536)
  var stuck = copy samples
  for i in 2 * Int(width)..samples.size {
    if rng.below(8) > 0 { continue }
    dead_pixels.push(Pixel { x: u32(i % width), y: u32(i / width) })
    stuck[i] = stuck_at
  }

  mosaic = Mosaic { ..linear_mosaic(samples, width, pattern), dead_pixels }
  how = Finish { factor: u32(factor), matrix: any_matrix(edit rng), curve: [], layout }
  whole = finished(mosaic, how)

  crop = any_crop(mosaic, factor)
  size = layout.name.size
  var out = List.filled(size * crop.width * crop.height, u8(7))
  finish_crop(Mosaic { ..mosaic, samples: stuck }, how, crop, edit out, u32(size * crop.width))
  for y in 0..Int(crop.height) {
    start = size * ((crop.y + y) * Int(width).ceil_div(factor) + crop.x)
    expect out.chunk(y, size * crop.width) == whole[start..start + size * crop.width]
  }
}

test "gray stripes stay gray, with any matrix and factor" (
  seed: u16,
  width: Side,
  pattern: Pattern,
  factor: Factor,
) {
  var rng = random.new(seed)
  least = rng.below(65_281)
  samples = List.filled(5, noise(edit rng, width, least, 256)).flatten()
  curve = magnifier(least)
  how = Finish { factor: u32(factor), matrix: any_matrix(edit rng), curve, layout: :rgb }
  mosaic = linear_mosaic(samples, width, pattern)
  bytes = finished(mosaic, how)
  expect bytes.chunks(3).all(pixel => pixel[0] == pixel[1] == pixel[2])
  expect bytes == finished(mosaic, Finish { ..how, matrix: identity })
}

test "a saturated block is white, whatever is around it" (
  seed: u16,
  factor: Factor,
  layout: Layout,
) {
  var rng = random.new(seed)
  var samples = noise(edit rng, 36 * 36, 0, 3000)
  for y in factor..2 * factor + 1 {
    for x in factor..2 * factor + 1 { samples[y * 36 + x] = sky[x % 2 + y % 2] }
  }

  // Only the very top level is white in this table.
  curve = List.filled(65_535, u8(0)) + [255]
  mosaic = Mosaic { ..mosaic_of(samples), width: 36, height: 36, stride: 36 }
  how = Finish { factor: u32(factor), matrix: any_matrix(edit rng), curve, layout }
  var out = List.filled(layout.name.size, u8(7))
  finish_crop(mosaic, how, Crop { x: 1, y: 1, width: 1, height: 1 }, edit out, 4)
  expect out.all(byte => byte == 255)
}
