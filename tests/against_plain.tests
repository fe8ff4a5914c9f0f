// Compares the library with the plain version in plain.tests, on frames of noise.

import random
import sim
import /balance { Gains }
import /dead_list { Pixel }
import /demosaic { Mosaic, develop_crop, finish_crop }
import /finisher { Finish, Layout }
import /frame { Pattern }
import /picture { Crop }
import /shrink { Factor }
import /tile
import ./helpers/camera { daylight_camera, daylight_gains, linear_camera }
import ./helpers/drawn {
  Gain, MediumSide, SmallSide, any_crop, any_matrix, daylight_readings, noise, scatter,
  scatter_anywhere,
}
import ./helpers/pictures { Picture, developed, identity, magnifier, unwritten }
import ./plain

test "a small frame matches the plain version" (
  seed: u16,
  width: SmallSide,
  height: SmallSide,
  pattern: Pattern,
  red: Gain,
  green: Gain,
  blue: Gain,
) {
  samples = daylight_readings(seed, width * height)
  for gains in [daylight_gains, Gains { red, green, blue }] {
    mosaic = daylight_camera(width, height, pattern, gains).mosaic(samples)
    expect developed(mosaic).values == plain.develop(mosaic)
  }
}

test "a frame of several tiles matches the plain version" {
  set_time_limit(120s)
  (width, height) = each(
    (2 * tile.max_width + 1, 5),
    (5, 2 * tile.max_height + 1),
    (tile.max_width + 3, tile.max_height + 3),
  )
  samples = daylight_readings(1, width * height)
  dead_pixels = scatter(1, width, height, width * height / 20)
  mosaic = daylight_camera(width, height, each(Pattern.all)).mosaic(samples, dead_pixels)
  expect developed(mosaic).values == plain.develop(mosaic)
}

test "a frame with any share of dead pixels matches the plain version" (
  seed: u16,
  width: SmallSide,
  height: SmallSide,
  pattern: Pattern,
) {
  samples = daylight_readings(seed, width * height)
  for tenths in [1, 6, 30] {
    dead_pixels = scatter(seed, width, height, width * height * tenths / 10)
    mosaic = daylight_camera(width, height, pattern).mosaic(samples, dead_pixels)
    expect developed(mosaic).values == plain.develop(mosaic)
  }
}

// Expects a crop to have the plain version's colors, and the noise around its rows to be kept.
fn expect_plain_linear_crop(mosaic: Mosaic, crop: Crop, padding: Int, spare: Int) {
  row_size = 3 * Int(crop.width)
  stride = row_size + padding
  var out = daylight_readings(6, (crop.height - 1) * stride + row_size + spare), expected = copy out
  whole = Picture { values: plain.develop(mosaic), width: mosaic.width, pixel_size: 3 }
  colors = whole.cut_out(crop).values
  for y in 0..Int(crop.height) {
    expected[y * stride..y * stride + row_size].copy_from(colors.chunk(y, row_size))
  }

  develop_crop(mosaic, crop, edit out, u32(stride))
  expect out == expected
}

test "a crop of a padded frame with dead pixels matches the plain version" (
  seed: u16,
  width: SmallSide,
  height: SmallSide,
  pattern: Pattern,
) {
  // The padding is noise too, and the last row may have none.
  stride = u32(width + 1 + Sim.below(5))
  samples = daylight_readings(seed, (height - 1) * stride + width + Sim.below(3))
  dead_pixels = scatter_anywhere(seed, width, height, width * height * sim.one_of([1, 6, 30]) / 10)
  mosaic = Mosaic { ..daylight_camera(width, height, pattern).mosaic(samples, dead_pixels), stride }
  expect_plain_linear_crop(mosaic, any_crop(width, height), Sim.below(4), Sim.below(3))
}

test "a crop of several tiles matches the plain version, up to a padded frame's last row and column" {
  set_time_limit(120s)
  (width, height) = (u32(tile.max_width + 5), u32(tile.max_height + 5))
  samples = daylight_readings(7, (height - 1) * (width + 3) + width)
  corners = [Pixel { x: 0, y: 0 }, Pixel { x: width - 1, y: height - 1 }]
  dead_pixels = scatter(7, width, height, 1000) + corners
  camera = daylight_camera(width, height, each(Pattern.all))
  mosaic = Mosaic { ..camera.mosaic(samples, dead_pixels), stride: width + 3 }
  expect_plain_linear_crop(mosaic, Crop { x: 1, y: 3, width: width - 1, height: height - 3 }, 2, 0)
}

// Expects a crop to have the plain version's bytes, to within `error` levels before the curve, and
// the bytes between and after its rows to be kept.
fn expect_plain_finished_crop(
  linear: [u16],
  mosaic: Mosaic,
  how: Finish,
  crop: Crop,
  padding: Int,
  error: F64,
) {
  size = how.layout.name.size
  stride = size * crop.width + padding
  var out = List.filled(stride * crop.height, u8(unwritten))
  finish_crop(mosaic, how, crop, edit out, u32(stride))

  for y in 0..Int(crop.height) {
    row = out.chunk(y, stride)
    expect row[size * crop.width..].all(byte => byte == unwritten)
    for x in 0..Int(crop.width) {
      low = plain.finish_pixel(linear, mosaic, how, crop.x + x, crop.y + y, -error)
      high = plain.finish_pixel(linear, mosaic, how, crop.x + x, crop.y + y, error)
      for i, byte in row.chunk(x, size) { expect low[i] <= byte <= high[i] }
    }
  }
}

test "any finished crop is within a level of the plain version, with any matrix" (
  seed: u16,
  width: MediumSide,
  height: MediumSide,
  pattern: Pattern,
  factor: Factor,
  layout: Layout,
) {
  var rng = random.new(seed)
  is_magnified = rng.below(2) == 0
  samples = if is_magnified {
    noise(edit rng, width * height, 50_000, 60)
  } else {
    noise(edit rng, width * height, 0, 65_536)
  }

  curve = if is_magnified { magnifier(49_900) } else { List<u8>() }
  mosaic = linear_camera(width, height, pattern).mosaic(samples)
  how = Finish { factor: u32(factor), matrix: any_matrix(edit rng), curve, layout }
  crop = any_crop(Int(width).ceil_div(factor), Int(height).ceil_div(factor))
  expect_plain_finished_crop(plain.develop(mosaic), mosaic, how, crop, Sim.below(4), 1.0)
}

test "with the identity matrix, a finished crop of several tiles has exactly the plain version's means" {
  set_time_limit(120s)
  (width, height) = (u32(tile.max_width + 27), u32(tile.max_height + 21))
  var rng = random.new(1)
  samples = noise(edit rng, width * height, 60_050, 150)
  dead_pixels = [Pixel { x: 240, y: 48 }, Pixel { x: width - 1, y: height - 1 }]
  mosaic = linear_camera(width, height, :gbrg).mosaic(samples, dead_pixels)
  linear = plain.develop(mosaic)
  curve = magnifier(60_000)

  for factor in 1..=16 {
    how = Finish { factor: u32(factor), matrix: identity, curve, layout: Layout.all[factor % 3] }
    (across, down) = (u32(Int(width).ceil_div(factor)), u32(Int(height).ceil_div(factor)))
    crop = Crop { x: 1, y: 1, width: across - 1, height: down - 1 }
    expect_plain_finished_crop(linear, mosaic, how, crop, factor % 4, 0.0)
  }
}
