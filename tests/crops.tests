// Tests that a crop is that area of the whole picture, and that a call keeps to its buffers.

import random
import sim
import /dead_list { Pixel }
import /demosaic { Mosaic, develop, develop_crop, finish_crop }
import /finisher { Finish, Layout }
import /frame { Pattern }
import /picture { Crop }
import /shrink { Factor }
import /tile
import ./helpers/camera { Camera, daylight_camera, ink, linear_camera, paper, stuck }
import ./helpers/drawn {
  MediumSide, SmallSide, any_crop, any_matrix, daylight_readings, noise, scatter,
}
import ./helpers/pictures {
  developed, developed_crop, finished, finished_crop, shrunk_by, unwritten, vivid,
}

test "a crop is that area of the whole picture" (
  seed: u16,
  width: SmallSide,
  height: SmallSide,
  pattern: Pattern,
) {
  samples = daylight_readings(seed, width * height)
  dead_pixels = scatter(seed, width, height, Sim.below(width * height))
  mosaic = daylight_camera(width, height, pattern).mosaic(samples, dead_pixels)
  crop = any_crop(width, height)
  expect developed_crop(mosaic, crop) == developed(mosaic).cut_out(crop)
}

test "a crop of several tiles is that area of the whole picture, even from an odd row or column" {
  set_time_limit(120s)
  (width, height) = (u32(tile.max_width + 20), u32(tile.max_height + 20))
  samples = daylight_readings(4, width * height)
  dead_pixels = scatter(4, width, height, 1000)
  mosaic = daylight_camera(width, height, each(Pattern.all)).mosaic(samples, dead_pixels)
  whole = developed(mosaic)
  for (x, y) in [(u32(1), u32(0)), (0, 1), (7, 9), (8, 8)] {
    crop = Crop { x, y, width: width - 9, height: height - 9 }
    expect developed_crop(mosaic, crop) == whole.cut_out(crop)
  }
}

test "a crop is that area of the whole finished picture, whatever the dead pixels read" (
  seed: u16,
  width: MediumSide,
  height: MediumSide,
  pattern: Pattern,
  factor: Factor,
  layout: Layout,
  stuck_at: u16,
) {
  var rng = random.new(seed), dead_pixels = List<Pixel>()
  samples = noise(edit rng, width * height, 0, 65_536)
  for i in 2 * Int(width)..samples.size {
    if rng.below(8) == 0 {
      dead_pixels.push(Pixel { x: u32(i % width), y: u32(i / width) })
    }
  }

  mosaic = linear_camera(width, height, pattern).mosaic(samples, dead_pixels)
  how = Finish { factor: u32(factor), matrix: any_matrix(edit rng), curve: [], layout }
  crop = any_crop(Int(width).ceil_div(factor), Int(height).ceil_div(factor))
  expect finished_crop(Mosaic { ..mosaic, samples: stuck(mosaic, stuck_at) }, how, crop)
    == finished(mosaic, how).cut_out(crop)
}

test "a crop that leaves the frame is refused, and an empty one writes nothing" {
  samples = daylight_readings(5, 4 * 4)
  mosaic = daylight_camera(4, 4, :bggr).mosaic(samples)
  var out = List.filled(48, u16(unwritten))
  for crop in [
    Crop { x: 3, y: 0, width: 2, height: 1 },
    Crop { x: 0, y: 1, width: 1, height: 4 },
    Crop { x: u32.max_value(), y: 0, width: 2, height: 1 },
    Crop { x: 0, y: 5, width: 0, height: 0 },
  ] {
    expect develop_crop(mosaic, crop, edit out, 12) fails :crop_outside_frame
  }

  develop_crop(mosaic, Crop { x: 4, y: 1, width: 0, height: 3 }, edit out, 0)
  develop_crop(mosaic, Crop { x: 1, y: 1, width: 3, height: 0 }, edit out, 9)
  expect out.all(level => level == unwritten)
}

test "a shrunk crop may have an odd stride, and has to fit its picture and its buffer" {
  var samples =
    Camera {}.shoot((x, _) => if x == 6 or x == 11 { ink.readings } else { paper.readings })
  samples[6 * 12 + 6] = each(0, 65_535)
  dead_pixels = [Pixel { x: 6, y: 6 }]
  mosaic = Camera {}.mosaic(samples, dead_pixels)
  how = Finish { ..shrunk_by(5, vivid), layout: :bgra }
  crop = Crop { x: 1, y: 1, width: 2, height: 2 }

  var out = List.filled(17, u8(unwritten))
  expect finish_crop(mosaic, how, crop, edit out[..16], 9) fails :output_too_small
  expect finish_crop(mosaic, how, crop, edit out, 7) fails :output_rows_overlap
  for outside in [
    Crop { ..crop, x: 2 },
    Crop { ..crop, y: 2 },
    Crop { ..crop, x: u32.max_value() },
    Crop { x: 4, y: 0, width: 0, height: 0 },
  ] {
    expect finish_crop(mosaic, how, outside, edit out, 9) fails :crop_outside_frame
  }

  finish_crop(mosaic, how, Crop { x: 3, y: 1, width: 0, height: 2 }, edit out, 0)
  finish_crop(mosaic, how, Crop { x: 1, y: 3, width: 2, height: 0 }, edit out, 0)
  expect out == [unwritten; 17]

  finish_crop(mosaic, how, crop, edit out, 9)
  row: List<u8> = [191, 191, 191, 255, 163, 163, 163, 255]
  expect out == row + [unwritten] + row
}

test "padding is neither read nor written" {
  samples = daylight_readings(2, 5 * 4)
  padded = samples.chunks(5).map(row => row + [9999, 9999]).flatten()
  mosaic = daylight_camera(5, 4, :grbg).mosaic(samples)

  var out = List.filled(4 * 17 + 40, u16(unwritten))
  develop(Mosaic { ..mosaic, samples: padded[..26], stride: 7 }, edit out, 17)
  rows = developed(mosaic).values.chunks(15).map(row => row + [unwritten; 2])
  expect out == rows.flatten() + [unwritten; 40]
}
