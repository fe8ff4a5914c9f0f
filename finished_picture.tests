// Tests `finish` and `finish_crop`, as a caller sees them.

import random
import ./balance { Gains }
import ./dead_list { Pixel }
import ./demosaic { Mosaic, finish_crop }
import ./finisher { Finish, Layout }
import ./frame { Pattern }
import ./tests/helpers/camera {
  Camera, Surface, brick, glare, ink, linear_camera, paper, skin, stuck,
}
import ./tests/helpers/drawn { MediumSide, any_crop, any_matrix, noise }
import ./tests/helpers/pictures {
  finished, finished_crop, high_bytes, identity, magnifier, matrix_of, shrunk_by, unwritten, vivid,
  with_first_row,
}
import ./tests/helpers/refusals { expect_refusal, expect_refusal_to_finish }

fn expect_flat(surface: Surface, how: Finish, pixel: [u8]) {
  samples = Camera {}.shoot((_, _) => surface.readings)
  expect finished(Camera {}.mosaic(samples), how).is_all(pixel)
}

test "skin is finished in each layout" {
  expect_flat(skin, shrunk_by(1, vivid), [205, 149, 110])
  expect_flat(skin, Finish { ..shrunk_by(1, vivid), layout: :rgba }, [205, 149, 110, 255])
  expect_flat(skin, Finish { ..shrunk_by(1, vivid), layout: :bgra }, [110, 149, 205, 255])
  expect_flat(skin, shrunk_by(1), skin.bytes)
}

test "a matrix's rows may be scaled differently" {
  matrix = matrix_of([[3.5, -1.0, -0.5], [-1.0, 6.0, -1.0], [0.0, -0.25, 0.75]])
  how = shrunk_by(1, matrix)
  expect_flat(skin, how, [205, 149, 110])
  expect_flat(paper, how, [207; 3])
  expect_flat(ink, how, [91; 3])
  expect_flat(glare, how, [255; 3])
  expect_flat(brick, how, [255, 0, 91])
}

test "the strongest rows leave paper gray" {
  expect_flat(paper, with_first_row(16.0, -15.0, 0.0), [207; 3])
  expect_flat(paper, with_first_row(32.0, -30.0, 0.0), [207; 3])
}

test "a table takes the place of sRGB" {
  curve = high_bytes()
  how = Finish { ..shrunk_by(1, vivid), curve }
  expect_flat(skin, how, [156, 76, 40])
  expect_flat(paper, how, [160; 3])
  expect_flat(glare, how, [255; 3])
}

fn inked_paper() -> List<u16> {
  Camera {}.shoot((x, _) => if x == 6 or x == 11 { ink.readings } else { paper.readings })
}

fn rows_of_grays(grays: [u8], rows: Int) -> List<u8> {
  List.filled(rows, grays.flat_map(gray => [gray; 3])).flatten()
}

test "a block is the mean of the pixels that it has" {
  samples = inked_paper()
  mosaic = Camera {}.mosaic(samples)
  expect finished(mosaic, shrunk_by(4, vivid)).values == rows_of_grays([207, 187, 187], 3)
  expect finished(mosaic, shrunk_by(5, vivid)).values == rows_of_grays([207, 191, 163], 3)
  expect finished(mosaic, shrunk_by(16, vivid)).values == [194; 3]
}

test "the mean is taken before the matrix clips a color" {
  samples = Camera {}.shoot((x, _) => if x <= 5 { brick.readings } else { paper.readings })
  expect finished(Camera {}.mosaic(samples), shrunk_by(12, vivid)).values == [228, 150, 163]
}

test "a shrunk crop may have an odd stride, and has to fit its picture and its buffer" {
  var samples = inked_paper()
  samples[6 * 12 + 6] = each(0, 65_535)
  dead_pixels = [Pixel { x: 6, y: 6 }]
  mosaic = Camera {}.mosaic(samples, dead_pixels)
  how = Finish { ..shrunk_by(5, vivid), layout: :bgra }
  crop = Crop { x: 1, y: 1, width: 2, height: 2 }

  var out = List.filled(17, u8(unwritten))
  expect finish_crop(mosaic, how, crop, edit out[..16], 9) fails :output_too_small
  expect finish_crop(mosaic, how, crop, edit out, 7) fails :output_rows_overlap
  for outside in [
    Crop { ..crop, x: 2 },
    Crop { ..crop, y: 2 },
    Crop { ..crop, x: u32.max_value() },
    Crop { x: 4, y: 0, width: 0, height: 0 },
  ] {
    expect finish_crop(mosaic, how, outside, edit out, 9) fails :crop_outside_frame
  }

  finish_crop(mosaic, how, Crop { x: 3, y: 1, width: 0, height: 2 }, edit out, 0)
  finish_crop(mosaic, how, Crop { x: 1, y: 3, width: 2, height: 0 }, edit out, 0)
  expect out == [unwritten; 17]

  finish_crop(mosaic, how, crop, edit out, 9)
  row: List<u8> = [191, 191, 191, 255, 163, 163, 163, 255]
  expect out == row + [unwritten] + row
}

test "a factor outside 1 to 16 is refused" {
  samples = Camera {}.shoot((_, _) => paper.readings)
  how = shrunk_by(each(0, 17, u32.max_value()), vivid)
  expect_refusal_to_finish(Camera {}.mosaic(samples), how, :bad_factor)
}

test "so is a bad matrix" {
  samples = Camera {}.shoot((_, _) => paper.readings)
  how = each(
    with_first_row(8.5, -8.0, 0.0),
    with_first_row(1.0, -1.0, 0.0),
    with_first_row(-1.0, 0.0, 0.0),
    with_first_row(0.0 / 0.0, 0.0, 1.0),
  )
  expect_refusal_to_finish(Camera {}.mosaic(samples), how, :bad_matrix)
}

test "so is a bad table" {
  samples = Camera {}.shoot((_, _) => paper.readings)
  var falling = high_bytes()
  falling[0] = 1
  curve = each(copy high_bytes()[..65_535], falling, high_bytes().map(byte => min(byte, 254)))
  expect_refusal_to_finish(
    Camera {}.mosaic(samples),
    Finish { ..shrunk_by(1, vivid), curve },
    :bad_table,
  )
}

test "so is a mosaic that couldn't be developed" {
  samples = Camera {}.shoot((_, _) => paper.readings)
  good = Camera {}.mosaic(samples)
  outside = [Pixel { x: 12, y: 0 }]
  top_left = [Pixel { x: 0, y: 0 }]
  no_gain = Gains { ..good.gains, blue: 0.0 }
  expect_refusal(Mosaic { ..good, width: 1 }, :frame_too_small)
  expect_refusal(Mosaic { ..good, stride: 11 }, :sample_rows_overlap)
  expect_refusal(Mosaic { ..good, samples: samples[1..] }, :too_few_samples)
  expect_refusal(Mosaic { ..good, white_level: 256 }, :white_not_above_black)
  expect_refusal(Mosaic { ..good, gains: no_gain }, :bad_gain)
  expect_refusal(Mosaic { ..good, dead_pixels: outside }, :dead_pixel_outside_frame)
  tiny = Mosaic { ..good, width: 2, height: 2, dead_pixels: top_left }
  expect_refusal(tiny, :whole_color_dead)
}

test "a crop is that area of the whole finished picture, whatever the dead pixels read" (
  seed: u16,
  width: MediumSide,
  height: MediumSide,
  pattern: Pattern,
  factor: Factor,
  layout: Layout,
  stuck_at: u16,
) {
  var rng = random.new(seed), dead_pixels = List<Pixel>()
  samples = noise(edit rng, width * height, 0, 65_536)
  for i in 2 * Int(width)..samples.size {
    if rng.below(8) == 0 {
      dead_pixels.push(Pixel { x: u32(i % width), y: u32(i / width) })
    }
  }

  mosaic = linear_camera(width, height, pattern).mosaic(samples, dead_pixels)
  how = Finish { factor: u32(factor), matrix: any_matrix(edit rng), curve: [], layout }
  crop = any_crop(Int(width).ceil_div(factor), Int(height).ceil_div(factor))
  expect finished_crop(Mosaic { ..mosaic, samples: stuck(mosaic, stuck_at) }, how, crop)
    == finished(mosaic, how).cut_out(crop)
}

test "gray stripes stay gray, with any matrix and factor" (
  seed: u16,
  width: MediumSide,
  pattern: Pattern,
  factor: Factor,
) {
  var rng = random.new(seed)
  least = rng.below(65_281)
  samples = List.filled(5, noise(edit rng, width, least, 256)).flatten()
  curve = magnifier(least)
  how = Finish { factor: u32(factor), matrix: any_matrix(edit rng), curve, layout: :rgb }
  mosaic = linear_camera(width, 5, pattern).mosaic(samples)
  picture = finished(mosaic, how)
  expect picture.values.chunks(3).all(pixel => pixel[0] == pixel[1] == pixel[2])
  expect picture == finished(mosaic, Finish { ..how, matrix: identity })
}

test "a saturated block is white, whatever is around it" (
  seed: u16,
  factor: Factor,
  layout: Layout,
) {
  var rng = random.new(seed)
  var samples = noise(edit rng, 36 * 36, 0, 3000)
  for y in factor..2 * factor + 1 {
    for x in factor..2 * factor + 1 { samples[y * 36 + x] = u16(glare.readings[x % 2 + y % 2]) }
  }

  // Only the very top level is white in this table.
  curve = List.filled(65_535, u8(0)) + [255]
  mosaic = Camera { width: 36, height: 36 }.mosaic(samples)
  how = Finish { factor: u32(factor), matrix: any_matrix(edit rng), curve, layout }
  var out = List.filled(layout.name.size, u8(unwritten))
  finish_crop(mosaic, how, Crop { x: 1, y: 1, width: 1, height: 1 }, edit out, 4)
  expect out.all(byte => byte == 255)
}
