// Tests the steps from the linear picture to the finished one: shrinking, the matrix, the curve and
// the layout.

import random
import /demosaic { finish_crop }
import /finisher { Finish, Layout }
import /frame { Pattern }
import /picture { Crop }
import /shrink { Factor }
import ./helpers/camera { Camera, Surface, brick, glare, ink, linear_camera, paper, skin }
import ./helpers/drawn { MediumSide, any_matrix, noise }
import ./helpers/pictures {
  finished, high_bytes, identity, magnifier, matrix_of, shrunk_by, unwritten, vivid, with_first_row,
}
import ./helpers/refusals { expect_refusal_to_finish }

fn expect_finished_as(surface: Surface, how: Finish, pixel: [u8]) {
  samples = Camera {}.shoot((_, _) => surface.readings)
  expect finished(Camera {}.mosaic(samples), how).is_all(pixel)
}

test "skin is finished in each layout" {
  expect_finished_as(skin, shrunk_by(1, vivid), [205, 149, 110])
  expect_finished_as(skin, Finish { ..shrunk_by(1, vivid), layout: :rgba }, [205, 149, 110, 255])
  expect_finished_as(skin, Finish { ..shrunk_by(1, vivid), layout: :bgra }, [110, 149, 205, 255])
  expect_finished_as(skin, shrunk_by(1), skin.bytes)
}

test "a matrix's rows may be scaled differently" {
  matrix = matrix_of([[3.5, -1.0, -0.5], [-1.0, 6.0, -1.0], [0.0, -0.25, 0.75]])
  how = shrunk_by(1, matrix)
  expect_finished_as(skin, how, [205, 149, 110])
  expect_finished_as(paper, how, [207; 3])
  expect_finished_as(ink, how, [91; 3])
  expect_finished_as(glare, how, [255; 3])
  expect_finished_as(brick, how, [255, 0, 91])
}

test "the strongest rows leave paper gray" {
  expect_finished_as(paper, with_first_row(16.0, -15.0, 0.0), [207; 3])
  expect_finished_as(paper, with_first_row(32.0, -30.0, 0.0), [207; 3])
}

// In exact arithmetic, both rows come to 16 and -15 once divided.
test "a row in decimals may round to just within 16, or just past it" {
  expect_finished_as(paper, with_first_row(1.6, -1.5, 0.0), [207; 3])

  samples = Camera {}.shoot((_, _) => paper.readings)
  expect_refusal_to_finish(Camera {}.mosaic(samples), with_first_row(0.16, -0.15, 0.0), :bad_matrix)
}

test "a table takes the place of sRGB" {
  curve = high_bytes()
  how = Finish { ..shrunk_by(1, vivid), curve }
  expect_finished_as(skin, how, [156, 76, 40])
  expect_finished_as(paper, how, [160; 3])
  expect_finished_as(glare, how, [255; 3])
}

fn rows_of_grays(grays: [u8], rows: Int) -> List<u8> {
  List.filled(rows, grays.flat_map(gray => [gray; 3])).flatten()
}

test "a block is the mean of the pixels that it has" {
  samples = Camera {}.shoot((x, _) => if x == 6 or x == 11 { ink.readings } else { paper.readings })
  mosaic = Camera {}.mosaic(samples)
  expect finished(mosaic, shrunk_by(4, vivid)).values == rows_of_grays([207, 187, 187], 3)
  expect finished(mosaic, shrunk_by(5, vivid)).values == rows_of_grays([207, 191, 163], 3)
  expect finished(mosaic, shrunk_by(16, vivid)).values == [194; 3]
}

test "the mean is taken before the matrix clips a color" {
  samples = Camera {}.shoot((x, _) => if x <= 5 { brick.readings } else { paper.readings })
  expect finished(Camera {}.mosaic(samples), shrunk_by(12, vivid)).values == [228, 150, 163]
}

test "gray stripes stay gray, with any matrix and factor" (
  seed: u16,
  width: MediumSide,
  pattern: Pattern,
  factor: Factor,
) {
  var rng = random.new(seed)
  least = rng.below(65_281)
  samples = List.filled(5, noise(edit rng, width, least, 256)).flatten()
  curve = magnifier(least)
  how = Finish { factor: u32(factor), matrix: any_matrix(edit rng), curve, layout: :rgb }
  mosaic = linear_camera(width, 5, pattern).mosaic(samples)
  picture = finished(mosaic, how)
  expect picture.values.chunks(3).all(pixel => pixel[0] == pixel[1] == pixel[2])
  expect picture == finished(mosaic, Finish { ..how, matrix: identity })
}

test "a saturated block is white, whatever is around it" (
  seed: u16,
  factor: Factor,
  layout: Layout,
) {
  var rng = random.new(seed)
  var samples = noise(edit rng, 36 * 36, 0, 3000)
  for y in factor..2 * factor + 1 {
    for x in factor..2 * factor + 1 { samples[y * 36 + x] = u16(glare.readings[x % 2 + y % 2]) }
  }

  // Only the very top level is white in this table.
  curve = List.filled(65_535, u8(0)) + [255]
  mosaic = Camera { width: 36, height: 36 }.mosaic(samples)
  how = Finish { factor: u32(factor), matrix: any_matrix(edit rng), curve, layout }
  var out = List.filled(layout.name.size, u8(unwritten))
  finish_crop(mosaic, how, Crop { x: 1, y: 1, width: 1, height: 1 }, edit out, 4)
  expect out.all(byte => byte == 255)
}
