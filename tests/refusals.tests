// Tests that a bad call is refused, for the right problem, and writes nothing.

import /balance { Gains }
import /dead_list { Pixel }
import /demosaic { Mosaic, develop, develop_crop, finish, finish_crop }
import /finisher { Finish }
import /picture { Crop }
import /problem { Problem }
import ./helpers/camera { Camera, daylight_camera, paper, usual_gains }
import ./helpers/drawn { daylight_readings }
import ./helpers/pictures { high_bytes, shrunk_by, unwritten, vivid, with_first_row }
import ./helpers/refusals { expect_refusal, expect_refusal_to_finish }

test "a bad size, level, gain or list of dead pixels is refused" {
  samples = Camera {}.shoot((_, _) => paper.readings)
  good = Camera {}.mosaic(samples)
  outside = [Pixel { x: 12, y: 0 }]
  top_left = [Pixel { x: 0, y: 0 }]
  no_gain = Gains { ..good.gains, blue: 0.0 }
  expect_refusal(Mosaic { ..good, width: 1 }, :frame_too_small)
  expect_refusal(Mosaic { ..good, stride: 11 }, :sample_rows_overlap)
  expect_refusal(Mosaic { ..good, samples: samples[1..] }, :too_few_samples)
  expect_refusal(Mosaic { ..good, white_level: 256 }, :white_not_above_black)
  expect_refusal(Mosaic { ..good, gains: no_gain }, :bad_gain)
  expect_refusal(Mosaic { ..good, dead_pixels: outside }, :dead_pixel_outside_frame)
  tiny = Mosaic { ..good, width: 2, height: 2, dead_pixels: top_left }
  expect_refusal(tiny, :whole_color_dead)
}

test "an output that can't hold the picture is refused, and left alone" {
  samples = daylight_readings(3, 4 * 2)
  mosaic = daylight_camera(4, 2, :rggb).mosaic(samples)
  var out = List.filled(24, u16(unwritten))
  expect develop(mosaic, edit out, 11) fails :output_rows_overlap
  expect develop(mosaic, edit out, 13) fails :output_too_small
  expect develop(mosaic, edit out, u32.max_value()) fails :output_too_small
  expect out.all(level => level == unwritten)
}

test "a factor outside 1 to 16 is refused" {
  samples = Camera {}.shoot((_, _) => paper.readings)
  how = shrunk_by(each(0, 17, u32.max_value()), vivid)
  expect_refusal_to_finish(Camera {}.mosaic(samples), how, :bad_factor)
}

test "a bad matrix is refused" {
  samples = Camera {}.shoot((_, _) => paper.readings)
  how = each(
    with_first_row(8.5, -8.0, 0.0),
    with_first_row(1.0, -1.0, 0.0),
    with_first_row(-1.0, 0.0, 0.0),
    with_first_row(0.0 / 0.0, 0.0, 1.0),
  )
  expect_refusal_to_finish(Camera {}.mosaic(samples), how, :bad_matrix)
}

test "a bad table is refused" {
  samples = Camera {}.shoot((_, _) => paper.readings)
  var falling = high_bytes()
  falling[0] = 1
  curve = each(copy high_bytes()[..65_535], falling, high_bytes().map(byte => min(byte, 254)))
  expect_refusal_to_finish(
    Camera {}.mosaic(samples),
    Finish { ..shrunk_by(1, vivid), curve },
    :bad_table,
  )
}

// The order in which a call looks for what's wrong.
const order: [Problem; 15] = [
  :frame_too_small,
  :sample_rows_overlap,
  :too_few_samples,
  :too_many_covered_columns,
  :covered_columns_dead,
  :white_not_above_black,
  :bad_gain,
  :bad_factor,
  :bad_matrix,
  :bad_table,
  :dead_pixel_outside_frame,
  :whole_color_dead,
  :crop_outside_frame,
  :output_rows_overlap,
  :output_too_small,
]

fn dead_pixels_for(wrong: [Problem]) -> List<Pixel> {
  var dead = List<Pixel>()
  if wrong.has(:covered_columns_dead) { dead += List.filled_by(12, y => Pixel { x: 0, y: u32(y) }) }
  if wrong.has(:dead_pixel_outside_frame) { dead.push(Pixel { x: 12, y: 0 }) }
  if wrong.has(:whole_color_dead) {
    dead += List.filled_by(36, i => Pixel { x: u32(i % 6 * 2), y: u32(i / 6 * 2) })
  }

  dead
}

// Each call has one problem, and all that come after it too.
test "when several things are wrong, the refusal is for the first in a fixed order" {
  wrong = order[each(0..15)..]
  samples = List.filled(if wrong.has(:too_few_samples) { 5 } else { 12 * 12 }, u16(300))
  dead_pixels = dead_pixels_for(wrong)
  mosaic = Mosaic {
    ..Camera {}.mosaic(samples, dead_pixels),
    height: if wrong.has(:frame_too_small) { 1 } else { 12 },
    stride: if wrong.has(:sample_rows_overlap) { 11 } else { 12 },
    covered_columns: if wrong.has(:too_many_covered_columns) { 13 } else { 1 },
    white_level: if wrong.has(:white_not_above_black) { 0 } else { 4095 },
    gains: Gains { ..usual_gains, blue: if wrong.has(:bad_gain) { 0.0 } else { 1.6 } },
  }

  curve = if wrong.has(:bad_table) { List.filled(1, u8(255)) } else { List<u8>() }
  how = Finish {
    ..with_first_row(if wrong.has(:bad_matrix) { -1.0 } else { 1.0 }, 0.0, 0.0),
    factor: if wrong.has(:bad_factor) { 0 } else { 1 },
    curve,
  }

  crop = Crop { x: if wrong.has(:crop_outside_frame) { 1 } else { 0 }, y: 0, width: 12, height: 12 }
  stride: u32 = if wrong.has(:output_rows_overlap) { 35 } else { 36 }
  var bytes = List.filled(35, u8(unwritten)), levels = List.filled(35, u16(unwritten))
  expect finish_crop(mosaic, how, crop, edit bytes, stride) fails first and first == wrong[0]

  // A linear picture has no factor, matrix or table.
  linear = wrong.filter(problem => problem is not :bad_factor | :bad_matrix | :bad_table)
  expect develop_crop(mosaic, crop, edit levels, stride) fails other and other == linear[0]

  // `finish` needs the factor for the picture's size, so it looks at that before anything else.
  if wrong.has(:bad_factor) {
    expect finish(mosaic, how, edit bytes, stride) fails :bad_factor
  }
}
