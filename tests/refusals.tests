// Tests that a bad call is refused, for the right problem, and writes nothing.

import /balance { Gains }
import /dead_list { Pixel }
import /demosaic { Mosaic, develop }
import /finisher { Finish }
import ./helpers/camera { Camera, daylight_camera, paper }
import ./helpers/drawn { daylight_readings }
import ./helpers/pictures { high_bytes, shrunk_by, unwritten, vivid, with_first_row }
import ./helpers/refusals { expect_refusal, expect_refusal_to_finish }

test "a bad size, level, gain or list of dead pixels is refused" {
  samples = Camera {}.shoot((_, _) => paper.readings)
  good = Camera {}.mosaic(samples)
  outside = [Pixel { x: 12, y: 0 }]
  top_left = [Pixel { x: 0, y: 0 }]
  no_gain = Gains { ..good.gains, blue: 0.0 }
  expect_refusal(Mosaic { ..good, width: 1 }, :frame_too_small)
  expect_refusal(Mosaic { ..good, stride: 11 }, :sample_rows_overlap)
  expect_refusal(Mosaic { ..good, samples: samples[1..] }, :too_few_samples)
  expect_refusal(Mosaic { ..good, white_level: 256 }, :white_not_above_black)
  expect_refusal(Mosaic { ..good, gains: no_gain }, :bad_gain)
  expect_refusal(Mosaic { ..good, dead_pixels: outside }, :dead_pixel_outside_frame)
  tiny = Mosaic { ..good, width: 2, height: 2, dead_pixels: top_left }
  expect_refusal(tiny, :whole_color_dead)
}

test "an output that can't hold the picture is refused, and left alone" {
  samples = daylight_readings(3, 4 * 2)
  mosaic = daylight_camera(4, 2, :rggb).mosaic(samples)
  var out = List.filled(24, u16(unwritten))
  expect develop(mosaic, edit out, 11) fails :output_rows_overlap
  expect develop(mosaic, edit out, 13) fails :output_too_small
  expect develop(mosaic, edit out, u32.max_value()) fails :output_too_small
  expect out.all(level => level == unwritten)
}

test "a factor outside 1 to 16 is refused" {
  samples = Camera {}.shoot((_, _) => paper.readings)
  how = shrunk_by(each(0, 17, u32.max_value()), vivid)
  expect_refusal_to_finish(Camera {}.mosaic(samples), how, :bad_factor)
}

test "a bad matrix is refused" {
  samples = Camera {}.shoot((_, _) => paper.readings)
  how = each(
    with_first_row(8.5, -8.0, 0.0),
    with_first_row(1.0, -1.0, 0.0),
    with_first_row(-1.0, 0.0, 0.0),
    with_first_row(0.0 / 0.0, 0.0, 1.0),
  )
  expect_refusal_to_finish(Camera {}.mosaic(samples), how, :bad_matrix)
}

test "a bad table is refused" {
  samples = Camera {}.shoot((_, _) => paper.readings)
  var falling = high_bytes()
  falling[0] = 1
  curve = each(copy high_bytes()[..65_535], falling, high_bytes().map(byte => min(byte, 254)))
  expect_refusal_to_finish(
    Camera {}.mosaic(samples),
    Finish { ..shrunk_by(1, vivid), curve },
    :bad_table,
  )
}
