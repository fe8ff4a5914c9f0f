// The checks that linear and finished pictures share. When several things are wrong, the order of
// the checks decides the refusal, and tests/refusals.tests holds it fixed.

part of demosaic

// Checks all of a mosaic but its dead pixels, which mending checks.
fn frame_and_balance(mosaic: Mosaic) -> (Frame, Balance) {
  claim terminates
  claim succeeds == is_readable(mosaic)
  claim if fails problem { has_mosaic_problem(mosaic, problem) }
  claim if succeeds { stands_for(mosaic, result.0, result.1) }

  frame = Frame(mosaic.samples, mosaic.width, mosaic.height, mosaic.stride, mosaic.pattern)
  balance = Balance(black_level(mosaic, frame), mosaic.white_level, mosaic.gains)
  proof has_same_colors(mosaic, frame, balance)
  proof has_same_samples(mosaic, frame)
  (frame, balance)
}

fn black_level(mosaic: Mosaic, frame: Frame) -> u16 {
  proved require is_frame_of(mosaic, frame)
  claim terminates
  claim if succeeds { black_of(mosaic) == result } else { black_of(mosaic) is none }
  claim (fails :too_many_covered_columns) == (mosaic.covered_columns > mosaic.width)
  claim if fails problem { problem is :too_many_covered_columns | :covered_columns_dead }
  claim if fails :covered_columns_dead { are_covered_columns_dead(mosaic) }

  if mosaic.covered_columns == 0 { return mosaic.black_level }
  proof if mosaic.covered_columns <= mosaic.width { has_same_columns(mosaic, frame) }
  measure_black(frame, mosaic.covered_columns, mosaic.dead_pixels)
}

// Checks that a buffer has room for a crop that isn't empty. The sizes count its values or bytes.
fn check_output(crop: Crop, pixel_size: Int, out_size: Size, out_stride: u32) {
  proved require 3 <= pixel_size <= 4

  row_size = pixel_size * crop.width
  if out_stride < row_size { fail Problem.output_rows_overlap }
  if not holds_rows(out_size, row_size, crop.height, out_stride) { fail Problem.output_too_small }
}
