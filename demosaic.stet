// Rebuilds full-color pictures from a camera sensor's raw mosaic, for a caller in C.

// A panic would abort the daemon.
must not panic

part proofs/demosaic

import ./balance { Balance, Gains }
import ./covered { live_columns, measure_black }
import ./curve { is_good_table }
import ./dead_list { Pixel, is_listed }
import ./finished_picture { fits }
import ./finisher { Finish, Finisher }
import ./frame { Color, Frame, Pattern, holds_rows }
import ./mending { Mended, live_grid }
import ./model/black { live_mean }
import ./model/finishing { bytes_in, has_finished_area }
import ./model/grid { Grid, color_of, same_samples }
import ./model/reach { has_color }
import ./model/sights { fully_mended }
import ./picture { Crop, changes_only, has_area }
import ./problem { Problem }
import ./shrink { shrunk_side }

// One frame from the sensor. The library only reads it, and keeps nothing after the call.
pub data Mosaic {
  // One sample for each pixel, from the top row down, and from left to right.
  samples: [u16],
  width: u32,
  height: u32,
  // How many samples (not bytes) it is from the start of one row to the start of the next.
  stride: u32,
  pattern: Pattern,
  // What a pixel reads in the dark. It's ignored if any columns are covered.
  black_level: u16,
  // The lowest reading of a saturated pixel, such as 4095 for a 12-bit sensor.
  white_level: u16,
  gains: Gains,
  // The pixels whose samples are to be ignored, in any order. A pixel may be listed twice.
  dead_pixels: [Pixel],
  // How many columns at the frame's left edge are covered from the light. Unless it's 0, the black
  // level is the mean reading of their live pixels. They're still part of the picture.
  covered_columns: u32 = 0,
}

// Fills `out` with the whole picture: linear red, green and blue for each pixel, from 0 to 65535.
// Its rows start `out_stride` values (not bytes) apart, and any padding is left alone.
export fn develop(mosaic: Mosaic, edit out: [u16], out_stride: u32) fails Problem {
  claim terminates
  claim if fails { out == old out }

  spec all = Crop { x: 0, y: 0, width: mosaic.width, height: mosaic.height }
  spec is_good = is_sound(mosaic) and can_crop(mosaic, all, out.size, out_stride)
  claim succeeds == is_good
  claim if fails problem { has_problem(mosaic, all, out.size, out_stride, problem) }
  claim changes_only(old out, out, out_stride, 3 * Int(mosaic.width), mosaic.height)
  claim if succeeds { shows(out, out_stride, mosaic, all) }

  whole = Crop { x: 0, y: 0, width: mosaic.width, height: mosaic.height }
  develop_crop(mosaic, whole, edit out, out_stride)
}

// Fills `out` with one area of the picture, exactly as `develop` would give it. The crop's top left
// pixel goes at the start of `out`. A crop with no pixels writes nothing.
export fn develop_crop(mosaic: Mosaic, crop: Crop, edit out: [u16], out_stride: u32) fails Problem {
  claim terminates
  claim if fails { out == old out }

  // A good call is accepted. A bad one is refused, for something that really is wrong with it.
  spec is_good = is_sound(mosaic) and can_crop(mosaic, crop, out.size, out_stride)
  claim succeeds == is_good
  claim if fails problem { has_problem(mosaic, crop, out.size, out_stride, problem) }

  // Nothing is written between the crop's rows, or after them.
  claim changes_only(old out, out, out_stride, 3 * Int(crop.width), crop.height)

  // Every pixel of the crop is filled in, with a color that the crop has no say in.
  claim if succeeds { shows(out, out_stride, mosaic, crop) }

  frame = Frame(mosaic.samples, mosaic.width, mosaic.height, mosaic.stride, mosaic.pattern)
  balance = Balance(black_level(mosaic, frame), mosaic.white_level, mosaic.gains)
  proof has_same_colors(mosaic, frame, balance)
  proof has_same_samples(mosaic, frame)
  mended = Mended(frame, mosaic.dead_pixels, balance)

  if not crop.is_inside(frame) { fail :crop_outside_frame }
  if crop.width == 0 or crop.height == 0 { return }

  row_size = 3 * Int(crop.width)
  if out_stride < row_size { fail :output_rows_overlap }
  if not holds_rows(out.size, row_size, crop.height, out_stride) { fail :output_too_small }

  picture.paint(mended, balance, crop, edit out, out_stride)
}

// Fills `out` with the whole picture, finished as 8-bit pixels. Its rows start `out_stride` bytes
// apart, and any padding is left alone.
export fn finish(mosaic: Mosaic, how: Finish, edit out: [u8], out_stride: u32) fails Problem {
  claim terminates
  claim if fails { out == old out }

  spec all = whole_picture(mosaic, how)
  claim succeeds == can_finish(mosaic, how, all, out.size, out_stride)
  claim if fails problem {
    has_finishing_problem(mosaic, how, all, out.size, out_stride, problem)
  }

  claim changes_only(old out, out, out_stride, bytes_in(how.layout, all.width), all.height)
  claim if succeeds { shows_finished(out, out_stride, mosaic, how, all) }

  factor = how.checked_factor()
  (width, height) = (shrunk_side(mosaic.width, factor), shrunk_side(mosaic.height, factor))
  whole = Crop { x: 0, y: 0, width, height }
  finish_crop(mosaic, how, whole, edit out, out_stride)
}

// Fills `out` with one area of the finished picture, exactly as `finish` would give it. The crop is
// in the finished picture's pixels, and its top left one goes at the start of `out`. A crop with no
// pixels writes nothing.
export fn finish_crop(mosaic: Mosaic, how: Finish, crop: Crop, edit out: [u8], out_stride: u32)
    fails Problem {
  claim terminates
  claim if fails { out == old out }
  claim succeeds == can_finish(mosaic, how, crop, out.size, out_stride)
  claim if fails problem {
    has_finishing_problem(mosaic, how, crop, out.size, out_stride, problem)
  }

  claim changes_only(old out, out, out_stride, bytes_in(how.layout, crop.width), crop.height)
  claim if succeeds { shows_finished(out, out_stride, mosaic, how, crop) }

  frame = Frame(mosaic.samples, mosaic.width, mosaic.height, mosaic.stride, mosaic.pattern)
  balance = Balance(black_level(mosaic, frame), mosaic.white_level, mosaic.gains)
  proof has_same_colors(mosaic, frame, balance)
  proof has_same_samples(mosaic, frame)
  finisher = Finisher(how)
  mended = Mended(frame, mosaic.dead_pixels, balance)

  if not finished_picture.is_inside(crop, frame, finisher.factor) { fail :crop_outside_frame }
  if crop.width == 0 or crop.height == 0 { return }

  row_size = how.layout.pixel_size() * crop.width
  if out_stride < row_size { fail :output_rows_overlap }
  if not holds_rows(out.size, row_size, crop.height, out_stride) { fail :output_too_small }

  finished_picture.paint(mended, balance, finisher, crop, edit out, out_stride)
}

fn black_level(mosaic: Mosaic, frame: Frame) -> u16 {
  proved require is_frame_of(mosaic, frame)
  claim terminates
  claim if succeeds { black_of(mosaic) == result } else { black_of(mosaic) is none }
  claim (fails :too_many_covered_columns) == (mosaic.covered_columns > mosaic.width)
  claim if fails problem { problem is :too_many_covered_columns | :covered_columns_dead }
  claim if fails :covered_columns_dead { are_covered_columns_dead(mosaic) }

  if mosaic.covered_columns == 0 { return mosaic.black_level }
  proof if mosaic.covered_columns <= mosaic.width { has_same_columns(mosaic, frame) }
  measure_black(frame, mosaic.covered_columns, mosaic.dead_pixels)
}

// Says that a buffer has an area of a mosaic's picture, as model/ works it out.
pub spec fn shows(out: [u16], stride: Int, mosaic: Mosaic, crop: Crop) -> Bool {
  is_readable(mosaic)
    and has_area(
      out,
      stride,
      fully_mended(live_samples(mosaic)),
      crop.x,
      crop.y,
      crop.width,
      crop.height,
    )
}

// The same for an area of its finished picture.
pub spec fn shows_finished(
  out: [u8],
  stride: Int,
  mosaic: Mosaic,
  how: Finish,
  crop: Crop,
) -> Bool {
  is_readable(mosaic)
    and how.is_good()
    and has_finished_area(
      out,
      stride,
      fully_mended(live_samples(mosaic)),
      finisher_of(how),
      crop.x,
      crop.y,
      crop.width,
      crop.height,
    )
}

pub spec fn finisher_of(how: Finish) -> Finisher {
  require how.is_good()

  Finisher(how) catch _ { never }
}

// All that the picture is made from. It leaves out the dead pixels' readings and the padding.
pub spec fn live_samples(mosaic: Mosaic) -> Grid {
  require is_readable(mosaic)
  claim every y in 0..result.height {
    every x in 0..result.width { result.at(x, y) == live_sample(mosaic, x, y) }
  }

  Grid.of(
    mosaic.width,
    mosaic.height,
    mosaic.pattern,
    balance_of(mosaic),
    (x, y) => live_sample(mosaic, x, y),
  )
}

pub spec fn live_sample(mosaic: Mosaic, x: Int, y: Int) -> u16? {
  if is_listed(mosaic.dead_pixels, x, y) { none } else { mosaic.samples.get(y * mosaic.stride + x) }
}

pub spec fn covered_readings(mosaic: Mosaic) -> List<List<u16?>> {
  range_list(0, mosaic.height)
    .map(y => range_list(0, mosaic.covered_columns).map(x => live_sample(mosaic, x, y)))
}

// The black level that the picture is made with, unless the covered columns can't be measured.
pub spec fn black_of(mosaic: Mosaic) -> u16? {
  if mosaic.covered_columns == 0 { return mosaic.black_level }
  if mosaic.covered_columns > mosaic.width { return none }
  live_mean(covered_readings(mosaic))
}

spec fn balance_of(mosaic: Mosaic) -> Balance {
  require is_readable(mosaic)

  Balance(black_of(mosaic) else never, mosaic.white_level, mosaic.gains) catch _ { never }
}

pub spec fn is_readable(mosaic: Mosaic) -> Bool {
  gains = mosaic.gains
  2 <= mosaic.width <= mosaic.stride
    and mosaic.height >= 2
    and (mosaic.height - 1) * mosaic.stride + mosaic.width <= mosaic.samples.size
    and (black_of(mosaic) is some(black) and black < mosaic.white_level)
    and [gains.red, gains.green, gains.blue].all(gain => gain > 0.0 and gain.is_finite())
}

pub spec fn is_sound(mosaic: Mosaic) -> Bool {
  is_readable(mosaic)
    and mosaic.dead_pixels.all(pixel => pixel.x < mosaic.width and pixel.y < mosaic.height)
    and has_live_pixel(mosaic, :red)
    and has_live_pixel(mosaic, :green)
    and has_live_pixel(mosaic, :blue)
}

spec fn has_live_pixel(mosaic: Mosaic, color: Color) -> Bool {
  any y in 0..Int(mosaic.height) {
    any x in 0..Int(mosaic.width) {
      color_of(mosaic.pattern, x, y) == color and not is_listed(mosaic.dead_pixels, x, y)
    }
  }
}

spec fn are_covered_columns_dead(mosaic: Mosaic) -> Bool {
  mosaic.covered_columns > 0 and every y in 0..mosaic.height {
    every x in 0..mosaic.covered_columns { is_listed(mosaic.dead_pixels, x, y) }
  }
}

spec fn can_crop(mosaic: Mosaic, crop: Crop, out_size: Int, stride: Int) -> Bool {
  is_empty = crop.width == 0 or crop.height == 0
  fits = 3 * crop.width <= stride and (crop.height - 1) * stride + 3 * crop.width <= out_size
  crop.x + crop.width <= mosaic.width
    and crop.y + crop.height <= mosaic.height
    and (is_empty or fits)
}

spec fn has_problem(
  mosaic: Mosaic,
  crop: Crop,
  out_size: Int,
  stride: Int,
  problem: Problem,
) -> Bool {
  gains = [mosaic.gains.red, mosaic.gains.green, mosaic.gains.blue]
  match problem {
    :frame_too_small => mosaic.width < 2 or mosaic.height < 2
    :sample_rows_overlap => mosaic.stride < mosaic.width
    :too_few_samples => mosaic.samples.size < (mosaic.height - 1) * mosaic.stride + mosaic.width
    :white_not_above_black => black_of(mosaic) is some(black) and mosaic.white_level <= black
    :bad_gain => gains.any(gain => not (gain > 0.0 and gain.is_finite()))
    :dead_pixel_outside_frame =>
      mosaic.dead_pixels.any(pixel => pixel.x >= mosaic.width or pixel.y >= mosaic.height)
    :whole_color_dead => any color: Color { not has_live_pixel(mosaic, color) }
    :crop_outside_frame =>
      crop.x + crop.width > mosaic.width or crop.y + crop.height > mosaic.height
    :output_rows_overlap => stride < 3 * crop.width
    :output_too_small => out_size < (crop.height - 1) * stride + 3 * crop.width
    :bad_factor | :bad_matrix | :bad_table => false
    :too_many_covered_columns => mosaic.covered_columns > mosaic.width
    :covered_columns_dead => are_covered_columns_dead(mosaic)
  }
}

// The finished picture's sides are the frame's divided by the factor, rounded up.
spec fn whole_picture(mosaic: Mosaic, how: Finish) -> Crop {
  factor = max(Int(how.factor), 1)
  (width, height) = ((mosaic.width + factor - 1) / factor, (mosaic.height + factor - 1) / factor)
  Crop { x: 0, y: 0, width: u32(width), height: u32(height) }
}

spec fn is_in_finished_picture(mosaic: Mosaic, how: Finish, crop: Crop) -> Bool {
  whole = whole_picture(mosaic, how)
  crop.x + crop.width <= whole.width and crop.y + crop.height <= whole.height
}

spec fn can_finish(mosaic: Mosaic, how: Finish, crop: Crop, out_size: Int, stride: Int) -> Bool {
  is_sound(mosaic)
    and how.is_good()
    and is_in_finished_picture(mosaic, how, crop)
    and (crop.width == 0 or crop.height == 0 or fits(crop, how.layout, out_size, stride))
}

spec fn has_finishing_problem(
  mosaic: Mosaic,
  how: Finish,
  crop: Crop,
  out_size: Int,
  stride: Int,
  problem: Problem,
) -> Bool {
  row_size = bytes_in(how.layout, crop.width)
  match problem {
    :bad_factor => not (1 <= how.factor <= 16)
    :bad_matrix => not how.matrix.is_good()
    :bad_table => not is_good_table(how.curve)
    :crop_outside_frame => not is_in_finished_picture(mosaic, how, crop)
    :output_rows_overlap => stride < row_size
    :output_too_small => out_size < (crop.height - 1) * stride + row_size
    else => has_problem(mosaic, crop, out_size, stride, problem)
  }
}
