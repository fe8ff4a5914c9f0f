// Rebuilds full-color pictures from a camera sensor's raw mosaic, for a caller in C.
//
// These are the four calls. checks.stet has what they share, and contract.stet defines the words in
// their claims.

// A panic would abort the daemon.
must not panic

part checks, contract, proofs/demosaic

import ./balance { Balance, Gains }
import ./covered { live_columns, measure_black }
import ./curve { is_good_table }
import ./dead_list { Pixel, is_listed }
import ./finished_picture { fits }
import ./finisher { Finish, Finisher }
import ./frame { Color, Frame, Pattern, holds_rows }
import ./mending { Mended, live_grid }
import ./model/black { live_mean }
import ./model/finishing { bytes_in, has_finished_area }
import ./model/grid { Grid, color_of, same_samples }
import ./model/reach { has_color }
import ./model/sights { fully_mended }
import ./picture { Crop, changes_only, has_area }
import ./problem { Problem }
import ./shrink { shrunk_side }

// One frame from the sensor. The library only reads it, and keeps nothing after the call.
pub data Mosaic {
  // One sample for each pixel, from the top row down, and from left to right.
  samples: [u16],
  width: u32,
  height: u32,
  // How many samples (not bytes) it is from the start of one row to the start of the next.
  stride: u32,
  pattern: Pattern,
  // What a pixel reads in the dark. It's ignored if any columns are covered.
  black_level: u16,
  // The lowest reading of a saturated pixel, such as 4095 for a 12-bit sensor.
  white_level: u16,
  gains: Gains,
  // The pixels whose samples are to be ignored, in any order. A pixel may be listed twice.
  dead_pixels: [Pixel],
  // How many columns at the frame's left edge are covered from the light. Unless it's 0, the black
  // level is the mean reading of their live pixels. They're still part of the picture.
  covered_columns: u32 = 0,
}

// Fills `out` with the whole picture: linear red, green and blue for each pixel, from 0 to 65535.
// Its rows start `out_stride` values (not bytes) apart, and any padding is left alone.
export fn develop(mosaic: Mosaic, edit out: [u16], out_stride: u32) fails Problem {
  claim terminates
  claim if fails { out == old out }

  spec all = Crop { x: 0, y: 0, width: mosaic.width, height: mosaic.height }
  claim succeeds == can_develop(mosaic, all, out.size, out_stride)
  claim if fails problem {
    has_developing_problem(mosaic, all, out.size, out_stride, problem)
  }

  claim changes_only(old out, out, out_stride, 3 * Int(mosaic.width), mosaic.height)
  claim if succeeds { shows(out, out_stride, mosaic, all) }

  whole = Crop { x: 0, y: 0, width: mosaic.width, height: mosaic.height }
  develop_crop(mosaic, whole, edit out, out_stride)
}

// Fills `out` with one area of the picture, exactly as `develop` would give it. The crop's top left
// pixel goes at the start of `out`. A crop with no pixels writes nothing.
export fn develop_crop(mosaic: Mosaic, crop: Crop, edit out: [u16], out_stride: u32) fails Problem {
  claim terminates
  claim if fails { out == old out }

  // A good call is accepted. A bad one is refused, for something that really is wrong with it.
  claim succeeds == can_develop(mosaic, crop, out.size, out_stride)
  claim if fails problem {
    has_developing_problem(mosaic, crop, out.size, out_stride, problem)
  }

  // Nothing is written between the crop's rows, or after them.
  claim changes_only(old out, out, out_stride, 3 * Int(crop.width), crop.height)

  // Every pixel of the crop is filled in, with a color that the crop has no say in.
  claim if succeeds { shows(out, out_stride, mosaic, crop) }

  (frame, balance) = frame_and_balance(mosaic)
  mended = Mended(frame, mosaic.dead_pixels, balance)

  if not crop.is_inside(frame) { fail :crop_outside_frame }
  if crop.is_empty() { return }

  check_output(crop, 3, out.size, out_stride)
  picture.paint(mended, balance, crop, edit out, out_stride)
}

// Fills `out` with the whole picture, finished as 8-bit pixels. Its rows start `out_stride` bytes
// apart, and any padding is left alone.
export fn finish(mosaic: Mosaic, how: Finish, edit out: [u8], out_stride: u32) fails Problem {
  claim terminates
  claim if fails { out == old out }

  spec all = whole_picture(mosaic, how)
  claim succeeds == can_finish(mosaic, how, all, out.size, out_stride)
  claim if fails problem {
    has_finishing_problem(mosaic, how, all, out.size, out_stride, problem)
  }

  claim changes_only(old out, out, out_stride, bytes_in(how.layout, all.width), all.height)
  claim if succeeds { shows_finished(out, out_stride, mosaic, how, all) }

  factor = how.checked_factor()
  (width, height) = (shrunk_side(mosaic.width, factor), shrunk_side(mosaic.height, factor))
  whole = Crop { x: 0, y: 0, width, height }
  finish_crop(mosaic, how, whole, edit out, out_stride)
}

// Fills `out` with one area of the finished picture, exactly as `finish` would give it. The crop is
// in the finished picture's pixels, and its top left one goes at the start of `out`. A crop with no
// pixels writes nothing.
export fn finish_crop(mosaic: Mosaic, how: Finish, crop: Crop, edit out: [u8], out_stride: u32)
    fails Problem {
  claim terminates
  claim if fails { out == old out }
  claim succeeds == can_finish(mosaic, how, crop, out.size, out_stride)
  claim if fails problem {
    has_finishing_problem(mosaic, how, crop, out.size, out_stride, problem)
  }

  claim changes_only(old out, out, out_stride, bytes_in(how.layout, crop.width), crop.height)
  claim if succeeds { shows_finished(out, out_stride, mosaic, how, crop) }

  (frame, balance) = frame_and_balance(mosaic)
  finisher = Finisher(how)
  mended = Mended(frame, mosaic.dead_pixels, balance)

  if not finished_picture.is_inside(crop, frame, finisher.factor) { fail :crop_outside_frame }
  if crop.is_empty() { return }

  check_output(crop, how.layout.pixel_size(), out.size, out_stride)
  finished_picture.paint(mended, balance, finisher, crop, edit out, out_stride)
}
