// Expects calls on frames of up to 12 by 12 to be refused, even for an empty crop, with nothing
// written.

import /demosaic { Mosaic, develop, develop_crop, finish, finish_crop }
import /finisher { Finish }
import /picture { Crop }
import /problem { Problem }
import ./pictures { shrunk_by, unwritten }

const empty_crop = Crop { x: 0, y: 0, width: 0, height: 0 }

// This is for all four calls.
pub fn expect_refusal(mosaic: Mosaic, problem: Problem) {
  var out = List.filled(3 * 12 * 12, u16(unwritten))
  expect develop(mosaic, edit out, 3 * 12) fails whole and whole == problem
  expect develop_crop(mosaic, empty_crop, edit out, 0) fails empty and empty == problem
  expect out.all(level => level == unwritten)
  expect_refusal_to_finish(mosaic, shrunk_by(1), problem)
}

pub fn expect_refusal_to_finish(mosaic: Mosaic, how: Finish, problem: Problem) {
  var out = List.filled(3 * 12 * 12, u8(unwritten))
  expect finish(mosaic, how, edit out, 3 * 12) fails whole and whole == problem
  expect finish_crop(mosaic, how, empty_crop, edit out, 0) fails empty and empty == problem
  expect out.all(byte => byte == unwritten)
}
