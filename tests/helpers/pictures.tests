// Makes the library's four calls, and returns their pictures in a form that's easy to look into.

import /demosaic { Mosaic, develop, develop_crop, finish, finish_crop }
import /finisher { Finish }
import /matrix { Matrix, Weights }
import /picture { Crop }
import ./camera { Camera, Readings, Surface }

// The levels of a linear picture or the bytes of a finished one, with no padding between its rows.
pub data Picture<T: Plain> { values: List<T>, width: Int, pixel_size: Int }

pub fn Picture.at(self, x: Int, y: Int) -> [T] { @values.chunk(y * @width + x, @pixel_size) }

pub fn Picture.is_all<T: Plain + Equal>(self, color: [T]) -> Bool {
  @values.chunks(@pixel_size).all(pixel => pixel == color)
}

pub fn Picture.cut_out(self, crop: Crop) -> Picture<T> {
  var values = List<T>()
  for y in crop.y..crop.y + crop.height {
    for x in crop.x..crop.x + crop.width { values.extend(@at(x, y)) }
  }

  Picture { values, width: crop.width, pixel_size: @pixel_size }
}

// A buffer starts out full of this, so that a value that the library didn't write shows.
pub const unwritten = 7

pub fn developed(mosaic: Mosaic) -> Picture<u16> {
  var values = List.filled(3 * Int(mosaic.width) * mosaic.height, u16(unwritten))
  develop(mosaic, edit values, 3 * mosaic.width)
  Picture { values, width: mosaic.width, pixel_size: 3 }
}

pub fn developed_crop(mosaic: Mosaic, crop: Crop) -> Picture<u16> {
  var values = List.filled(3 * Int(crop.width) * crop.height, u16(unwritten))
  develop_crop(mosaic, crop, edit values, 3 * crop.width)
  Picture { values, width: crop.width, pixel_size: 3 }
}

pub fn finished(mosaic: Mosaic, how: Finish = shrunk_by(1)) -> Picture<u8> {
  (width, pixel_size) = (Int(mosaic.width).ceil_div(how.factor), how.layout.name.size)
  size = pixel_size * width * Int(mosaic.height).ceil_div(how.factor)
  var values = List.filled(size, u8(unwritten))
  finish(mosaic, how, edit values, u32(pixel_size * width))
  Picture { values, width, pixel_size }
}

pub fn finished_crop(mosaic: Mosaic, how: Finish, crop: Crop) -> Picture<u8> {
  pixel_size = how.layout.name.size
  var values = List.filled(pixel_size * crop.width * crop.height, u8(unwritten))
  finish_crop(mosaic, how, crop, edit values, u32(pixel_size * crop.width))
  Picture { values, width: crop.width, pixel_size }
}

pub fn matrix_of(rows: [[F32; 3]; 3]) -> Matrix {
  weights = rows.map(row => Weights { red: row[0], green: row[1], blue: row[2] })
  Matrix { red: weights[0], green: weights[1], blue: weights[2] }
}

pub const identity = matrix_of([[1.0, 0.0, 0.0], [0.0, 1.0, 0.0], [0.0, 0.0, 1.0]])
pub const vivid = matrix_of([[1.75, -0.5, -0.25], [-0.25, 1.5, -0.25], [0.0, -0.5, 1.5]])

// Finishes as RGB, with sRGB's curve.
pub fn shrunk_by(factor: u32, matrix: Matrix = identity) -> Finish {
  Finish { factor, matrix, curve: [], layout: :rgb }
}

// Finishes at full size, with the vivid matrix's first row replaced.
pub fn with_first_row(red: F32, green: F32, blue: F32) -> Finish {
  shrunk_by(1, Matrix { ..vivid, red: Weights { red, green, blue } })
}

// A table that gives each level its high byte.
pub fn high_bytes() -> List<u8> { List.filled_by(65_536, level => u8(level / 256)) }

// A table with a byte for each of the 256 levels from `least` on, so that one level's error shows.
pub fn magnifier(least: Int) -> List<u8> {
  List.filled(least, u8(0)) + List.filled_by(256, i => u8(i)) + List.filled(65_280 - least, u8(255))
}

// The surface that some readings stand for, going by how a flat area of them is finished.
pub fn surface_of(camera: Camera, readings: Readings) -> Surface {
  small = Camera { ..camera, width: 2, height: 2, jitter: 0 }
  samples = small.shoot((_, _) => readings)
  bytes = finished(small.mosaic(samples)).values
  Surface { readings, bytes: [bytes[0], bytes[1], bytes[2]] }
}

// The largest difference in any byte of two finished pixels.
pub fn distance(a: [u8], b: [u8]) -> Int {
  max((Int(a[0]) - b[0]).abs(), max((Int(a[1]) - b[1]).abs(), (Int(a[2]) - b[2]).abs()))
}

pub fn is_in(area: Crop, x: Int, y: Int) -> Bool {
  0 <= x - area.x < area.width and 0 <= y - area.y < area.height
}
