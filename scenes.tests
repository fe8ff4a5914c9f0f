// Compares finished pictures with the scenes that they were shot from. Unlike the plain version and
// the model, a scene shares none of the library's rules.

import random
import ./balance { Gains }
import ./demosaic { Mosaic, finish }
import ./finisher { Finish }
import ./frame { Pattern }
import ./matrix { Matrix, Weights }

// What a red, a green and a blue pixel read, and the bytes that those are finished as.
data Surface { readings: [Int; 3], bytes: [u8; 3] }

const ink = Surface { readings: [456, 656, 506], bytes: [91, 91, 91] }
const light_gray = Surface { readings: [1929, 3601, 2347], bytes: [240, 240, 240] }
const sky = Surface { readings: [1244, 2651, 2155], bytes: [190, 207, 230] }
const ochre = Surface { readings: [1244, 1263, 307], bytes: [190, 140, 40] }
const yellow = Surface { readings: [1929, 3601, 307], bytes: [240, 240, 40] }

data Camera {
  width: Int = 24,
  height: Int = 24,
  pattern: Pattern = :rggb,
  gains: Gains = Gains { red: 2.0, green: 1.0, blue: 1.6 },
  // Each reading is moved up or down at random, by up to this many counts.
  jitter: Int = 0,
  seed: Int = 0,
}

fn Camera.shoot(self, readings_at: fn(Int, Int) -> [Int; 3]) -> List<u16> {
  var rng = random.new(@seed), samples = List<u16>()
  for y in 0..@height {
    for x in 0..@width {
      color = "rgb".find(@pattern.name[y % 2 * 2 + x % 2]) else panic("it's a color")
      samples.push(u16(readings_at(x, y)[color] + rng.below(2 * @jitter + 1) - @jitter))
    }
  }

  samples
}

fn Camera.mosaic(self, samples: [u16]) -> Mosaic {
  Mosaic {
    samples,
    width: u32(@width),
    height: u32(@height),
    stride: u32(@width),
    pattern: @pattern,
    black_level: 256,
    white_level: 4095,
    gains: @gains,
    dead_pixels: [],
  }
}

const identity = Matrix {
  red: Weights { red: 1.0, green: 0.0, blue: 0.0 },
  green: Weights { red: 0.0, green: 1.0, blue: 0.0 },
  blue: Weights { red: 0.0, green: 0.0, blue: 1.0 },
}

data Picture { bytes: List<u8>, width: Int }

fn Picture.at(self, x: Int, y: Int) -> [u8] { @bytes.chunk(y * @width + x, 3) }

fn finished(mosaic: Mosaic) -> Picture {
  var bytes = List.filled(3 * Int(mosaic.width) * mosaic.height, u8(0))
  how = Finish { factor: 1, matrix: identity, curve: [], layout: :rgb }
  finish(mosaic, how, edit bytes, 3 * mosaic.width)
  Picture { bytes, width: mosaic.width }
}

// The largest difference in any byte.
fn distance(a: [u8], b: [u8]) -> Int {
  max((Int(a[0]) - b[0]).abs(), max((Int(a[1]) - b[1]).abs(), (Int(a[2]) - b[2]).abs()))
}

// Shoots lines along the columns, or else along the rows, and returns each line's pixels.
fn Camera.shoot_lines(
  self,
  is_upright: Bool,
  surface_of: fn(Int) -> Surface,
) -> List<List<List<u8>>> {
  samples = @shoot((x, y) => surface_of(if is_upright { x } else { y }).readings)
  picture = finished(@mosaic(samples))
  if is_upright {
    List.filled_by(@width, x => List.filled_by(@height, y => copy picture.at(x, y)))
  } else {
    List.filled_by(@height, y => List.filled_by(@width, x => copy picture.at(x, y)))
  }
}

fn expect_color(line: [List<u8>], surface: Surface, tolerance: Int = 2) {
  for pixel in line { expect distance(pixel, surface.bytes) <= tolerance }
}

fn two_bars(at: Int) -> Surface {
  if at == 7 or at == 11 { ink } else { sky }
}

fn ochre_line(at: Int) -> Surface {
  if 8 <= at <= 10 { ochre } else { light_gray }
}

test "the sky between two gray bars isn't dotted" {
  expect_color(Camera {}.shoot_lines(each(true, false), two_bars)[9], sky)
}

test "nor is any gap in a railing" {
  lines = Camera {}.shoot_lines(each(true, false), at => if at % 4 == 3 { ink } else { sky })
  for at in [5, 9, 13, 17, 21] { expect_color(lines[at], sky) }
}

test "the middle of an ochre line is ochre" {
  expect_color(Camera {}.shoot_lines(true, ochre_line)[9], ochre)
}

test "so is the last column, when an edge is two pixels from the frame's side" {
  expect_color(
    Camera {}.shoot_lines(true, x => if x >= 22 { ochre } else { light_gray })[23],
    ochre,
  )
}

test "the middle of a yellow bar is yellow" {
  expect_color(
    Camera {}.shoot_lines(true, x => if x % 5 >= 3 { light_gray } else { yellow })[11],
    yellow,
  )
}

test "three counts of noise don't dot the sky between bars, or the ochre line" (seed: u16) {
  camera = Camera { jitter: 3, seed }
  expect_color(camera.shoot_lines(true, two_bars)[9], sky, tolerance: 5)
  expect_color(camera.shoot_lines(true, ochre_line)[9], ochre, tolerance: 5)
}
