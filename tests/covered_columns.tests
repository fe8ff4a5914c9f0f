// Tests pictures whose black level is measured in covered columns.

import random
import sim
import /dead_list { Pixel }
import /demosaic { Mosaic }
import /frame { Pattern }
import /picture { Crop }
import ./helpers/camera { Camera, stuck }
import ./helpers/drawn { SmallSide, noise, scatter }
import ./helpers/pictures { developed, developed_crop, finished, finished_crop, shrunk_by }
import ./helpers/refusals { expect_refusal }
import ./plain

fn covering(covered_columns: u32) -> Camera { Camera { covered_columns } }

// A 12 by 12 RGGB frame of gray, whose first `columns` columns read what `covered` says.
fn gray_beside(columns: Int, covered: fn(Int, Int) -> u16) -> List<u16> {
  Camera {}.shoot((x, y) => if x < columns { [Int(covered(x, y)); 3] } else { [680, 1080, 780] })
}

fn expect_all_over(mosaic: Mosaic, levels: [u16; 3], bytes: [u8; 3]) {
  expect developed(mosaic).is_all(levels)
  expect finished(mosaic).is_all(bytes)
}

// The patch is a crop that's well clear of the covered columns.
fn expect_patch(mosaic: Mosaic, color: [u16; 3]) {
  expect developed_crop(mosaic, Crop { x: 7, y: 5, width: 4, height: 4 }).is_all(color)
}

test "a shot with the lens cap on is black, and not purple" {
  samples = List.filled(12 * 12, u16(280))
  expect_all_over(covering(each(2, 12)).mosaic(samples), [0; 3], [0; 3])
  expect_all_over(covering(0).mosaic(samples), [819, 410, 656], [29, 18, 25])
}

test "the measured level takes the place of any that's passed" {
  samples = gray_beside(2, (_, _) => 280)
  mosaic = Mosaic { ..covering(2).mosaic(samples), black_level: each(256, 0, 65_535) }
  expect_patch(mosaic, [13_743; 3])
  expect finished_crop(mosaic, shrunk_by(3), Crop { x: 2, y: 1, width: 2, height: 2 })
    .is_all([126; 3])
}

test "a level of 280 and a half is 281, and one just under it is 280" {
  var samples = gray_beside(2, (x, _) => u16(280 + x))
  expect_patch(covering(2).mosaic(samples), [13_712, 13_729, 13_719])
  samples[1] = 280
  expect_patch(covering(2).mosaic(samples), [13_743; 3])
}

test "a crop's level comes from every row, and from none of the padding" {
  samples = gray_beside(1, (_, y) => if y < 6 { 260 } else { 300 })
  padded = samples.chunks(12).map(row => row + [65_535]).flatten()
  expect_patch(covering(1).mosaic(samples), [13_743; 3])
  expect_patch(Mosaic { ..covering(1).mosaic(padded), stride: 13 }, [13_743; 3])
}

test "the measured level may be 0" {
  samples = gray_beside(2, (_, _) => 0)
  expect_patch(covering(2).mosaic(samples), [21_765, 17_284, 19_973])
}

test "a call with more covered columns than the frame is wide is refused" {
  samples = List.filled(12 * 12, u16(280))
  expect_refusal(covering(each(13, u32.max_value())).mosaic(samples), :too_many_covered_columns)
}

test "the measured level has to be below the white level" {
  (below, at) = (gray_beside(2, (_, _) => 4094), gray_beside(2, (_, _) => 4095))
  expect_all_over(covering(2).mosaic(below), [0; 3], [0; 3])
  expect_refusal(covering(2).mosaic(at), :white_not_above_black)
}

test "a stuck pixel in the covered columns doesn't shift the picture" {
  stuck_at: u16 = each(0, 4095, 65_535)
  samples = gray_beside(2, (x, y) => if (x, y) == (1, 3) { stuck_at } else { 280 })
  dead_pixels = [Pixel { x: 1, y: 3 }, Pixel { x: 1, y: 3 }]
  expect_patch(covering(2).mosaic(samples, dead_pixels), [13_743; 3])
}

test "a dead column is only refused if it's the only covered one" {
  samples = gray_beside(2, (x, _) => if x == 0 { 65_535 } else { 280 })
  dead_pixels = List.filled_by(12, y => Pixel { x: 0, y: u32(y) })
  expect_patch(covering(2).mosaic(samples, dead_pixels), [13_743; 3])
  expect_refusal(covering(1).mosaic(samples, dead_pixels), :covered_columns_dead)
}

test "a dead pixel below the covered columns is still refused" {
  samples = gray_beside(2, (_, _) => 280)
  dead_pixels = [Pixel { x: 0, y: 12 }]
  expect_refusal(covering(2).mosaic(samples, dead_pixels), :dead_pixel_outside_frame)
}

test "any covered columns give the picture of their level, whatever the dead pixels read" (
  seed: u16,
  width: SmallSide,
  height: SmallSide,
  pattern: Pattern,
  black_level: u16,
  stuck_at: u16,
) {
  var rng = random.new(seed)
  stride = u32(width + Sim.below(3))
  samples = noise(edit rng, (height - 1) * stride + width, 0, 4095)
  dead_pixels =
    scatter(seed + 65_536, width, height, width * height * sim.one_of([0, 1, 6, 30]) / 10)
  covered_columns = u32(1 + Sim.below(width))
  camera = Camera { width, height, pattern, black_level, covered_columns }
  mosaic = Mosaic { ..camera.mosaic(samples, dead_pixels), stride }
  how = shrunk_by(u32(1 + Sim.below(16)))
  (linear, small) = (developed(mosaic), finished(mosaic, how))
  expect linear.values == plain.develop(mosaic)

  uncovered = Mosaic { ..mosaic, black_level: plain.black_level(mosaic), covered_columns: 0 }
  expect developed(uncovered) == linear and finished(uncovered, how) == small

  with_stuck = Mosaic { ..mosaic, samples: stuck(mosaic, stuck_at) }
  expect developed(with_stuck) == linear and finished(with_stuck, how) == small
}
