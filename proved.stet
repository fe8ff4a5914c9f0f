// The rules that callers rely on, as claims. Each rule's linear and finished forms are together.
// Nothing calls these functions, and they aren't in the built library.
//
// Each `pub fn` makes the calls that C would, and says what they give if they succeed.
// demosaic.stet claims just when that is. The two `proof fn`s make no call. They're about the
// mended samples and the black level, which demosaic.stet claims that every picture is made from.

part proofs/proved

import ./dead_list { is_listed }
import ./demosaic {
  Mosaic, black_of, covered_readings, develop, develop_crop, finish, finish_crop, finisher_of,
  is_readable, is_sound, live_sample, live_samples,
}
import ./finisher { Finish, Layout }
import ./frame { Side }
import ./model/blocks { has_block, is_gray_block, stays_gray, stays_white }
import ./model/colors { mirror, rgb_at, tone_at }
import ./model/black { mean_is_between }
import ./model/repair_directions { roughness_around, square_at }
import ./model/finishing { bytes_in, finished_at }
import ./model/grid { Grid, color_of, same_samples }
import ./model/dead_in_highlights { fills_highlight, is_highlight, is_in }
import ./model/lines {
  follows_stripes, has_even_columns, has_even_rows, is_lone, leaves_lone_pixel,
}
import ./model/reach { fills_no_new_color, has_every_color, is_mendable }
import ./model/repairs { is_saturated_by_touch, mean_of, neighbor_samples, repair }
import ./model/sights { filled, fully_mended, is_taken_as_saturated }
import ./model/tones { same_color }
import ./model/sweeps { fully_swept, holes, sweep, sweep_fills_holes }
import ./picture { Crop, has_area }
import ./tone { full_tone }

// Reading a call's output.

// A pixel's red, green and blue in an output.
spec fn pixel(out: [u16], stride: Int, x: Int, y: Int) -> (u16, u16, u16)? {
  at = y * stride + 3 * x
  if 0 <= at <= out.size - 3 { (out[at], out[at + 1], out[at + 2]) } else { none }
}

// A pixel's bytes in a finished output, in its layout's order. RGB is given a fourth, of 255.
spec fn bytes_at(out: [u8], stride: Int, layout: Layout, x: Int, y: Int) -> (u8, u8, u8, u8)? {
  at = y * stride + bytes_in(layout, x)
  if at < 0 or at + bytes_in(layout, 1) > out.size { return none }
  (out[at], out[at + 1], out[at + 2], if layout is :rgb { 255 } else { out[at + 3] })
}

// Says that a linear output has every pixel of an area of another.
spec fn is_linear_area(
  out: [u16],
  stride: Int,
  other: [u16],
  other_stride: Int,
  area: Crop,
) -> Bool {
  every y in 0..area.height {
    every x in 0..area.width {
      pixel(out, stride, x, y) is some(rgb)
        and pixel(other, other_stride, area.x + x, area.y + y) == rgb
    }
  }
}

spec fn is_finished_area(
  out: [u8],
  stride: Int,
  other: [u8],
  other_stride: Int,
  layout: Layout,
  area: Crop,
) -> Bool {
  every y in 0..area.height {
    every x in 0..area.width {
      bytes_at(out, stride, layout, x, y) is some(bytes)
        and bytes_at(other, other_stride, layout, area.x + x, area.y + y) == bytes
    }
  }
}

// Says that two linear outputs for one crop agree in every pixel.
spec fn is_same_linear(a: [u16], b: [u16], stride: Int, crop: Crop) -> Bool {
  is_linear_area(a, stride, b, stride, Crop { ..crop, x: 0, y: 0 })
}

spec fn is_same_finished(a: [u8], b: [u8], stride: Int, layout: Layout, crop: Crop) -> Bool {
  is_finished_area(a, stride, b, stride, layout, Crop { ..crop, x: 0, y: 0 })
}

// Crops.

// A crop is exactly that area of the whole picture, wherever it starts.
pub fn linear_crop_matches_whole(
  mosaic: Mosaic,
  crop: Crop,
  edit whole: [u16],
  whole_stride: u32,
  edit out: [u16],
  stride: u32,
) {
  claim if succeeds { is_linear_area(out, stride, whole, whole_stride, crop) }

  develop(mosaic, edit whole, whole_stride)
  develop_crop(mosaic, crop, edit out, stride)
}

// A finished crop is exactly that area of the whole finished picture.
pub fn finished_crop_matches_whole(
  mosaic: Mosaic,
  how: Finish,
  crop: Crop,
  edit whole: [u8],
  whole_stride: u32,
  edit out: [u8],
  stride: u32,
) {
  claim if succeeds {
    is_finished_area(out, stride, whole, whole_stride, how.layout, crop)
  }

  finish(mosaic, how, edit whole, whole_stride)
  finish_crop(mosaic, how, crop, edit out, stride)
}

// What dead pixels read.

// Two mosaics may differ in what their dead pixels read, in their padding, and in the order and the
// repeats of their lists of dead pixels. With covered columns, their black levels may differ too.
spec fn is_same_shot(a: Mosaic, b: Mosaic) -> Bool {
  (a.width, a.height, a.pattern) == (b.width, b.height, b.pattern)
    and (a.covered_columns, a.white_level) == (b.covered_columns, b.white_level)
    and (a.covered_columns > 0 or a.black_level == b.black_level)
    and identical(a.gains, b.gains)
    and every y in 0..a.height {
      every x in 0..a.width {
        is_listed(a.dead_pixels, x, y) == is_listed(b.dead_pixels, x, y)
          and (is_listed(a.dead_pixels, x, y)
            or a.samples.get(y * a.stride + x) == b.samples.get(y * b.stride + x))
      }
    }
}

// What a dead pixel reads makes no difference anywhere in the picture.
pub fn linear_ignores_dead_readings(
  a: Mosaic,
  b: Mosaic,
  crop: Crop,
  edit out_a: [u16],
  edit out_b: [u16],
  stride: u32,
) {
  claim if succeeds and is_same_shot(a, b) { is_same_linear(out_a, out_b, stride, crop) }

  develop_crop(a, crop, edit out_a, stride)
  develop_crop(b, crop, edit out_b, stride)
  proof if is_same_shot(a, b) {
    has_same_black(a, b)
    same_samples(live_samples(a), live_samples(b))
  }
}

// What a dead pixel reads makes no difference anywhere in the finished picture.
pub fn finished_ignores_dead_readings(
  a: Mosaic,
  b: Mosaic,
  how: Finish,
  crop: Crop,
  edit out_a: [u8],
  edit out_b: [u8],
  stride: u32,
) {
  claim if succeeds and is_same_shot(a, b) {
    is_same_finished(out_a, out_b, stride, how.layout, crop)
  }

  finish_crop(a, how, crop, edit out_a, stride)
  finish_crop(b, how, crop, edit out_b, stride)
  proof if is_same_shot(a, b) {
    has_same_black(a, b)
    same_samples(live_samples(a), live_samples(b))
  }
}

// Highlights.

// A live pixel that the sensor or its gain clipped, or a dead one that's taken as saturated.
spec fn is_saturated(mosaic: Mosaic, x: Int, y: Int) -> Bool {
  require is_readable(mosaic)

  live = live_samples(mosaic)
  live.contains(x, y) and match live_sample(mosaic, x, y) {
    some(sample) => sample >= mosaic.white_level or live.is_full(x, y)
    none => is_taken_as_saturated(live, x, y)
  }
}

// Any two-by-two square has a pixel of every color.
spec fn is_in_saturated_square(mosaic: Mosaic, x: Int, y: Int) -> Bool {
  require is_readable(mosaic)

  any top in y - 1..y + 1 {
    any left in x - 1..x + 1 {
      is_saturated(mosaic, left, top)
        and is_saturated(mosaic, left + 1, top)
        and is_saturated(mosaic, left, top + 1)
        and is_saturated(mosaic, left + 1, top + 1)
    }
  }
}

// An area that's saturated in every color is pure white up to its rim, whatever the gains.
pub fn linear_highlights_are_white(mosaic: Mosaic, crop: Crop, edit out: [u16], stride: u32) {
  claim if succeeds {
    every y in 0..crop.height {
      every x in 0..crop.width {
        if is_in_saturated_square(mosaic, crop.x + x, crop.y + y) {
          pixel(out, stride, x, y) == (65_535, 65_535, 65_535)
        }
      }
    }
  }

  develop_crop(mosaic, crop, edit out, stride)
  proof saturated_is_full(mosaic)
}

// The columns or the rows of the frame that make one of the finished picture's.
spec fn block_start(at: Int, how: Finish) -> Int { at * how.factor }
spec fn block_end(at: Int, how: Finish, side: u32) -> Int { min((at + 1) * how.factor, side) }

spec fn is_saturated_block(mosaic: Mosaic, how: Finish, x: Int, y: Int) -> Bool {
  require is_readable(mosaic)

  every j in block_start(y, how)..block_end(y, how, mosaic.height) {
    every i in block_start(x, how)..block_end(x, how, mosaic.width) {
      is_in_saturated_square(mosaic, i, j)
    }
  }
}

// A pixel whose whole block is saturated is white, with any matrix, curve and factor.
pub fn finished_highlights_are_white(
  mosaic: Mosaic,
  how: Finish,
  crop: Crop,
  edit out: [u8],
  stride: u32,
) {
  claim if succeeds {
    every y in 0..crop.height {
      every x in 0..crop.width {
        if is_saturated_block(mosaic, how, crop.x + x, crop.y + y) {
          bytes_at(out, stride, how.layout, x, y) == (255, 255, 255, 255)
        }
      }
    }
  }

  finish_crop(mosaic, how, crop, edit out, stride)
  prove every y in 0..crop.height {
    every x in 0..crop.width {
      if is_saturated_block(mosaic, how, crop.x + x, crop.y + y) {
        finished_at(fully_mended(live_samples(mosaic)), finisher_of(how), crop.x + x, crop.y + y)
          == (255, 255, 255)
      }
    }
  } by {
    prove (crop.x + x) * how.factor < mosaic.width and (crop.y + y) * how.factor < mosaic.height
    saturated_block_is_white(mosaic, how, crop.x + x, crop.y + y)
  }
}

// Dead pixels in highlights.

spec fn is_blown_out(mosaic: Mosaic) -> Bool {
  every y in 0..mosaic.height {
    every x in 0..mosaic.width {
      if live_sample(mosaic, x, y) is some(sample) { sample >= mosaic.white_level }
    }
  }
}

// If the sensor clipped every live pixel, no cluster of dead ones shows, however large it is.
pub fn blown_out_frame_is_white(mosaic: Mosaic, edit out: [u16], stride: u32) {
  claim if succeeds and is_blown_out(mosaic) {
    every y in 0..mosaic.height {
      every x in 0..mosaic.width { pixel(out, stride, x, y) == (65_535, 65_535, 65_535) }
    }
  }

  develop(mosaic, edit out, stride)
  proof if is_blown_out(mosaic) { blown_out_is_white(mosaic) }
}

// A rectangle whose rim is live, whose live pixels are all at full brightness, and which has a live
// pixel of each color. It has to be two or more pixels each way, to have all three.
spec fn has_highlight(mosaic: Mosaic, area: Crop) -> Bool {
  is_readable(mosaic) and is_highlight(live_samples(mosaic), area)
}

// Such a highlight is pure white, however many of the pixels inside it are dead.
pub fn highlight_with_dead_is_white(mosaic: Mosaic, area: Crop, edit out: [u16], stride: u32) {
  claim if succeeds and has_highlight(mosaic, area) {
    every y in 0..area.height {
      every x in 0..area.width { pixel(out, stride, x, y) == (65_535, 65_535, 65_535) }
    }
  }

  develop_crop(mosaic, area, edit out, stride)
  proof if has_highlight(mosaic, area) { highlight_is_white(live_samples(mosaic), area) }
}

// Listing pixels inside it as dead changes nothing anywhere in the picture, if they're the only
// dead ones.
pub fn dead_in_highlight_change_nothing(
  listed: Mosaic,
  unlisted: Mosaic,
  area: Crop,
  crop: Crop,
  edit out_a: [u16],
  edit out_b: [u16],
  stride: u32,
) {
  claim if succeeds
      and has_highlight(listed, area)
      and has_highlight(unlisted, area)
      and differ_only_in(listed, unlisted, area) {
    is_same_linear(out_a, out_b, stride, crop)
  }

  develop_crop(listed, crop, edit out_a, stride)
  develop_crop(unlisted, crop, edit out_b, stride)
  proof if has_highlight(listed, area)
      and has_highlight(unlisted, area)
      and differ_only_in(listed, unlisted, area) {
    highlight_hides_dead(live_samples(listed), live_samples(unlisted), area)
  }
}

// Two mosaics have the same size, pattern, levels and gains. Outside an area, they have the same
// readings, and no dead pixels.
spec fn differ_only_in(a: Mosaic, b: Mosaic, area: Crop) -> Bool {
  is_readable(a) and is_readable(b) and agree_outside(live_samples(a), live_samples(b), area)
}

spec fn agree_outside(a: Grid, b: Grid, area: Crop) -> Bool {
  a.is_like(b) and every y in 0..a.height {
    every x in 0..a.width {
      is_in(area, x, y) or (a.at(x, y) is not none and a.at(x, y) == b.at(x, y))
    }
  }
}

// Dead pixels on lines.

// A lone dead pixel on or beside a straight line or edge gets the level that its color has in its
// own row or column, unless it's taken as saturated. Every picture is made from `mended`.
pub proof fn is_mended_along_stripes(mosaic: Mosaic, x: Int, y: Int) {
  require is_readable(mosaic)

  spec live = live_samples(mosaic)
  spec mended = fully_mended(live)
  spec square = square_at(live, x, y)
  spec is_exact = is_lone(square) and not is_saturated_by_touch(live, x, y)
  claim if is_exact and has_even_rows(square) { mended.level_at(x, y) == live.level_at(x + 2, y) }
  claim if is_exact and has_even_columns(square) {
    mended.level_at(x, y) == live.level_at(x, y + 2)
  }

  if is_exact {
    leaves_lone_pixel(live, x, y)
    follows_stripes(filled(live), x, y)
  }
}

// Grays.

spec fn is_gray_in(
  linear: [u16],
  stride: Int,
  mosaic: Mosaic,
  how: Finish,
  x: Int,
  y: Int,
) -> Bool {
  every j in block_start(y, how)..block_end(y, how, mosaic.height) {
    every i in block_start(x, how)..block_end(x, how, mosaic.width) {
      pixel(linear, stride, i, j) is some((red, green, blue)) and red == green and green == blue
    }
  }
}

// A block that's all grays in the linear picture is gray, with any matrix, curve and factor.
pub fn finished_grays_stay_gray(
  mosaic: Mosaic,
  how: Finish,
  crop: Crop,
  edit linear: [u16],
  linear_stride: u32,
  edit out: [u8],
  stride: u32,
) {
  claim if succeeds {
    every y in 0..crop.height {
      every x in 0..crop.width {
        if is_gray_in(linear, linear_stride, mosaic, how, crop.x + x, crop.y + y) {
          bytes_at(out, stride, how.layout, x, y) is some((a, b, c, _)) and a == b and b == c
        }
      }
    }
  }

  develop(mosaic, edit linear, linear_stride)
  finish_crop(mosaic, how, crop, edit out, stride)
  prove every y in 0..crop.height {
    every x in 0..crop.width {
      if is_gray_in(linear, linear_stride, mosaic, how, crop.x + x, crop.y + y) {
        is_gray(
          finished_at(fully_mended(live_samples(mosaic)), finisher_of(how), crop.x + x, crop.y + y)
        )
      }
    }
  } by {
    gray_block_is_gray(linear, linear_stride, mosaic, how, crop.x + x, crop.y + y)
  }
}

// Covered columns.

// The same mosaic with no covered columns, and the level that they'd give as its black level.
spec fn is_uncovered(passed: Mosaic, covered: Mosaic) -> Bool {
  black_of(covered) is some(black_level)
    and identical(passed, Mosaic { ..covered, black_level, covered_columns: 0 })
}

// Covered columns give exactly the picture that passing their level does.
pub fn linear_covered_matches_passed(
  covered: Mosaic,
  passed: Mosaic,
  crop: Crop,
  edit out_a: [u16],
  edit out_b: [u16],
  stride: u32,
) {
  claim if succeeds and is_uncovered(passed, covered) { is_same_linear(out_a, out_b, stride, crop) }

  develop_crop(covered, crop, edit out_a, stride)
  develop_crop(passed, crop, edit out_b, stride)
}

// The same goes for the finished picture.
pub fn finished_covered_matches_passed(
  covered: Mosaic,
  passed: Mosaic,
  how: Finish,
  crop: Crop,
  edit out_a: [u8],
  edit out_b: [u8],
  stride: u32,
) {
  claim if succeeds and is_uncovered(passed, covered) {
    is_same_finished(out_a, out_b, stride, how.layout, crop)
  }

  finish_crop(covered, how, crop, edit out_a, stride)
  finish_crop(passed, how, crop, edit out_b, stride)
}

// Nothing but the live covered pixels can pull the black level up or down: it's never above or
// below all of their readings.
pub proof fn black_is_among_covered(mosaic: Mosaic, low: u16, high: u16) {
  require mosaic.covered_columns > 0
  require every y in 0..mosaic.height {
    every x in 0..mosaic.covered_columns {
      if live_sample(mosaic, x, y) is some(sample) { low <= sample <= high }
    }
  }

  claim if black_of(mosaic) is some(black) { low <= black <= high }

  mean_is_between(covered_readings(mosaic), low, high)
}
