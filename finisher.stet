// Turns a row of linear pixels into finished bytes, by the matrix, the curve and the layout.

import ./curve { Curve, is_good_table }
import ./matrix { Matrix, Mixer }
import ./model/finishing { bytes_for, bytes_in, has_bytes }
import ./problem { Problem }
import ./shrink { Factor }
import ./tile { max_width }

// The order of a pixel's bytes. RGB has three, and the others have four, of which A is 255.
pub type Layout = rgb | rgba | bgra

pub fn Layout.pixel_size(self) -> Int {
  match self {
    :rgb => 3
    :rgba | :bgra => 4
  }
}

// How to make a finished picture from the linear one. The steps are taken in this order.
pub data Finish {
  // From 1 to 16. Each square block of this side becomes one pixel, so the picture's sides are the
  // frame's divided by the factor, rounded up.
  factor: u32,
  matrix: Matrix,
  // The byte for each of the 65,536 levels, which must never fall and must end at 255. If it's
  // empty, the curve is sRGB.
  curve: [u8],
  layout: Layout,
}

pub fn Finish.checked_factor(self) -> Factor { Factor.of(@factor) else fail Problem.bad_factor }

pub spec fn Finish.is_good(self) -> Bool {
  1 <= @factor <= 16 and @matrix.is_good() and is_good_table(@curve)
}

// A Finish that has been checked.
pub data Finisher { factor: Factor, mixer: Mixer, curve: Curve, layout: Layout }

pub fn Finisher.new(finish: Finish) -> Finisher {
  claim succeeds == finish.is_good()
  claim if succeeds {
    result.factor == finish.factor and result.layout == finish.layout
  }

  claim if succeeds {
    result.mixer.is_for(finish.matrix) and result.curve.is_for(finish.curve)
  }

  factor = finish.checked_factor()
  Finisher {
    factor,
    mixer: Mixer(finish.matrix),
    curve: Curve(finish.curve),
    layout: finish.layout,
  }
}

type Levels = [u16; max_width]

// A row's levels after the matrix.
pub data MixedRow {
  red: Levels = [0; max_width],
  green: Levels = [0; max_width],
  blue: Levels = [0; max_width],
}

// Finishes `width` pixels. The matrix has a loop of its own, since the curve's can't be vectorized.
pub fn Finisher.finish_row(self, linear: [u16], width: Int, edit mixed: MixedRow, edit out: [u8]) {
  require 0 <= width <= max_width, 3 * width <= linear.size
  require out.size == @layout.pixel_size() * width
  claim every x in 0..width {
    has_bytes(
      out,
      bytes_in(@layout, x),
      @layout,
      bytes_for(self, linear[3 * x], linear[3 * x + 1], linear[3 * x + 2]),
    )
  }

  mix_row(@mixer, linear, width, edit mixed)
  match @layout {
    :rgb => put_three(@curve, mixed.red, mixed.green, mixed.blue, width, edit out)
    :rgba => put_four(@curve, mixed.red, mixed.green, mixed.blue, width, edit out)
    :bgra => put_four(@curve, mixed.blue, mixed.green, mixed.red, width, edit out)
  }
}

simd fn mix_row(mixer: Mixer, linear: [u16], width: Int, edit mixed: MixedRow) {
  require 0 <= width <= max_width, 3 * width <= linear.size
  claim every x in 0..width {
    (red, green, blue) = (linear[3 * x], linear[3 * x + 1], linear[3 * x + 2])
    mixed.red[x] == mixer.red.level(red, green, blue)
      and mixed.green[x] == mixer.green.level(red, green, blue)
      and mixed.blue[x] == mixer.blue.level(red, green, blue)
  }

  for x in 0..width {
    (red, green, blue) = (linear[3 * x], linear[3 * x + 1], linear[3 * x + 2])
    mixed.red[x] = mixer.red.level(red, green, blue)
    mixed.green[x] = mixer.green.level(red, green, blue)
    mixed.blue[x] = mixer.blue.level(red, green, blue)
  }
}

fn put_three(
  curve: Curve,
  first: Levels,
  second: Levels,
  third: Levels,
  width: Int,
  edit out: [u8],
) {
  require 0 <= width <= max_width, out.size == 3 * width
  claim every x in 0..width {
    out[3 * x] == curve.byte(first[x])
      and out[3 * x + 1] == curve.byte(second[x])
      and out[3 * x + 2] == curve.byte(third[x])
  }

  for x in 0..width {
    out[3 * x] = curve.byte(first[x])
    out[3 * x + 1] = curve.byte(second[x])
    out[3 * x + 2] = curve.byte(third[x])
  }
}

fn put_four(
  curve: Curve,
  first: Levels,
  second: Levels,
  third: Levels,
  width: Int,
  edit out: [u8],
) {
  require 0 <= width <= max_width, out.size == 4 * width
  claim every x in 0..width {
    out[4 * x] == curve.byte(first[x])
      and out[4 * x + 1] == curve.byte(second[x])
      and out[4 * x + 2] == curve.byte(third[x])
      and out[4 * x + 3] == 255
  }

  for x in 0..width {
    out[4 * x] = curve.byte(first[x])
    out[4 * x + 1] = curve.byte(second[x])
    out[4 * x + 2] = curve.byte(third[x])
    out[4 * x + 3] = 255
  }
}
