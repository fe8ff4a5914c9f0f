// A finished pixel's bytes by its place in the finished picture, and where they go in a buffer.

import /finisher { Finisher, Layout }
import ./blocks { mean_at }
import ./grid { Grid }

// The red, green and blue bytes for three levels. matrix.stet and curve.stet claim what each step
// does.
pub spec fn bytes_for(finisher: Finisher, red: u16, green: u16, blue: u16) -> (u8, u8, u8) {
  opaque

  (
    finisher.curve.byte(finisher.mixer.red.level(red, green, blue)),
    finisher.curve.byte(finisher.mixer.green.level(red, green, blue)),
    finisher.curve.byte(finisher.mixer.blue.level(red, green, blue)),
  )
}

pub spec fn finished_at(grid: Grid, finisher: Finisher, x: Int, y: Int) -> (u8, u8, u8) {
  opaque

  factor = finisher.factor
  bytes_for(
    finisher,
    mean_at(grid, factor, x, y, 0),
    mean_at(grid, factor, x, y, 1),
    mean_at(grid, factor, x, y, 2),
  )
}

pub spec fn bytes_in(layout: Layout, pixels: Int) -> Int {
  if layout is :rgb { 3 * pixels } else { 4 * pixels }
}

// Says that the pixel that starts at byte `at` has this red, green and blue, and any A is 255.
pub spec fn has_bytes(out: [u8], at: Int, layout: Layout, rgb: (u8, u8, u8)) -> Bool {
  0 <= at <= out.size - bytes_in(layout, 1) and match layout {
    :rgb => (out[at], out[at + 1], out[at + 2]) == rgb
    :rgba => (out[at], out[at + 1], out[at + 2]) == rgb and out[at + 3] == 255
    :bgra => (out[at + 2], out[at + 1], out[at]) == rgb and out[at + 3] == 255
  }
}

// Says that a buffer has every pixel of the area whose top left is at `left` and `top`.
pub spec fn has_finished_area(
  out: [u8],
  stride: Int,
  grid: Grid,
  finisher: Finisher,
  left: Int,
  top: Int,
  width: Int,
  height: Int,
) -> Bool {
  every y in 0..height {
    every x in 0..width {
      has_bytes(
        out,
        y * stride + bytes_in(finisher.layout, x),
        finisher.layout,
        finished_at(grid, finisher, left + x, top + y),
      )
    }
  }
}
