// Puts each pixel's red, green and blue together, from its tone and the gaps around it.

part of interpolation

// The red, green and blue of each pixel in one of a tile's rows.
pub type RgbRow = [u16; 6 * cells_across]

// Says that a window's row `y` has the right colors before column `end`, apart from its margins.
pub spec fn has_colors(rgb: RgbRow, window: Window, y: Int, end: Int) -> Bool {
  every x in 0..2 * cells_across {
    if x < end and window.has(x, y, 6) {
      (rgb[3 * x], rgb[3 * x + 1], rgb[3 * x + 2])
        == rgb_at(window.grid, window.left + x, window.top + y)
    }
  }
}

// Puts together the upper (0) or the lower (1) pixels of a row of cells, after `interpolate`.
pub simd fn Planes.paint_row(self, row: Int, y: Bit, edit rgb: RgbRow) {
  require 1 <= row < max_cells_down - 1
  claim every window: Window {
    if @is_interpolated(window) { has_colors(rgb, window, 2 * row + y, 2 * cells_across) }
  }

  if y == 0 {
    @paint_sites(row, red_site, green_beside_red, edit rgb)
  } else {
    @paint_sites(row, green_beside_blue, blue_site, edit rgb)
  }
}

inline fn Planes.paint_sites(self, row: Int, even: Site, odd: Site, edit rgb: RgbRow) {
  proved require even.x == 0 and odd.x == 1 and even.y == odd.y
  claim every window: Window {
    if @is_interpolated(window) { has_colors(rgb, window, 2 * row + even.y, 2 * cells_across) }
  }

  for first in 0..cells_across by lanes {
    for lane in 0..lanes {
      invariant every window: Window {
        if @is_interpolated(window) {
          has_colors(rgb, window, 2 * row + even.y, 2 * (first + lane))
        }
      }

      column = first + lane
      cell = row * cells_across + column
      (rgb[6 * column], rgb[6 * column + 1], rgb[6 * column + 2]) =
        @levels_at(Spot { site: even, cell })
      (rgb[6 * column + 3], rgb[6 * column + 4], rgb[6 * column + 5]) =
        @levels_at(Spot { site: odd, cell })
    }
  }
}

inline fn Planes.levels_at(self, spot: Spot) -> (u16, u16, u16) {
  require cells_across <= spot.cell < (max_cells_down - 1) * cells_across
  claim if is_in_full_square(@tones, spot) { result == (65_535, 65_535, 65_535) }
  claim every window: Window {
    if @paints(window, spot) {
      result == rgb_at(window.grid, window.left + spot.column(), window.top + spot.row())
    }
  }

  (in_row, green, out_of_row) = if spot.site.x == spot.site.y {
    @estimate_at_red_or_blue(spot)
  } else {
    @estimate_at_green(spot)
  }

  (red, blue) = if spot.site.y == 0 { (in_row, out_of_row) } else { (out_of_row, in_row) }
  least = least_tone(@tones, spot)
  prove every window: Window {
    (x, y) = (window.left + spot.column(), window.top + spot.row())
    if @paints(window, spot) { identical((red, green, blue), tones_at(window.grid, x, y)) }
  } by {
    cases spot.site.x, spot.site.y
  }

  prove every window: Window {
    (x, y) = (window.left + spot.column(), window.top + spot.row())
    if @paints(window, spot) { identical(least, least_tone_at(window.grid, x, y)) }
  }

  (to_level(larger(red, least)), to_level(larger(green, least)), to_level(larger(blue, least)))
}

// These two return the color that the spot's row records besides green, then green, then the third.
inline fn Planes.estimate_at_red_or_blue(self, spot: Spot) -> (F32, F32, F32) {
  green = @green_at(spot.here())
  (@tones[spot.here()], green, green - @other_gap[spot.here()])
}

inline fn Planes.estimate_at_green(self, spot: Spot) -> (F32, F32, F32) {
  green = @tones[spot.here()]
  upright = (mean_of_pair(@upright, spot, 1, 0) + mean_of_pair(@upright, spot, 0, 1)) * 0.5
  in_row = blend(mean_of_pair(@own_gap, spot, 1, 0), mean_of_pair(@other_gap, spot, 0, 1), upright)
  out_of_row =
    blend(mean_of_pair(@other_gap, spot, 1, 0), mean_of_pair(@own_gap, spot, 0, 1), upright)
  (green - in_row, green, green - out_of_row)
}
