// Estimates each pixel's two missing colors, along the edges in the picture.
//
// Brightness changes much faster than hue does. So what's interpolated isn't a color, but how far
// it is below green, which is called its gap here. This file has the three stages that find gaps.
//
// 1. Line gaps. Each pixel gets one gap from its row alone, and one from its column alone.
// 2. Own gaps. A red or a blue pixel blends those two, by the way that edge_direction.stet judges
//    the edges to run. That gives it its green.
// 3. Other gaps. It takes its third color's gap from the smoother of its diagonals.
//
// painting.stet then gives each green pixel its neighbors' gaps, and turns the tones into levels.

part painting, proofs/interpolation

import cpu/simd512
import ./edge_direction { Survey, survey, surveys_window, trust_in_second, uprightness }
import ./model/colors {
  least_tone_at, line_gap_at, other_gap_at, own_gap_at, rgb_at, ripple_at, tones_at, upright_at,
}
import ./model/window { Window }
import ./ripple { ripple_correction }
import ./tone { larger, to_level }
import ./highlights { is_in_full_square, least_tone }
import ./plane {
  Bit, CellRows, Plane, Site, Spot, blank, blue_site, cells_across, green_beside_blue,
  green_beside_red, index_of, lanes, max_cells_down, mean_of_pair, red_site, run_end, run_index,
  value_at,
}

// A tile's tones, and what each stage works out from them.
pub data Planes {
  tones: Plane = blank,
  // The gap of the color that shares a row with each pixel, going by that row alone.
  row_gap: Plane = blank,
  // The same for its column.
  column_gap: Plane = blank,
  // The rest are only for red and blue pixels. This runs from 0 on a horizontal edge to 1 on a
  // vertical one.
  upright: Plane = blank,
  // The gap of the pixel's own color.
  own_gap: Plane = blank,
  // Blue's gap at a red pixel, and red's at a blue one.
  other_gap: Plane = blank,
}

// Says that the planes have all that's needed to paint a window, apart from its margins.
pub spec fn Planes.is_interpolated(self, window: Window) -> Bool {
  @shows(window, window.rows)
    and @has_own_gaps(window, run_end(blue_site))
    and @has_other_gaps(window, run_end(blue_site))
}

// Runs the stages on the tones in the first `rows` rows of cells.
pub simd fn Planes.interpolate(edit self, rows: CellRows) {
  claim every window: Window {
    if (old self).shows(window, rows) { @is_interpolated(window) }
  }

  simd512.enable()

  @find_line_gaps(red_site, rows)
  @find_line_gaps(green_beside_red, rows)
  @find_line_gaps(green_beside_blue, rows)
  @find_line_gaps(blue_site, rows)

  @find_own_gaps(red_site, rows)
  @find_own_gaps(blue_site, rows)

  @find_other_gaps(red_site, rows)
  @find_other_gaps(blue_site, rows)
}

inline fn Planes.find_line_gaps(edit self, site: Site, rows: CellRows) {
  claim every window: Window {
    if @shows(window, rows) and (old self).has_line_gaps(window, run_index(site, 0)) {
      @has_line_gaps(window, run_end(site))
    }
  }

  spec before = self
  for cell in cells_across..(rows - 1) * cells_across {
    invariant every window: Window {
      if @shows(window, rows) and before.has_line_gaps(window, run_index(site, 0)) {
        @has_line_gaps(window, run_index(site, cell))
      }
    }

    spot = Spot { site, cell }
    @row_gap[spot.here()] = line_gap(@tones, spot, 1, 0)
    @column_gap[spot.here()] = line_gap(@tones, spot, 0, 1)
  }
}

// A line's pixels alternate between green and another color. This compares the two, each smoothed
// about the spot.
inline fn line_gap(tones: Plane, spot: Spot, dx: Int, dy: Int) -> F32 {
  beside = mean_of_pair(tones, spot, dx, dy)
  own = (mean_of_pair(tones, spot, 2 * dx, 2 * dy) + tones[spot.here()]) * 0.5
  if spot.site.x == spot.site.y { beside - own } else { own - beside }
}

inline fn Planes.find_own_gaps(edit self, site: Site, rows: CellRows) {
  claim every window: Window {
    if @shows(window, rows)
        and @has_line_gaps(window, run_end(blue_site))
        and (old self).has_own_gaps(window, run_index(site, 0)) {
      @has_own_gaps(window, run_end(site))
    }
  }

  spec before = self
  for first in 2 * cells_across..(rows - 2) * cells_across by lanes {
    for lane in 0..lanes {
      invariant every window: Window {
        if @shows(window, rows)
            and @has_line_gaps(window, run_end(blue_site))
            and before.has_own_gaps(window, run_index(site, 0)) {
          @has_own_gaps(window, run_index(site, first + lane))
        }
      }

      spot = Spot { site, cell: first + lane }
      (upright, own_gap) = @weigh_lines(spot)

      // This step keeps the proof quick.
      prove every y in 0..2 * max_cells_down {
        every x in 0..2 * cells_across {
          (index_of(x, y) == spot.here()) == (x == spot.column() and y == spot.row())
        }
      }

      @upright[spot.here()] = upright
      @own_gap[spot.here()] = own_gap
    }
  }
}

// Returns how upright the edges at a red or a blue pixel are, and the gap that goes with that.
inline fn Planes.weigh_lines(self, spot: Spot) -> (F32, F32) {
  require 2 * cells_across <= spot.cell < (max_cells_down - 2) * cells_across
  claim every window: Window {
    if @weighs(window, spot) { has_own_gap(window, spot, result.0, result.1) }
  }

  row = survey(@tones, @row_gap, spot, 1, 0)
  column = survey(@tones, @column_gap, spot, 0, 1)
  upright = uprightness(row, column)
  own_gap = blend(row.gap, column.gap, upright) + ripple_correction(@tones, spot)
  prove every window: Window {
    if @weighs(window, spot) { has_own_gap(window, spot, upright, own_gap) }
  } by {
    surveys_window(@tones, @row_gap, @column_gap, window, spot)
    measures_ripple(@tones, window, spot)
    blends_surveys(window, spot, row, column, ripple_correction(@tones, spot))
  }

  (upright, own_gap)
}

// A red pixel's nearest blue ones are on its diagonals, and so are a blue pixel's nearest red ones.
inline fn Planes.find_other_gaps(edit self, site: Site, rows: CellRows) {
  proved require site.x == site.y
  claim every window: Window {
    if @shows(window, rows)
        and @has_own_gaps(window, run_end(blue_site))
        and (old self).has_other_gaps(window, run_index(site, 0)) {
      @has_other_gaps(window, run_end(site))
    }
  }

  spec before = self
  for cell in 2 * cells_across..(rows - 2) * cells_across {
    invariant every window: Window {
      if @shows(window, rows)
          and @has_own_gaps(window, run_end(blue_site))
          and before.has_other_gaps(window, run_index(site, 0)) {
        @has_other_gaps(window, run_index(site, cell))
      }
    }

    spot = Spot { site, cell }
    rising = trust_in_second(@diagonal_roughness(spot, 1), @diagonal_roughness(spot, -1))
    @other_gap[spot.here()] =
      blend(mean_of_pair(@own_gap, spot, 1, 1), mean_of_pair(@own_gap, spot, 1, -1), rising)
  }
}

// Adds how much the gap changes along a diagonal to how much green bends along it.
inline fn Planes.diagonal_roughness(self, spot: Spot, dy: Int) -> F32 {
  (before, after) = (spot.near(-1, -dy), spot.near(1, dy))
  green_bend = @green_at(before) + @green_at(after) - 2.0 * @green_at(spot.here())
  (@own_gap[before] - @own_gap[after]).abs() + green_bend.abs()
}

inline fn Planes.green_at(self, index: Int) -> F32 { @tones[index] + @own_gap[index] }

inline fn blend(first: F32, second: F32, share: F32) -> F32 { first + (second - first) * share }
