// Estimates each pixel's two missing colors, along the edges in the picture.
//
// Brightness changes much faster than hue does. So what's interpolated isn't a color, but how far
// it is below green, which is called its gap here. A gap stays smooth along an edge, and jumps
// about when it's estimated across one, and that's also how an edge's direction is found.
// Across fine colored lines a gap can be smooth by chance, so the tones themselves have a say too.

part painting, proofs/interpolation

import cpu/simd512
import ./model/colors {
  line_gap_at, other_gap_at, own_gap_at, rgb_at, roughness_at, smooth_gap_at, tone_at, tones_at,
  least_tone_at, ripple_at, bends_at, line_bends_at, upright_at, color_near_at,
}
import ./model/window { Window }
import ./ripple { ripple_correction }
import ./tone { larger, to_level }
import ./highlights { is_in_full_square, least_tone }
import ./plane {
  Bit, CellRows, Plane, Site, Spot, blank, blue_site, cells_across, green_beside_blue,
  green_beside_red, max_cells_down, red_site, index_of, value_at, run_index, run_end,
}

// A tile's tones, and what each stage works out from them.
pub data Planes {
  tones: Plane = blank,
  // The gap of the color that shares a row with each pixel, going by that row alone.
  row_gap: Plane = blank,
  // The same for its column.
  column_gap: Plane = blank,
  // The rest are only for red and blue pixels. This runs from 0 on a horizontal edge to 1 on a
  // vertical one.
  upright: Plane = blank,
  // The gap of the pixel's own color.
  own_gap: Plane = blank,
  // Blue's gap at a red pixel, and red's at a blue one.
  other_gap: Plane = blank,
}

// Says that the planes have all that's needed to paint a window, apart from its margins.
pub spec fn Planes.is_interpolated(self, window: Window) -> Bool {
  @shows(window, window.rows)
    and @has_own_gaps(window, run_end(blue_site))
    and @has_other_gaps(window, run_end(blue_site))
}

// Runs the stages on the tones in the first `rows` rows of cells.
pub simd fn Planes.interpolate(edit self, rows: CellRows) {
  claim every window: Window {
    if (old self).shows(window, rows) { @is_interpolated(window) }
  }

  simd512.enable()

  @find_line_gaps(red_site, rows)
  @find_line_gaps(green_beside_red, rows)
  @find_line_gaps(green_beside_blue, rows)
  @find_line_gaps(blue_site, rows)

  @find_own_gaps(red_site, rows)
  @find_own_gaps(blue_site, rows)

  @find_other_gaps(red_site, rows)
  @find_other_gaps(blue_site, rows)
}

inline fn Planes.find_line_gaps(edit self, site: Site, rows: CellRows) {
  claim every window: Window {
    if @shows(window, rows) and (old self).has_line_gaps(window, run_index(site, 0)) {
      @has_line_gaps(window, run_end(site))
    }
  }

  spec before = self
  for cell in cells_across..(rows - 1) * cells_across {
    invariant every window: Window {
      if @shows(window, rows) and before.has_line_gaps(window, run_index(site, 0)) {
        @has_line_gaps(window, run_index(site, cell))
      }
    }

    spot = Spot { site, cell }
    @row_gap[spot.here()] = line_gap(@tones, spot, 1, 0)
    @column_gap[spot.here()] = line_gap(@tones, spot, 0, 1)
  }
}

// A line's pixels alternate between green and another color. This compares the two, each smoothed
// about the spot.
inline fn line_gap(tones: Plane, spot: Spot, dx: Int, dy: Int) -> F32 {
  beside = mean_of_pair(tones, spot, dx, dy)
  own = (mean_of_pair(tones, spot, 2 * dx, 2 * dy) + tones[spot.here()]) * 0.5
  if spot.site.x == spot.site.y { beside - own } else { own - beside }
}

inline fn Planes.find_own_gaps(edit self, site: Site, rows: CellRows) {
  claim every window: Window {
    if @shows(window, rows)
        and @has_line_gaps(window, run_end(blue_site))
        and (old self).has_own_gaps(window, run_index(site, 0)) {
      @has_own_gaps(window, run_end(site))
    }
  }

  spec before = self
  for cell in 2 * cells_across..(rows - 2) * cells_across {
    invariant every window: Window {
      if @shows(window, rows)
          and @has_line_gaps(window, run_end(blue_site))
          and before.has_own_gaps(window, run_index(site, 0)) {
        @has_own_gaps(window, run_index(site, cell))
      }
    }

    spot = Spot { site, cell }
    (upright, own_gap) = @weigh_lines(spot)

    // This step keeps the proof quick.
    prove every y in 0..2 * max_cells_down {
      every x in 0..2 * cells_across {
        (index_of(x, y) == spot.here()) == (x == spot.column() and y == spot.row())
      }
    }

    @upright[spot.here()] = upright
    @own_gap[spot.here()] = own_gap
  }
}

// Returns how upright the edges at a red or a blue pixel are, and the gap that goes with that.
inline fn Planes.weigh_lines(self, spot: Spot) -> (F32, F32) {
  require 2 * cells_across <= spot.cell < (max_cells_down - 2) * cells_across
  claim every window: Window {
    if @weighs(window, spot) { has_own_gap(window, spot, result.0, result.1) }
  }

  across = survey(@tones, @row_gap, spot, 1, 0)
  down = survey(@tones, @column_gap, spot, 0, 1)
  upright = trust_in_second(across.doubt_beside(down), down.doubt_beside(across))
  own_gap = blend(across.gap, down.gap, upright) + ripple_correction(@tones, spot)
  prove every window: Window {
    if @weighs(window, spot) { has_own_gap(window, spot, upright, own_gap) }
  } by {
    measures_lines(self, window, spot)
    measures_bends(@tones, window, spot)
    measures_ripple(@tones, window, spot)
    weighs_surveys(window, spot, across, down, ripple_correction(@tones, spot))
  }

  (upright, own_gap)
}

// What the pixels about a spot say for its row, or for its column.
data Survey { gap: F32, roughness: F32, color: F32, bends: Bends }

inline fn survey(tones: Plane, gaps: Plane, spot: Spot, dx: Int, dy: Int) -> Survey {
  Survey {
    gap: (mean_of_pair(gaps, spot, dx, dy) + gaps[spot.here()]) * 0.5,
    roughness: roughness(gaps, spot, dx, dy),
    color: color_near(gaps, spot),
    bends: bends(tones, spot, dx, dy),
  }
}

inline fn Survey.doubt_beside(self, rival: Survey) -> F32 {
  doubt(@roughness + @crossing(rival) + @false_color(rival))
}

// A direction crosses the lines if the tones bend much more along it than along the other. Noise
// and diagonal edges bend them about as much in both, so they add nothing here.
inline fn Survey.crossing(self, rival: Survey) -> F32 {
  3.0 * larger(@bends.total - 1.5 * rival.bends.total - @excused_bends(rival), 0.0)
}

// Bends compare pixels that are two apart, so they miss most of a wave that nearly repeats every
// two. If such stripes lean, the tones bend more along them than across. But gray ones leave the
// gaps along them smooth and near 0, and those across them rough, and that excuses the bends.
// Nothing is excused across straight lines of any color, since the gaps along those aren't rough.
inline fn Survey.excused_bends(self, rival: Survey) -> F32 {
  5.0 * larger(rival.roughness - @roughness - 1.5 * @color, 0.0)
}

// This is enough that clean gray stripes are left with under half a level of color, however faint,
// and that it outweighs a crossing that's only noise, or a slight lean.
const false_color_weight: F32 = 128.0

// Gray stripes that repeat every two pixels look as smooth across as along, but only across them is
// there any color. So a direction's gap counts as roughness too, as far as it's more than twice the
// other direction's. The other may look gray by chance, so some is allowed on top. Across other
// lines in two colors, its gap is never off by more than its roughness or 11/8 of its sharpest
// bend.
inline fn Survey.false_color(self, rival: Survey) -> F32 {
  allowed = larger(rival.roughness, 1.4 * rival.bends.sharpest)
  false_color_weight * larger(@gap.abs() - 2.0 * rival.gap.abs() - allowed, 0.0)
}

// How far each color's tones are from an even slope. That's 0 along straight lines of any color,
// even as they fade.
data Bends { total: F32, sharpest: F32 }

// The bends in one direction, over the three lines about a spot and four pixels each way.
inline fn bends(tones: Plane, spot: Spot, dx: Int, dy: Int) -> Bends {
  a = line_bends(tones, spot, -dy, -dx, dx, dy)
  b = line_bends(tones, spot, 0, 0, dx, dy)
  c = line_bends(tones, spot, dy, dx, dx, dy)
  Bends {
    total: a.total + b.total + c.total,
    sharpest: larger(larger(a.sharpest, b.sharpest), c.sharpest),
  }
}

// The same over nine pixels in a line, whose middle is `x` and `y` from the spot. Any edge among
// them shows in one of these four.
inline fn line_bends(tones: Plane, spot: Spot, x: Int, y: Int, dx: Int, dy: Int) -> Bends {
  a = bend(tones, spot, x - 2 * dx, y - 2 * dy, dx, dy)
  b = bend(tones, spot, x - dx, y - dy, dx, dy)
  c = bend(tones, spot, x + dx, y + dy, dx, dy)
  d = bend(tones, spot, x + 2 * dx, y + 2 * dy, dx, dy)
  Bends { total: (a + b) + (c + d), sharpest: larger(larger(a, b), larger(c, d)) }
}

// Compares the steps to a pixel and from it, between the nearest ones of its color.
inline fn bend(tones: Plane, spot: Spot, x: Int, y: Int, dx: Int, dy: Int) -> F32 {
  middle = tones[spot.near(x, y)]
  step_in = middle - tones[spot.near(x - 2 * dx, y - 2 * dy)]
  step_out = tones[spot.near(x + 2 * dx, y + 2 * dy)] - middle
  (step_out - step_in).abs()
}

// Adds up how much the gaps change in one direction, over the three-by-three pixels about a spot.
inline fn roughness(gaps: Plane, spot: Spot, dx: Int, dy: Int) -> F32 {
  line_roughness(gaps, spot, -dy, -dx, dx, dy)
    + line_roughness(gaps, spot, 0, 0, dx, dy)
    + line_roughness(gaps, spot, dy, dx, dx, dy)
}

// The same over three pixels in a line, whose middle is `x` and `y` from the spot.
inline fn line_roughness(gaps: Plane, spot: Spot, x: Int, y: Int, dx: Int, dy: Int) -> F32 {
  middle = gaps[spot.near(x, y)]
  (gaps[spot.near(x - 2 * dx, y - 2 * dy)] - middle).abs()
    + (gaps[spot.near(x - dx, y - dy)] - gaps[spot.near(x + dx, y + dy)]).abs()
    + (gaps[spot.near(x + 2 * dx, y + 2 * dy)] - middle).abs()
}

// Adds up how far the gaps are from gray, over the three-by-three pixels about a spot.
inline fn color_near(gaps: Plane, spot: Spot) -> F32 {
  row_color(gaps, spot, -1) + row_color(gaps, spot, 0) + row_color(gaps, spot, 1)
}

inline fn row_color(gaps: Plane, spot: Spot, y: Int) -> F32 {
  gaps[spot.near(-1, y)].abs() + gaps[spot.near(0, y)].abs() + gaps[spot.near(1, y)].abs()
}

// A red pixel's nearest blue ones are on its diagonals, and so are a blue pixel's nearest red ones.
inline fn Planes.find_other_gaps(edit self, site: Site, rows: CellRows) {
  proved require site.x == site.y
  claim every window: Window {
    if @shows(window, rows)
        and @has_own_gaps(window, run_end(blue_site))
        and (old self).has_other_gaps(window, run_index(site, 0)) {
      @has_other_gaps(window, run_end(site))
    }
  }

  spec before = self
  for cell in 2 * cells_across..(rows - 2) * cells_across {
    invariant every window: Window {
      if @shows(window, rows)
          and @has_own_gaps(window, run_end(blue_site))
          and before.has_other_gaps(window, run_index(site, 0)) {
        @has_other_gaps(window, run_index(site, cell))
      }
    }

    spot = Spot { site, cell }
    rising =
      trust_in_second(doubt(@diagonal_roughness(spot, 1)), doubt(@diagonal_roughness(spot, -1)))
    @other_gap[spot.here()] =
      blend(mean_of_pair(@own_gap, spot, 1, 1), mean_of_pair(@own_gap, spot, 1, -1), rising)
  }
}

// Adds how much the gap changes along a diagonal to how much green bends along it.
inline fn Planes.diagonal_roughness(self, spot: Spot, dy: Int) -> F32 {
  (before, after) = (spot.near(-1, -dy), spot.near(1, dy))
  green_bend = @green_at(before) + @green_at(after) - 2.0 * @green_at(spot.here())
  (@own_gap[before] - @own_gap[after]).abs() + green_bend.abs()
}

inline fn Planes.green_at(self, index: Int) -> F32 { @tones[index] + @own_gap[index] }

inline fn mean_of_pair(plane: Plane, spot: Spot, dx: Int, dy: Int) -> F32 {
  (plane[spot.near(-dx, -dy)] + plane[spot.near(dx, dy)]) * 0.5
}

// Roughness well below 1/256 of a tone, which is at most two levels, counts as none.
const least_squared_roughness: F32 = 1.0 / 65_536.0

// How much a direction's roughness counts against it. It's never 0, so that two can be compared.
inline fn doubt(rough: F32) -> F32 { rough * rough + least_squared_roughness }

// Weighs two directions by the doubt about each. It's near 1 if the second is much the smoother,
// and a half if they're alike, even if both are perfectly smooth.
inline fn trust_in_second(first: F32, second: F32) -> F32 { first / (first + second) }

inline fn blend(first: F32, second: F32, share: F32) -> F32 { first + (second - first) * share }
