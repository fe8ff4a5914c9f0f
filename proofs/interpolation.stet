// Why each stage gives a pixel what its place in the frame decides, wherever the tile starts.
//
// A stage is right in a smaller area than the one before it, since it reads some pixels away. It
// fills its plane in the order of the indexes, so `end` says how far it has got.

part of interpolation

spec fn Planes.shows(self, window: Window, rows: CellRows) -> Bool {
  window.rows == rows and window.has_tones(@tones, 2 * rows)
}

spec fn Planes.has_line_gaps(self, window: Window, end: Int) -> Bool {
  every y in 2..2 * window.rows - 2 {
    every x in 2..window.width - 2 {
      (i, j) = (window.left + x, window.top + y)
      if index_of(x, y) < end {
        identical(value_at(@row_gap, x, y), line_gap_at(window.grid, i, j, 1, 0))
          and identical(value_at(@column_gap, x, y), line_gap_at(window.grid, i, j, 0, 1))
      }
    }
  }
}

spec fn Planes.has_own_gaps(self, window: Window, end: Int) -> Bool {
  every y in 4..2 * window.rows - 4 {
    every x in 4..window.width - 4 {
      (i, j) = (window.left + x, window.top + y)
      if x % 2 == y % 2 and index_of(x, y) < end {
        identical(value_at(@upright, x, y), upright_at(window.grid, i, j))
          and identical(value_at(@own_gap, x, y), own_gap_at(window.grid, i, j))
      }
    }
  }
}

spec fn Planes.has_other_gaps(self, window: Window, end: Int) -> Bool {
  every y in 5..2 * window.rows - 5 {
    every x in 5..window.width - 5 {
      (i, j) = (window.left + x, window.top + y)
      if x % 2 == y % 2 and index_of(x, y) < end {
        identical(value_at(@other_gap, x, y), other_gap_at(window.grid, i, j))
      }
    }
  }
}

spec fn Planes.paints(self, window: Window, spot: Spot) -> Bool {
  @is_interpolated(window) and window.has(spot.column(), spot.row(), 6)
}

spec fn Planes.weighs(self, window: Window, spot: Spot) -> Bool {
  @shows(window, window.rows)
    and @has_line_gaps(window, run_end(blue_site))
    and window.has(spot.column(), spot.row(), 4)
}

spec fn has_own_gap(window: Window, spot: Spot, upright: F32, own_gap: F32) -> Bool {
  (x, y) = (window.left + spot.column(), window.top + spot.row())
  identical(upright, upright_at(window.grid, x, y))
    and identical(own_gap, own_gap_at(window.grid, x, y))
}

proof fn measures_lines(planes: Planes, window: Window, spot: Spot) {
  spec x = window.left + spot.column()
  spec y = window.top + spot.row()

  require planes.has_line_gaps(window, run_end(blue_site)), window.has(spot.column(), spot.row(), 4)

  claim identical(roughness(planes.row_gap, spot, 1, 0), roughness_at(window.grid, x, y, 1, 0))
  claim identical(roughness(planes.column_gap, spot, 0, 1), roughness_at(window.grid, x, y, 0, 1))
  claim identical(color_near(planes.row_gap, spot), color_near_at(window.grid, x, y, 1, 0))
  claim identical(color_near(planes.column_gap, spot), color_near_at(window.grid, x, y, 0, 1))
  claim identical(
    (mean_of_pair(planes.row_gap, spot, 1, 0) + planes.row_gap[spot.here()]) * 0.5,
    smooth_gap_at(window.grid, x, y, 1, 0),
  )
  claim identical(
    (mean_of_pair(planes.column_gap, spot, 0, 1) + planes.column_gap[spot.here()]) * 0.5,
    smooth_gap_at(window.grid, x, y, 0, 1),
  )
}

spec fn Bends.pair(self) -> (F32, F32) { (@total, @sharpest) }

proof fn measures_bends(tones: Plane, window: Window, spot: Spot) {
  spec x = window.left + spot.column()
  spec y = window.top + spot.row()

  require window.has_tones(tones, 2 * window.rows), window.has(spot.column(), spot.row(), 4)

  claim identical(bends(tones, spot, 1, 0).pair(), bends_at(window.grid, x, y, 1, 0))
  claim identical(bends(tones, spot, 0, 1).pair(), bends_at(window.grid, x, y, 0, 1))

  measures_line(tones, window, spot, 0, -1, 1, 0)
  measures_line(tones, window, spot, 0, 0, 1, 0)
  measures_line(tones, window, spot, 0, 1, 1, 0)
  measures_line(tones, window, spot, -1, 0, 0, 1)
  measures_line(tones, window, spot, 0, 0, 0, 1)
  measures_line(tones, window, spot, 1, 0, 0, 1)
}

proof fn measures_line(tones: Plane, window: Window, spot: Spot, x: Int, y: Int, dx: Int, dy: Int) {
  require window.has_tones(tones, 2 * window.rows), window.has(spot.column(), spot.row(), 4)
  require (dx == 1 and dy == 0 and x == 0 and -1 <= y <= 1)
    or (dx == 0 and dy == 1 and y == 0 and -1 <= x <= 1)

  spec i = window.left + spot.column()
  spec j = window.top + spot.row()
  claim identical(
    line_bends(tones, spot, x, y, dx, dy).pair(),
    line_bends_at(window.grid, i + x, j + y, dx, dy),
  )

  prove every down in -4..5 {
    every right in -4..5 {
      identical(
        tones[spot.near(right, down)],
        tone_at(window.grid, window.left + spot.column() + right, window.top + spot.row() + down),
      )
    }
  }
}

proof fn measures_ripple(tones: Plane, window: Window, spot: Spot) {
  spec x = window.left + spot.column()
  spec y = window.top + spot.row()

  require window.has_tones(tones, 2 * window.rows), window.has(spot.column(), spot.row(), 4)

  claim identical(ripple_correction(tones, spot), ripple_at(window.grid, x, y))
}

spec fn Survey.is_at(self, window: Window, spot: Spot, dx: Int, dy: Int) -> Bool {
  (x, y) = (window.left + spot.column(), window.top + spot.row())
  identical(@gap, smooth_gap_at(window.grid, x, y, dx, dy))
    and identical(@roughness, roughness_at(window.grid, x, y, dx, dy))
    and identical(@color, color_near_at(window.grid, x, y, dx, dy))
    and identical(@bends.pair(), bends_at(window.grid, x, y, dx, dy))
}

proof fn weighs_surveys(window: Window, spot: Spot, across: Survey, down: Survey, ripple: F32) {
  require across.is_at(window, spot, 1, 0), down.is_at(window, spot, 0, 1)
  require identical(
    ripple,
    ripple_at(window.grid, window.left + spot.column(), window.top + spot.row()),
  )

  spec upright = trust_in_second(across.doubt_beside(down), down.doubt_beside(across))
  claim has_own_gap(window, spot, upright, blend(across.gap, down.gap, upright) + ripple)
}
