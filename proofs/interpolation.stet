// Why each stage gives a pixel what its place in the frame decides, wherever the tile starts.
//
// A stage is right in a smaller area than the one before it, since it reads some pixels away. It
// fills its plane in the order of the indexes, so `end` says how far it has got.

part of interpolation

spec fn Planes.shows(self, window: Window, rows: CellRows) -> Bool {
  window.rows == rows and window.has_tones(@tones, 2 * rows)
}

spec fn Planes.has_line_gaps(self, window: Window, end: Int) -> Bool {
  every y in 2..2 * window.rows - 2 {
    every x in 2..window.width - 2 {
      (i, j) = (window.left + x, window.top + y)
      if index_of(x, y) < end {
        identical(value_at(@row_gap, x, y), line_gap_at(window.grid, i, j, 1, 0))
          and identical(value_at(@column_gap, x, y), line_gap_at(window.grid, i, j, 0, 1))
      }
    }
  }
}

spec fn Planes.has_own_gaps(self, window: Window, end: Int) -> Bool {
  every y in 4..2 * window.rows - 4 {
    every x in 4..window.width - 4 {
      (i, j) = (window.left + x, window.top + y)
      if x % 2 == y % 2 and index_of(x, y) < end {
        identical(value_at(@upright, x, y), upright_at(window.grid, i, j))
          and identical(value_at(@own_gap, x, y), own_gap_at(window.grid, i, j))
      }
    }
  }
}

spec fn Planes.has_other_gaps(self, window: Window, end: Int) -> Bool {
  every y in 5..2 * window.rows - 5 {
    every x in 5..window.width - 5 {
      (i, j) = (window.left + x, window.top + y)
      if x % 2 == y % 2 and index_of(x, y) < end {
        identical(value_at(@other_gap, x, y), other_gap_at(window.grid, i, j))
      }
    }
  }
}

spec fn Planes.paints(self, window: Window, spot: Spot) -> Bool {
  @is_interpolated(window) and window.has(spot.column(), spot.row(), 6)
}

spec fn Planes.weighs(self, window: Window, spot: Spot) -> Bool {
  @shows(window, window.rows)
    and @has_line_gaps(window, run_end(blue_site))
    and window.has(spot.column(), spot.row(), 4)
}

spec fn has_own_gap(window: Window, spot: Spot, upright: F32, own_gap: F32) -> Bool {
  (x, y) = (window.left + spot.column(), window.top + spot.row())
  identical(upright, upright_at(window.grid, x, y))
    and identical(own_gap, own_gap_at(window.grid, x, y))
}

proof fn measures_ripple(tones: Plane, window: Window, spot: Spot) {
  spec x = window.left + spot.column()
  spec y = window.top + spot.row()

  require window.has_tones(tones, 2 * window.rows), window.has(spot.column(), spot.row(), 4)

  claim identical(ripple_correction(tones, spot), ripple_at(window.grid, x, y))
}

proof fn blends_surveys(window: Window, spot: Spot, row: Survey, column: Survey, ripple: F32) {
  require row.is_at(window, spot, 1, 0), column.is_at(window, spot, 0, 1)
  require identical(
    ripple,
    ripple_at(window.grid, window.left + spot.column(), window.top + spot.row()),
  )

  spec upright = uprightness(row, column)
  claim has_own_gap(window, spot, upright, blend(row.gap, column.gap, upright) + ripple)
}
