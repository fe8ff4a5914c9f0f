// Why a survey of a tile's planes is the model's survey of that place in the frame.

part of edge_direction

pub spec fn has_all_line_gaps(row_gap: Plane, column_gap: Plane, window: Window) -> Bool {
  every y in 2..2 * window.rows - 2 {
    every x in 2..window.width - 2 {
      (i, j) = (window.left + x, window.top + y)
      identical(value_at(row_gap, x, y), line_gap_at(window.grid, i, j, 1, 0))
        and identical(value_at(column_gap, x, y), line_gap_at(window.grid, i, j, 0, 1))
    }
  }
}

pub proof fn surveys_window(
  tones: Plane,
  row_gap: Plane,
  column_gap: Plane,
  window: Window,
  spot: Spot,
) {
  require window.has_tones(tones, 2 * window.rows), has_all_line_gaps(row_gap, column_gap, window)
  require window.has(spot.column(), spot.row(), 4)
  claim survey(tones, row_gap, spot, 1, 0).is_at(window, spot, 1, 0)
  claim survey(tones, column_gap, spot, 0, 1).is_at(window, spot, 0, 1)

  measures_lines(row_gap, column_gap, window, spot)
  measures_bends(tones, window, spot)
}

pub spec fn Survey.is_at(self, window: Window, spot: Spot, dx: Int, dy: Int) -> Bool {
  (x, y) = (window.left + spot.column(), window.top + spot.row())
  identical(@gap, smooth_gap_at(window.grid, x, y, dx, dy))
    and identical(@roughness, roughness_at(window.grid, x, y, dx, dy))
    and identical(@tint, tint_near_at(window.grid, x, y, dx, dy))
    and identical(@bends.pair(), bends_at(window.grid, x, y, dx, dy))
}

proof fn measures_lines(row_gap: Plane, column_gap: Plane, window: Window, spot: Spot) {
  spec x = window.left + spot.column()
  spec y = window.top + spot.row()

  require has_all_line_gaps(row_gap, column_gap, window), window.has(spot.column(), spot.row(), 4)

  claim identical(roughness(row_gap, spot, 1, 0), roughness_at(window.grid, x, y, 1, 0))
  claim identical(roughness(column_gap, spot, 0, 1), roughness_at(window.grid, x, y, 0, 1))
  claim identical(tint_near(row_gap, spot), tint_near_at(window.grid, x, y, 1, 0))
  claim identical(tint_near(column_gap, spot), tint_near_at(window.grid, x, y, 0, 1))
  claim identical(
    (mean_of_pair(row_gap, spot, 1, 0) + row_gap[spot.here()]) * 0.5,
    smooth_gap_at(window.grid, x, y, 1, 0),
  )
  claim identical(
    (mean_of_pair(column_gap, spot, 0, 1) + column_gap[spot.here()]) * 0.5,
    smooth_gap_at(window.grid, x, y, 0, 1),
  )
}

spec fn Bends.pair(self) -> (F32, F32) { (@total, @sharpest) }

proof fn measures_bends(tones: Plane, window: Window, spot: Spot) {
  spec x = window.left + spot.column()
  spec y = window.top + spot.row()

  require window.has_tones(tones, 2 * window.rows), window.has(spot.column(), spot.row(), 4)

  claim identical(bends(tones, spot, 1, 0).pair(), bends_at(window.grid, x, y, 1, 0))
  claim identical(bends(tones, spot, 0, 1).pair(), bends_at(window.grid, x, y, 0, 1))

  measures_line(tones, window, spot, 0, -1, 1, 0)
  measures_line(tones, window, spot, 0, 0, 1, 0)
  measures_line(tones, window, spot, 0, 1, 1, 0)
  measures_line(tones, window, spot, -1, 0, 0, 1)
  measures_line(tones, window, spot, 0, 0, 0, 1)
  measures_line(tones, window, spot, 1, 0, 0, 1)
}

proof fn measures_line(tones: Plane, window: Window, spot: Spot, x: Int, y: Int, dx: Int, dy: Int) {
  require window.has_tones(tones, 2 * window.rows), window.has(spot.column(), spot.row(), 4)
  require (dx == 1 and dy == 0 and x == 0 and -1 <= y <= 1)
    or (dx == 0 and dy == 1 and y == 0 and -1 <= x <= 1)

  spec i = window.left + spot.column()
  spec j = window.top + spot.row()
  claim identical(
    line_bends(tones, spot, x, y, dx, dy).pair(),
    line_bends_at(window.grid, i + x, j + y, dx, dy),
  )

  prove every down in -4..5 {
    every right in -4..5 {
      identical(
        tones[spot.near(right, down)],
        tone_at(window.grid, window.left + spot.column() + right, window.top + spot.row() + down),
      )
    }
  }
}
