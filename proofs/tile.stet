// Why a tile is loaded with its window's tones.

part of tile

// A row that starts at column `left` has the right samples in the columns from `from` up to `to`.
spec fn has_samples(raw: RawRow, mended: Mended, left: Int, y: Int, from: Int, to: Int) -> Bool {
  every i in 0..loaded_width {
    if from <= left + i < to {
      raw[i] == mended.sample(mirror(left + i, mended.frame.width), mirror(y, mended.frame.height))
    }
  }
}

// A row's first `columns` cells have their tones, and nothing else has changed.
spec fn is_converted(
  raw: RawRow,
  even: Ramp,
  odd: Ramp,
  row: Int,
  y: Bit,
  columns: Int,
  before: Plane,
  after: Plane,
) -> Bool {
  require 0 <= row < max_cells_down, 0 <= columns <= cells_across

  (evens, odds) = (index_of(0, 2 * row + y), index_of(1, 2 * row + y))
  every i in 0..after.size {
    identical(
      after[i],
      if 0 <= i - evens < columns {
        to_tone(even.level(raw[2 * (i - evens)]))
      } else if 0 <= i - odds < columns {
        to_tone(odd.level(raw[2 * (i - odds) + 1]))
      } else {
        before[i]
      },
    )
  }
}

proof fn adds_row(
  window: Window,
  raw: RawRow,
  even: Ramp,
  odd: Ramp,
  row: Int,
  y: Bit,
  before: Plane,
  after: Plane,
) {
  spec grid = window.grid
  spec done = 2 * row + y

  require 0 <= row < window.rows, window.has_tones(before, done)
  require is_converted(raw, even, odd, row, y, cells_across, before, after)
  require identical(even, if y == 0 { grid.balance.red } else { grid.balance.green })
  require identical(odd, if y == 0 { grid.balance.green } else { grid.balance.blue })
  require every x in 0..window.width {
    raw[x] == sample_at(grid, window.left + x, window.top + done)
  }

  claim window.has_tones(after, done + 1)
}
