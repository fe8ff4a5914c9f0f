// What mending comes to: a sweep of the whole grid, which is repeated until nothing changes.

import ./grid { Grid }
import ./repairs { is_saturated_by_touch, repair }

// Mends each dead pixel that has a known neighbor of its color.
pub spec fn sweep(grid: Grid) -> Grid {
  opaque

  claim result.is_like(grid)
  claim every y in 0..grid.height {
    every x in 0..grid.width { result.at(x, y) == (grid.at(x, y) else repair(grid, x, y)) }
  }

  Grid.of(grid.width, grid.height, grid.pattern, grid.balance, (x, y) => {
    grid.at(x, y) else repair(grid, x, y)
  })
}

pub spec fn fully_swept(grid: Grid) -> Grid {
  opaque

  decreases holes(grid.rows)
  claim result.is_like(grid)
  claim identical(sweep(result), result)
  claim every y in 0..grid.height {
    every x in 0..grid.width { grid.at(x, y) is none or result.at(x, y) == grid.at(x, y) }
  }

  sweep_fills_holes(grid)
  if identical(sweep(grid), grid) { grid } else { fully_swept(sweep(grid)) }
}

// Says whether a dead pixel is taken as saturated by touch, in whichever sweep mends it.
pub spec fn is_mended_by_touch(grid: Grid, x: Int, y: Int) -> Bool {
  decreases holes(grid.rows)
  claim if result { fully_swept(grid).is_full(x, y) }

  sweep_fills_holes(grid)
  if not grid.contains(x, y) or grid.at(x, y) is not none { return false }
  is_saturated_by_touch(grid, x, y)
    or (not identical(sweep(grid), grid) and is_mended_by_touch(sweep(grid), x, y))
}

// Counts the unknown samples. A sweep that changes anything leaves fewer, so the sweeps end.
pub spec fn holes(rows: [List<u16?>]) -> Int {
  claim result >= 0

  rows.sum(row => row.count(sample => sample is none))
}

proof fn rows_fill(before: [List<u16?>], after: [List<u16?>]) {
  require before.size == after.size
  require every y in 0..before.size {
    before[y].size == after[y].size
      and every x in 0..before[y].size { before[y][x] is none or after[y][x] == before[y][x] }
  }

  claim after == before or holes(after) < holes(before)

  if before.size > 0 {
    rows_fill(before[..before.size - 1], after[..before.size - 1])
  }
}

pub proof fn sweep_fills_holes(grid: Grid) {
  claim identical(sweep(grid), grid) or holes(sweep(grid).rows) < holes(grid.rows)

  rows_fill(grid.rows, sweep(grid).rows)
}
