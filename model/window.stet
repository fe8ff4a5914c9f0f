// The part of a grid that a tile's planes stand for.

import /plane { CellRows, Plane, cells_across, value_at }
import ./colors { tone_at }
import ./grid { Grid, color_of }

// `left` and `top` are the place in the frame of the planes' top left pixel, which is a red one.
pub spec data Window { grid: Grid, left: Int, top: Int, width: Int, rows: CellRows }
  where width <= 2 * cells_across and color_of(grid.pattern, left, top) is :red

// Says whether a pixel of the planes is in the window, and at least `inset` from its edges.
pub spec fn Window.has(self, x: Int, y: Int, inset: Size) -> Bool {
  inset <= x < @width - inset and inset <= y < 2 * @rows - inset
}

// Says that the window's first `height` rows of pixels are in a plane.
pub spec fn Window.has_tones(self, tones: Plane, height: Int) -> Bool {
  require height <= 2 * @rows

  every y in 0..height {
    every x in 0..@width {
      identical(value_at(tones, x, y), tone_at(@grid, @left + x, @top + y))
    }
  }
}
