// Why a tile's sums are those of the frame's blocks.

part of shrink

spec fn sum_down(linear: LinearTile, i: Int, top: Int, rows: Size) -> Int {
  decreases rows
  claim 0 <= result <= 65_535 * rows

  if rows == 0 { return 0 }
  sum_down(linear, i, top, rows - 1) + (linear.get((top + rows - 1) * linear_stride + i) else 0)
}

spec fn sum_across(totals: Totals, left: Int, columns: Size, channel: Channel) -> Int {
  decreases columns

  if columns == 0 { return 0 }
  sum_across(totals, left, columns - 1, channel)
    + (totals.get(3 * (left + columns - 1) + channel) else 0)
}

spec fn sum_of_block(
  linear: LinearTile,
  left: Int,
  top: Int,
  columns: Size,
  rows: Size,
  channel: Channel,
) -> Int {
  decreases columns
  claim 0 <= result <= 65_535 * rows * columns

  if columns == 0 { return 0 }
  sum_of_block(linear, left, top, columns - 1, rows, channel)
    + sum_down(linear, 3 * (left + columns - 1) + channel, top, rows)
}

spec fn has_totals(totals: Totals, linear: LinearTile, top: Int, rows: Size) -> Bool {
  every i in 0..linear_stride { totals[i] == sum_down(linear, i, top, rows) }
}

spec fn mean_of_block(
  linear: LinearTile,
  top: Int,
  rows: Factor,
  width: Width,
  factor: Factor,
  block: Int,
  channel: Channel,
) -> Int {
  opaque

  columns = min(factor, width - block * factor)
  if columns <= 0 { return 0 }
  rounded_mean(sum_of_block(linear, block * factor, top, columns, rows, channel), rows * columns)
}

// The first `count` blocks of a row have their means.
pub spec fn has_means(
  means: [u16],
  linear: LinearTile,
  top: Int,
  rows: Factor,
  width: Width,
  factor: Factor,
  count: Int,
) -> Bool {
  3 * count <= means.size and every block in 0..count {
    means[3 * block] == mean_of_block(linear, top, rows, width, factor, block, 0)
      and means[3 * block + 1] == mean_of_block(linear, top, rows, width, factor, block, 1)
      and means[3 * block + 2] == mean_of_block(linear, top, rows, width, factor, block, 2)
  }
}

proof fn adds_up(
  linear: LinearTile,
  totals: Totals,
  left: Int,
  top: Int,
  columns: Size,
  rows: Size,
) {
  require has_totals(totals, linear, top, rows), 0 <= left <= max_width - columns
  decreases columns
  claim every channel in 0..3 {
    sum_across(totals, left, columns, channel)
      == sum_of_block(linear, left, top, columns, rows, channel)
  }

  if columns > 0 { adds_up(linear, totals, left, top, columns - 1, rows) }
}

spec fn holds(linear: LinearTile, grid: Grid, tile: Tile) -> Bool {
  has_area(linear, linear_stride, grid, tile.x, tile.y, tile.width, tile.height)
}

proof fn is_column_total(
  linear: LinearTile,
  grid: Grid,
  tile: Tile,
  x: Int,
  top: Size,
  rows: Size,
  channel: Channel,
) {
  require holds(linear, grid, tile), 0 <= x < tile.width, top + rows <= tile.height
  decreases rows
  claim sum_down(linear, 3 * x + channel, top, rows)
    == column_total(grid, tile.x + x, tile.y + top, rows, channel)

  if rows > 0 {
    is_column_total(linear, grid, tile, x, top, rows - 1, channel)
  }
}

proof fn is_block_total(
  linear: LinearTile,
  grid: Grid,
  tile: Tile,
  left: Size,
  top: Size,
  columns: Size,
  rows: Size,
  channel: Channel,
) {
  require holds(linear, grid, tile), left + columns <= tile.width, top + rows <= tile.height
  decreases columns
  claim sum_of_block(linear, left, top, columns, rows, channel)
    == block_total(grid, tile.x + left, tile.y + top, columns, rows, channel)

  if columns > 0 {
    is_block_total(linear, grid, tile, left, top, columns - 1, rows, channel)
    is_column_total(linear, grid, tile, left + columns - 1, top, rows, channel)
  }
}

// Says that a tile is just the blocks of some pixels of the shrunk picture.
pub spec fn is_under(tile: Tile, piece: Crop, width: Int, height: Int, factor: Factor) -> Bool {
  tile.x == piece.x * factor
    and tile.y == piece.y * factor
    and tile.width == min(piece.width * factor, width - tile.x)
    and tile.height == min(piece.height * factor, height - tile.y)
    and (piece.width - 1) * factor < tile.width
    and (piece.height - 1) * factor < tile.height
}

proof fn is_mean(
  linear: LinearTile,
  grid: Grid,
  tile: Tile,
  piece: Crop,
  factor: Factor,
  x: Size,
  y: Size,
  channel: Channel,
) {
  require holds(linear, grid, tile),
    is_under(tile, piece, grid.width, grid.height, factor),
    x < piece.width,
    y < piece.height

  spec rows = min(factor, tile.height - y * factor)
  spec columns = min(factor, tile.width - x * factor)
  claim rows >= 1
    and mean_of_block(linear, y * factor, rows, tile.width, factor, x, channel)
      == mean_at(grid, factor, piece.x + x, piece.y + y, channel)

  is_block_total(linear, grid, tile, x * factor, y * factor, columns, rows, channel)
}

pub proof fn shrinks_row(
  means: [u16],
  linear: LinearTile,
  grid: Grid,
  tile: Tile,
  piece: Crop,
  factor: Factor,
  y: Size,
) {
  require holds(linear, grid, tile),
    is_under(tile, piece, grid.width, grid.height, factor),
    y < piece.height,
    y * factor < tile.height
  require has_means(
    means,
    linear,
    y * factor,
    min(factor, tile.height - y * factor),
    tile.width,
    factor,
    piece.width,
  )
  claim has_blocks(means, grid, factor, piece.x, piece.y + y, piece.width)

  prove every x in 0..piece.width {
    means[3 * x] == mean_at(grid, factor, piece.x + x, piece.y + y, 0)
      and means[3 * x + 1] == mean_at(grid, factor, piece.x + x, piece.y + y, 1)
      and means[3 * x + 2] == mean_at(grid, factor, piece.x + x, piece.y + y, 2)
  } by {
    is_mean(linear, grid, tile, piece, factor, x, y, 0)
    is_mean(linear, grid, tile, piece, factor, x, y, 1)
    is_mean(linear, grid, tile, piece, factor, x, y, 2)
  }
}

// At a factor of 1, each pixel is its own block.
pub proof fn keeps_row(linear: LinearTile, grid: Grid, tile: Tile, piece: Crop, y: Size) {
  require holds(linear, grid, tile),
    is_under(tile, piece, grid.width, grid.height, 1),
    y < piece.height
  claim has_blocks(linear[y * linear_stride..], grid, 1, piece.x, piece.y + y, piece.width)

  prove every x in 0..piece.width {
    rgb_at(grid, piece.x + x, piece.y + y)
      == (
        mean_at(grid, 1, piece.x + x, piece.y + y, 0),
        mean_at(grid, 1, piece.x + x, piece.y + y, 1),
        mean_at(grid, 1, piece.x + x, piece.y + y, 2),
      )
  }
}
