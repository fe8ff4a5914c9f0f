// Holds one number for each pixel of a tile, laid out so that loops over it are vectorized.
//
// A tile is made of cells of two-by-two pixels, with red at each cell's top left. Each of a cell's
// four sites has its own run of the array. So a loop over one site sees only one color, and finds
// each neighbor at a constant distance.

// These sizes keep a tile's planes in a core's second-level cache.
pub const cells_across = 128
pub const max_cells_down = 36

// How many numbers the widest vector holds. A loop with a long body takes its cells this many at a
// time, counting from 0 in each group. In one flat loop, the compiler saves what it can from each
// cell for the next, and shuffling that between a vector's lanes costs more than working it out.
pub const lanes = 16

// A loop runs on from the end of one row into the next, and works out nonsense at the tile's sides,
// where nothing uses it. The padding gives the first and last cells something to read there too.
const padding = 16
const run_size = padding + cells_across * max_cells_down

pub type Plane = [F32; 4 * run_size + padding]
pub const blank: Plane = [0.0; 4 * run_size + padding]

pub type CellRows = Int where 0 <= it <= max_cells_down
pub type Bit = Int where 0 <= it <= 1

// A pixel's place in its cell.
pub data Site { x: Bit, y: Bit }

pub const red_site = Site { x: 0, y: 0 }
pub const green_beside_red = Site { x: 1, y: 0 }
pub const green_beside_blue = Site { x: 0, y: 1 }
pub const blue_site = Site { x: 1, y: 1 }

// A pixel of a tile. Cells are numbered in reading order.
pub data Spot { site: Site, cell: Int }

pub spec fn Spot.column(self) -> Int { @cell % cells_across * 2 + @site.x }
pub spec fn Spot.row(self) -> Int { @cell / cells_across * 2 + @site.y }

// Returns the index in a plane of the pixel that's `dx` to the right of this one and `dy` below it.
pub inline fn Spot.near(self, dx: Int, dy: Int) -> Int {
  claim if @cell >= 0 and 0 <= @column() + dx < 2 * cells_across and @row() + dy >= 0 {
    result == index_of(@column() + dx, @row() + dy)
  }

  (x, y) = (@site.x + dx, @site.y + dy)
  run = (y & 1) * 2 + (x & 1)
  run * run_size + padding + @cell + (y >> 1) * cells_across + (x >> 1)
}

pub inline fn Spot.here(self) -> Int { @near(0, 0) }

// The mean of the two pixels that are a step of `dx` and `dy` either side of a spot.
pub inline fn mean_of_pair(plane: Plane, spot: Spot, dx: Int, dy: Int) -> F32 {
  (plane[spot.near(-dx, -dy)] + plane[spot.near(dx, dy)]) * 0.5
}

// Returns the number at a column and a row, counted from a plane's top left pixel.
pub spec fn value_at(plane: Plane, x: Int, y: Int) -> F32 {
  require 0 <= x < 2 * cells_across, 0 <= y < 2 * max_cells_down

  plane[index_of(x, y)]
}

pub spec fn index_of(x: Int, y: Int) -> Int {
  (y % 2 * 2 + x % 2) * run_size + padding + y / 2 * cells_across + x / 2
}

// Where a site's run has got to at a cell. The runs are in the order of the sites' constants.
pub spec fn run_index(site: Site, cell: Int) -> Int {
  (site.y * 2 + site.x) * run_size + padding + cell
}

pub spec fn run_end(site: Site) -> Int { run_index(site, cells_across * max_cells_down) }
