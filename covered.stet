// Measures the black level in the columns at the frame's left edge that are covered from the light.

part proofs/covered

import ./dead_list { DeadList, Pixel, is_listed, key_of }
import ./frame { Frame }
import ./model/black { live_count, live_mean, live_total, row_count, row_total }
import ./problem { Problem }

// The readings in a frame's first `columns` columns, without those of its dead pixels.
pub spec fn live_columns(frame: Frame, columns: u32, pixels: [Pixel]) -> List<List<u16?>> {
  require columns <= frame.width

  range_list(0, frame.height).map(y => range_list(0, columns).map(x => {
    if is_listed(pixels, x, y) { none } else { frame.row(y)[x] }
  }))
}

// Returns the mean reading of the live pixels in the first `columns` columns, with halves rounded
// up. Dead ones are left out, since a stuck one would shift the whole picture.
pub fn measure_black(frame: Frame, columns: u32, dead_pixels: [Pixel]) -> u16 {
  claim terminates
  claim (fails :too_many_covered_columns) == (columns > frame.width)
  claim if fails problem { problem is :too_many_covered_columns | :covered_columns_dead }
  claim if columns <= frame.width {
    mean = live_mean(live_columns(frame, columns, dead_pixels))
    if succeeds { mean == result } else { mean is none }
  }

  if columns > frame.width { fail Problem.too_many_covered_columns }

  spec rows = live_columns(frame, columns, dead_pixels)
  dead = DeadList(dead_pixels.filter(pixel => pixel.x < columns), frame.height)
  var total: i128 = 0, count: i128 = 0
  for y in 0..frame.height {
    invariant total == live_total(rows[..y]) and count == live_count(rows[..y])
    invariant 0 <= count <= y * columns and 0 <= total <= 65_535 * count

    (sum, live) = add_live(frame.row(y)[..columns], u32(y), dead)
    prove rows[y] == without_dead(frame.row(y)[..columns], u32(y), dead.keys)
    total += sum
    count += live
  }

  if count == 0 { fail Problem.covered_columns_dead }
  u16((total + count / 2) / count)
}

// Returns the total of the live readings at the start of row `y`, and how many there are. It adds
// them all and takes the dead ones back out, which is quicker than looking each pixel up.
fn add_live(readings: [u16], y: u32, dead: DeadList) -> (Int, Int) {
  require readings.size < 1 << 32, y < dead.height
  claim result.0 == row_total(without_dead(readings, y, dead.keys))
  claim result.1 == row_count(without_dead(readings, y, dead.keys))
  claim 0 <= result.1 <= readings.size and 0 <= result.0 <= 65_535 * result.1

  var total = readings.sum(reading => Int(reading))
  (start, end) = (dead.count_before(0, y), dead.count_before(u32(readings.size), y))
  for index in start..end {
    spec left = without_dead(readings, y, dead.keys[..index])

    invariant total == row_total(left) and row_count(left) == readings.size - (index - start)

    proof drops_one(readings, y, dead.keys, index)
    total -= readings[dead.pixel(index).x]
  }

  prove without_dead(readings, y, dead.keys[..end]) == without_dead(readings, y, dead.keys)
  (total, readings.size - (end - start))
}
