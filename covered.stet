// Measures the black level in the columns at the frame's left edge that are covered from the light.

import ./dead_list { DeadList, Pixel }
import ./frame { Frame }
import ./problem { Problem }

// Returns the mean reading of the live pixels in the first `columns` columns, with halves rounded
// up. Dead ones are left out, since a stuck one would shift the whole picture.
pub fn measure_black(frame: Frame, columns: u32, dead_pixels: [Pixel]) -> u16 {
  if columns > frame.width { fail Problem.too_many_covered_columns }

  dead = DeadList(dead_pixels.filter(pixel => pixel.x < columns), frame.height)
  var total: i128 = 0, count: i128 = 0
  for y in 0..frame.height {
    (row_total, row_count) = add_live(frame.row(y)[..columns], u32(y), dead)
    total += row_total
    count += row_count
  }

  if count == 0 { fail Problem.covered_columns_dead }
  u16((total + count / 2) / count)
}

// Returns the total of the live readings at the start of row `y`, and how many there are. It adds
// them all and takes the dead ones back out, which is quicker than looking each pixel up.
fn add_live(readings: [u16], y: u32, dead: DeadList) -> (Int, Int) {
  var total = readings.sum(reading => Int(reading))
  (start, end) = (dead.count_before(0, y), dead.count_before(u32(readings.size), y))
  for index in start..end { total -= readings[dead.pixel(index).x] }
  (total, readings.size - (end - start))
}
