// Replaces the samples of dead pixels with estimates from the live pixels of their own color.
//
// A cluster is mended in rounds, from its rim inward. The whole list is mended on every call, even
// for a crop, so a dead pixel gets the same sample whichever area is asked for.

import arrays
import ./frame { Frame }
import ./problem { Problem }

// A pixel's column and row in the whole frame, counted from 0 at its top left.
pub data Pixel { x: u32, y: u32 }

type Progress = waiting | queued | mended
type Repair { x: u32, y: u32, sample: u16 = 0, progress: Progress = :waiting }

// A frame, with its dead pixels' samples replaced.
pub type Mended {
  pub readonly frame: Frame,
  // One for each dead pixel, in reading order.
  repairs: List<Repair>,
  // Where each row's repairs start, and then where the last row's end.
  row_starts: List<Size>,
}

// `dead` may be in any order, and may name a pixel more than once. `white` is the lowest saturated
// sample.
pub fn Mended.new(frame: Frame, dead: [Pixel], white: u16) -> Mended {
  if dead.any(pixel => pixel.x >= frame.width or pixel.y >= frame.height) {
    fail Problem.dead_pixel_outside_frame
  }

  var repairs = dead.map(pixel => Repair { x: pixel.x, y: pixel.y })
  repairs.sort_by_int(repair => Int(repair.y) * frame.width + repair.x)
  repairs.dedup()
  row_starts =
    List<Size>.filled_by(frame.height + 1, y => repairs.partition_point(repair => repair.y < y))

  var mended = Mended { frame, repairs, row_starts }
  mended.mend_all(white)

  // Any two pixels of a color are joined by a chain of neighbors, so one live pixel reaches them
  // all.
  if mended.repairs.any(repair => repair.progress is not :mended) { fail Problem.whole_color_dead }
  mended
}

// Fills `into` with the samples of row `y`, from column `from` on.
pub fn Mended.read(self, from: Size, y: Size, edit into: [u16]) {
  require from + into.size <= @frame.width, y < @frame.height

  into.copy_from(@frame.row(y)[from..from + into.size])
  for repair in @repairs[@first_repair_from(from, y)..@row_starts[y + 1]] {
    if repair.x >= from + into.size { break }
    into[repair.x - from] = repair.sample
  }
}

// Returns the index of row `y`'s first repair at or after column `x`, or else where that row's end.
fn Mended.first_repair_from(self, x: Int, y: Size) -> Size {
  start = @row_starts[y]
  start + @repairs[start..@row_starts[y + 1]].partition_point(repair => repair.x < x)
}

fn Mended.contains(self, x: Int, y: Int) -> Bool {
  0 <= x < @frame.width and 0 <= y < @frame.height
}

fn Mended.find_repair(self, x: Int, y: Int) -> Size? {
  if not @contains(x, y) { return none }
  index = @first_repair_from(x, y)
  if index < @row_starts[y + 1] and @repairs[index].x == x { index } else { none }
}

// Returns a pixel's sample, unless it's outside the frame, or dead and not mended yet.
fn Mended.known(self, x: Int, y: Int) -> u16? {
  if not @contains(x, y) { return none }
  index = @find_repair(x, y) else return @frame.row(y)[x]
  if @repairs[index].progress is :mended { @repairs[index].sample } else { none }
}

// A round's estimates are all made before any is stored, so their order doesn't matter.
fn Mended.mend_all(edit self, white: u16) {
  var round = List<Size>.filled_by(@repairs.size, index => index)
  while not round.is_empty() {
    estimates = round.filter_map(index => (index, try @estimate(@repairs[index], white)))
    for (index, sample) in estimates {
      @repairs[index].sample = sample
      @repairs[index].progress = :mended
    }

    round.clear()
    if estimates.size == @repairs.size { return }
    for (index, _) in estimates {
      for (x, y) in @neighbors(@repairs[index]) {
        if @find_repair(x, y) is some(next) and @repairs[next].progress is :waiting {
          @repairs[next].progress = :queued
          round.push(next)
        }
      }
    }
  }
}

// Returns the nearest places of a pixel's color in eight directions, with opposite ones together.
fn Mended.neighbors(self, repair: Repair) -> [(Int, Int); 8] {
  (x, y) = (Int(repair.x), Int(repair.y))
  step = if @frame.color_at(repair.x, repair.y) is :green { 1 } else { 2 }
  [
    (x - 2, y),
    (x + 2, y),
    (x, y - 2),
    (x, y + 2),
    (x - step, y - step),
    (x + step, y + step),
    (x - step, y + step),
    (x + step, y - step),
  ]
}

fn Mended.estimate(self, repair: Repair, white: u16) -> u16? {
  around = arrays.map(@neighbors(repair), ((x, y)) => @known(x, y))

  // Near a highlight's corner, the pair that agrees best may be two dark pixels outside it.
  is_color_saturated = around.any(neighbor => neighbor is some(sample) and sample >= white)
  if is_color_saturated and @touches_only_saturated(repair, white) { return white }
  estimate_from(around)
}

// Says whether some of the pixels that touch a dead one are known, and all of those are saturated.
fn Mended.touches_only_saturated(self, repair: Repair, white: u16) -> Bool {
  var is_any_known = false
  for dy in -1..=1 {
    for dx in -1..=1 {
      sample = @known(Int(repair.x) + dx, Int(repair.y) + dy) else continue
      if sample < white { return false }
      is_any_known = true
    }
  }

  is_any_known
}

// Takes the mean of the two opposite neighbors that agree best, since they lie along any edge. If
// no such pair is known, it takes the mean of the neighbors that are.
fn estimate_from(around: [u16?; 8]) -> u16? {
  var best: u16? = none, least_difference = 1 << 16
  for pair in 0..4 {
    if around[2 * pair] is some(a) and around[2 * pair + 1] is some(b) {
      difference = (Int(a) - b).abs()
      if difference < least_difference {
        (best, least_difference) = (u16((Int(a) + b + 1) / 2), difference)
      }
    }
  }

  if best is not none { return best }

  var total = 0, count = 0
  for neighbor in around {
    if neighbor is some(sample) { (total, count) = (total + sample, count + 1) }
  }

  if count == 0 { none } else { u16((total + count / 2) / count) }
}
