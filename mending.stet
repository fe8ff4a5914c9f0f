// Replaces the samples of dead pixels with estimates from the live pixels of their own color.
//
// A cluster is mended in rounds, from its rim inward. The whole list is mended on every call, even
// for a crop, so a dead pixel gets the same sample whichever area is asked for.

import ./balance { Balance }
import ./dead_list { DeadList, Pixel, key_of }
import ./frame { Frame }
import ./model/grid { Grid }
import ./model/repairs { is_among_full, mean_of, neighbor_samples, repair }
import ./problem { Problem }

type Progress = waiting | queued | mended
type Repair { sample: u16 = 0, progress: Progress = :waiting }

// A frame, with its dead pixels' samples replaced. There's a repair for each dead pixel.
pub type Mended { pub readonly frame: Frame, dead: DeadList, repairs: List<Repair> }
  where dead.height == frame.height and repairs.size == dead.keys.size

// The samples that are known so far.
pub spec fn Mended.grid(self, balance: Balance) -> Grid {
  opaque

  claim result.width == @frame.width and result.height == @frame.height
  claim result.pattern == @frame.pattern and identical(result.balance, balance)
  claim every y in 0..@frame.height {
    every x in 0..@frame.width { result.at(x, y) == @known(x, y) }
  }

  Grid.of(@frame.width, @frame.height, @frame.pattern, balance, (x, y) => @known(x, y))
}

// `balance` says which samples are at full brightness.
pub fn Mended.new(frame: Frame, pixels: [Pixel], balance: Balance) -> Mended {
  claim if not pixels.all(pixel => frame.contains(pixel.x, pixel.y)) { fails }
  claim if pixels.is_empty() { succeeds }
  claim if succeeds { identical(result.frame, frame) }
  claim if succeeds {
    every pixel in pixels { result.dead.keys.has(key_of(pixel.x, pixel.y)) }
  }

  if pixels.any(pixel => not frame.contains(pixel.x, pixel.y)) {
    fail Problem.dead_pixel_outside_frame
  }

  dead = DeadList(pixels, frame.height)
  var mended = Mended { frame, repairs: List.filled(dead.keys.size, Repair {}), dead }
  mended.mend_all(balance)

  // Any two pixels of a color are joined by a chain of neighbors, so one live pixel reaches them
  // all.
  if mended.repairs.any(repair => repair.progress is not :mended) { fail Problem.whole_color_dead }
  mended
}

// Fills `into` with the samples of row `y`, from column `from` on.
pub fn Mended.read(self, from: u32, y: u32, edit into: [u16]) {
  require from + into.size <= @frame.width, y < @frame.height

  // Each dead pixel has its repair's sample, and each live one has its own.
  claim every index, key in @dead.keys {
    if 0 <= Int(key) - key_of(from, y) < into.size {
      into[key - key_of(from, y)] == @repairs[index].sample
    }
  }

  claim every i in 0..into.size {
    @dead.keys.has(key_of(from, y) + i) or into[i] == @frame.row(y)[from + i]
  }

  into.copy_from(@frame.row(y)[from..from + into.size])
  for index in @dead.count_before(from, y)..@dead.count_before(u32(from + into.size), y) {
    into[@dead.keys[index] - key_of(from, y)] = @repairs[index].sample
  }
}

fn Mended.find_dead(self, x: Int, y: Int) -> Size? {
  if @frame.contains(x, y) { @dead.find(u32(x), u32(y)) } else { none }
}

// Returns a pixel's sample, unless it's outside the frame, or dead and not mended yet. Estimates
// get all of their samples from here.
fn Mended.known(self, x: Int, y: Int) -> u16? {
  // A dead pixel never gives its own sample.
  claim every index, key in @dead.keys {
    if @frame.contains(x, y) and key == key_of(u32(x), u32(y)) and result is some(sample) {
      @repairs[index].progress is :mended and sample == @repairs[index].sample
    }
  }

  if not @frame.contains(x, y) { return none }
  index = @find_dead(x, y) else return @frame.row(y)[x]
  if @repairs[index].progress is :mended { @repairs[index].sample } else { none }
}

// A round's estimates are all made before any is stored, so their order doesn't matter.
fn Mended.mend_all(edit self, balance: Balance) {
  var round = List<Size>.filled_by(@repairs.size, index => index)
  while not round.is_empty() {
    estimates = round.filter_map(index => (index, try @estimate(@dead.pixel(index), balance)))
    for (index, sample) in estimates { @repairs[index] = Repair { sample, progress: :mended } }
    if estimates.size == @repairs.size { return }

    round.clear()
    for (index, _) in estimates {
      for (x, y) in @neighbors(@dead.pixel(index)) {
        if @find_dead(x, y) is some(next) and @repairs[next].progress is :waiting {
          @repairs[next].progress = :queued
          round.push(next)
        }
      }
    }
  }
}

// Returns the nearest places of a pixel's color in eight directions, with opposite ones together.
fn Mended.neighbors(self, pixel: Pixel) -> [(Int, Int); 8] {
  (x, y) = (Int(pixel.x), Int(pixel.y))
  step = if @frame.color_at(pixel.x, pixel.y) is :green { 1 } else { 2 }
  [
    (x - 2, y),
    (x + 2, y),
    (x, y - 2),
    (x, y + 2),
    (x - step, y - step),
    (x + step, y + step),
    (x - step, y + step),
    (x + step, y - step),
  ]
}

fn Mended.estimate(self, pixel: Pixel, balance: Balance) -> u16? {
  // It's made from live and mended pixels alone, since a grid has no others.
  claim result == repair(@grid(balance), pixel.x, pixel.y)

  var around: [u16?; 8] = [none; 8]
  for i, (x, y) in @neighbors(pixel) { around[i] = @known(x, y) }
  prove around == neighbor_samples(@grid(balance), pixel.x, pixel.y)

  // Near a highlight's corner, the pair that agrees best may be two dark pixels outside it.
  ramp = balance.ramp_for(@frame.color_at(pixel.x, pixel.y))
  is_color_full = around.any(neighbor => neighbor is some(sample) and ramp.is_full(sample))
  if is_color_full and @touches_only_full(pixel, balance) { return ramp.white }
  estimate_from(around)
}

// Says whether some of the pixels that touch a dead one are known, and all of those are at full
// brightness, each in its own color.
fn Mended.touches_only_full(self, pixel: Pixel, balance: Balance) -> Bool {
  claim result == is_among_full(@grid(balance), pixel.x, pixel.y)

  var is_any_known = false
  for dy in -1..=1 {
    for dx in -1..=1 {
      (x, y) = (Int(pixel.x) + dx, Int(pixel.y) + dy)
      prove @known(x, y) == @grid(balance).at(x, y)
      sample = @known(x, y) else continue
      if not balance.ramp_for(@frame.color_at(u32(x), u32(y))).is_full(sample) { return false }
      is_any_known = true
    }
  }

  is_any_known
}

// Takes the mean of the two opposite neighbors that agree best, since they lie along any edge. If
// no such pair is known, it takes the mean of the neighbors that are.
fn estimate_from(around: [u16?; 8]) -> u16? {
  claim result == mean_of(around)
  claim (result is none) == around.all(neighbor => neighbor is none)

  // A mended pixel is never a bright or a dark speck.
  claim if result is some(mean) {
    around.any(neighbor => neighbor is some(sample) and sample <= mean)
      and around.any(neighbor => neighbor is some(sample) and sample >= mean)
  }

  var best: u16? = none, least_difference = 1 << 16
  for pair in 0..4 {
    if around[2 * pair] is some(a) and around[2 * pair + 1] is some(b) {
      difference = (Int(a) - b).abs()
      if difference < least_difference {
        (best, least_difference) = (u16((Int(a) + b + 1) / 2), difference)
      }
    }
  }

  if best is not none { return best }

  var total = 0, count = 0
  for neighbor in around {
    if neighbor is some(sample) { (total, count) = (total + sample, count + 1) }
  }

  if count == 0 { none } else { u16((total + count / 2) / count) }
}
