// Replaces the samples of dead pixels with estimates from the live pixels of their own color.
//
// Those inside highlights are filled in first, so that no mean brings in the dark around one. Any
// other cluster is mended in rounds, from its rim inward. The whole list is mended on every call,
// even for a crop, so a dead pixel gets the same sample whichever area is asked for.
//
// saturation.stet decides which ones are taken as saturated, and repair_direction.stet which two
// neighbors the others are mended from.

part saturation, proofs/mending, proofs/saturation

import ./balance { Balance, Ramp }
import ./dead_list { DeadList, Pixel, is_listed, key_of }
import ./repair_direction { Surroundings }
import ./frame { Frame }
import ./model/repair_directions { beyond_at, roughness_around, square_at }
import ./model/grid { Grid, color_of, same_samples }
import ./model/reach { fills_no_new_color, has_every_color, is_mendable }
import ./model/repairs {
  are_neighbors, is_among_full, is_saturated_by_touch, mean_of, needs_a_neighbor, neighbor_samples,
  repair,
}
import ./model/sights {
  distance_to_edge, filled, filled_once, fully_mended, sees, sees_either_way, sees_nothing_dim,
  sees_own_color, sees_own_color_in_row_and_column,
}
import ./model/sweeps { fully_swept, holes, sweep, sweep_fills_holes }
import ./problem { Problem }

type Progress = waiting | queued | mended
type Repair { sample: u16 = 0, progress: Progress = :waiting }

// A frame, with its dead pixels' samples replaced. There's a repair for each dead pixel.
pub type Mended { pub readonly frame: Frame, dead: DeadList, repairs: List<Repair> }
  where dead.height == frame.height and repairs.size == dead.keys.size
  claim every index in 0..@dead.keys.size {
    @frame.contains(@dead.pixel(index).x, @dead.pixel(index).y)
  }

// `known`, for other modules' claims.
pub spec fn Mended.sample(self, x: Int, y: Int) -> u16? {
  opaque

  if @frame.contains(x, y) { @known(x, y) } else { none }
}

// The samples that are known so far.
pub spec fn Mended.grid(self, balance: Balance) -> Grid {
  opaque

  claim result.width == @frame.width and result.height == @frame.height
  claim result.pattern == @frame.pattern and identical(result.balance, balance)
  claim every y in 0..@frame.height {
    every x in 0..@frame.width { result.at(x, y) == @sample(x, y) }
  }

  Grid.of(@frame.width, @frame.height, @frame.pattern, balance, (x, y) => @sample(x, y))
}

pub spec fn Mended.is_done(self) -> Bool {
  every index in 0..@repairs.size { @is_mended(index) }
}

// A frame's samples, without those of its dead pixels.
pub spec fn live_grid(frame: Frame, pixels: [Pixel], balance: Balance) -> Grid {
  Grid.of(frame.width, frame.height, frame.pattern, balance, (x, y) => {
    if is_listed(pixels, x, y) { none } else { frame.row(y)[x] }
  })
}

// `balance` says which samples are at full brightness.
pub fn Mended.new(frame: Frame, pixels: [Pixel], balance: Balance) -> Mended {
  spec is_inside = pixels.all(pixel => frame.contains(pixel.x, pixel.y))
  claim succeeds == (is_inside and has_every_color(live_grid(frame, pixels, balance)))
  claim (fails :dead_pixel_outside_frame) == not is_inside
  claim if fails problem { problem is :dead_pixel_outside_frame | :whole_color_dead }
  claim if succeeds { identical(result.frame, frame) }
  claim if succeeds {
    every pixel in pixels { result.dead.keys.has(key_of(pixel.x, pixel.y)) }
  }

  // Every sample is known, and comes from the live ones alone.
  claim if succeeds {
    identical(result.grid(balance), fully_mended(live_grid(frame, pixels, balance)))
  }

  claim if succeeds { result.is_done() }
  claim terminates

  if pixels.any(pixel => not frame.contains(pixel.x, pixel.y)) {
    fail Problem.dead_pixel_outside_frame
  }

  dead = DeadList(pixels, frame.height)
  var mended = Mended { frame, repairs: List.filled(dead.keys.size, Repair {}), dead }
  proof starts_live(mended, pixels, balance)
  mended.fill_highlights(balance)
  mended.mend_all(balance)
  proof is_whole_once_mended(mended, balance)

  // Any two pixels of a color are joined by a chain of neighbors, so one live pixel reaches them
  // all.
  proof is_mendable(filled(live_grid(frame, pixels, balance)))
  proof fills_no_new_color(live_grid(frame, pixels, balance))
  if mended.repairs.any(repair => repair.progress is not :mended) { fail Problem.whole_color_dead }
  mended
}

// Fills `into` with the samples of row `y`, from column `from` on.
pub fn Mended.read(self, from: u32, y: u32, edit into: [u16]) {
  require from + into.size <= @frame.width, y < @frame.height

  // Each dead pixel has its repair's sample, and each live one has its own.
  claim every index, key in @dead.keys {
    if 0 <= Int(key) - key_of(from, y) < into.size {
      into[key - key_of(from, y)] == @repairs[index].sample
    }
  }

  claim every i in 0..into.size {
    @dead.keys.has(key_of(from, y) + i) or into[i] == @frame.row(y)[from + i]
  }

  claim if @is_done() {
    every i in 0..into.size { into[i] == @sample(from + i, y) }
  }

  into.copy_from(@frame.row(y)[from..from + into.size])
  for index in @dead.count_before(from, y)..@dead.count_before(u32(from + into.size), y) {
    into[@dead.keys[index] - key_of(from, y)] = @repairs[index].sample
  }
}

fn Mended.find_dead(self, x: Int, y: Int) -> Size? {
  claim every index in 0..@repairs.size { (result == index) == (@place(index) == (x, y)) }
  claim if result is some(index) { index < @repairs.size }

  if @frame.contains(x, y) { @dead.find(u32(x), u32(y)) } else { none }
}

// Returns a pixel's sample, unless it's outside the frame, or dead and not mended yet. Means
// get all of their samples from here.
fn Mended.known(self, x: Int, y: Int) -> u16? {
  // A dead pixel never gives its own sample.
  claim every index, key in @dead.keys {
    if @frame.contains(x, y) and key == key_of(u32(x), u32(y)) and result is some(sample) {
      @repairs[index].progress is :mended and sample == @repairs[index].sample
    }
  }

  if not @frame.contains(x, y) { return none }
  index = @find_dead(x, y) else return @frame.row(y)[x]
  if @repairs[index].progress is :mended { @repairs[index].sample } else { none }
}

// A round does what a sweep of the whole grid would, but only visits the pixels that may be due.
fn Mended.mend_all(edit self, balance: Balance) {
  proved require every index in 0..@repairs.size { @repairs[index].progress is not :queued }
  claim identical(@grid(balance), fully_swept((old self).grid(balance)))
  claim is_same_list(old self, self)
  claim terminates

  spec start = @grid(balance)
  var round = List<Size>.filled_by(@repairs.size, index => index)
  round.retain(index => @repairs[index].progress is :waiting)
  while not round.is_empty() {
    invariant identical(fully_swept(@grid(balance)), fully_swept(start))

    // This is why the pixels that a round leaves out can wait.
    invariant @is_next_round(round, balance)
    decreases (holes(@grid(balance).rows), round.size)

    proof sweep_fills_holes(@grid(balance))
    estimates = @mend_round(round, balance)
    if estimates.size == @repairs.size {
      proof is_settled(self, balance)
      return
    }

    spec stored = self
    @queue_neighbors(estimates, edit round)
    proof starts_next_round(stored, self, estimates, round, balance)
  }

  proof is_settled(self, balance)
}

// A round's estimates are all made before any is stored, so their order doesn't matter.
fn Mended.mend_round(edit self, round: [Size], balance: Balance) -> List<(Size, u16)> {
  proved require @is_next_round(round, balance)
  claim is_same_list(old self, self)
  claim identical(@grid(balance), sweep((old self).grid(balance)))
  claim result.is_empty() or not identical(@grid(balance), (old self).grid(balance))
  claim @has_just_mended(result, balance)
  claim if result.size == @repairs.size {
    every index in 0..@repairs.size { @is_mended(index) }
  }

  spec before = self
  estimates = round.filter_map(index => (index, try @estimate(@dead.pixel(index), balance)))
  prove every (index, sample) in estimates {
    round.has(index) and before.repair_for(index, balance) == sample
  }

  prove every index in round {
    if before.repair_for(index, balance) is some(sample) { estimates.has((index, sample)) }
  }

  prove if estimates.size == round.size {
    every index in round { before.repair_for(index, balance) is not none }
  }

  for at, (index, sample) in estimates {
    invariant is_same_list(before, self)
    invariant every k in 0..at { @is_mended(estimates[k].0) }
    invariant every i in 0..@repairs.size {
      @repairs[i] == before.repairs[i] or (@is_mended(i) and estimates.has((i, @repairs[i].sample)))
    }

    @repairs[index] = Repair { sample, progress: :mended }
  }

  prove is_swept(before, self, balance)
  proof swept_grid(before, self, balance)
  proof swept_due(before, self, estimates, balance)
  proof if estimates.first() is some((index, _)) {
    dead_sample(before, index, balance)
    dead_sample(self, index, balance)
  }

  estimates
}

// Makes the next round from the waiting neighbors of the pixels that were just mended.
fn Mended.queue_neighbors(edit self, estimates: [(Size, u16)], edit round: List<Size>) {
  proved require every (index, _) in estimates { index < @repairs.size }
  claim has_queued(old self, self, estimates, round)
  claim every (index, _) in estimates { @has_no_waiting_neighbor(index) }

  spec before = self
  round.clear()
  for at, (index, _) in estimates {
    places = @neighbors(@dead.pixel(index))
    for n, (x, y) in places {
      invariant has_queued(before, self, estimates, round)
      invariant every k in 0..at { @has_no_waiting_neighbor(estimates[k].0) }
      invariant every i in 0..@repairs.size {
        every k in 0..n {
          if @place(i) == places[k] { @repairs[i].progress is not :waiting }
        }
      }

      if @find_dead(x, y) is some(next) and @repairs[next].progress is :waiting {
        @repairs[next].progress = :queued
        round.push(next)
      }
    }
  }
}

// Returns the nearest places of a pixel's color in eight directions, with opposite ones together.
fn Mended.neighbors(self, pixel: Pixel) -> [(Int, Int); 8] {
  claim every (x, y) in result { are_neighbors(@frame.pattern, pixel.x, pixel.y, x, y) }
  claim every y in pixel.y - 2..pixel.y + 3 {
    every x in pixel.x - 2..pixel.x + 3 {
      if are_neighbors(@frame.pattern, pixel.x, pixel.y, x, y) {
        any place in result { place.0 == x and place.1 == y }
      }
    }
  }

  (x, y) = (Int(pixel.x), Int(pixel.y))
  step = if @frame.color_at(pixel.x, pixel.y) is :green { 1 } else { 2 }
  [
    (x - 2, y),
    (x + 2, y),
    (x, y - 2),
    (x, y + 2),
    (x - step, y - step),
    (x + step, y + step),
    (x - step, y + step),
    (x + step, y - step),
  ]
}

fn Mended.estimate(self, pixel: Pixel, balance: Balance) -> u16? {
  // It's made from live and mended pixels alone, since a grid has no others.
  claim result == repair(@grid(balance), pixel.x, pixel.y)

  var around: [u16?; 8] = [none; 8]
  for i, (x, y) in @neighbors(pixel) { around[i] = @known(x, y) }
  prove around == neighbor_samples(@grid(balance), pixel.x, pixel.y)

  // Near a highlight's corner, the smoothest pair may be two dark pixels outside it.
  if @is_taken_by_touch(pixel, around, balance) { return @ramp_at(pixel.x, pixel.y, balance).white }

  // Most of a large cluster's pixels have no pairs to choose between.
  roughness = if has_choice(around) { @surroundings(pixel, balance).roughness() } else { [0; 4] }
  proof if not has_choice(around) {
    needs_no_roughness(around, roughness_around(@grid(balance), pixel.x, pixel.y))
  }

  estimate_from(around, roughness)
}

// The line from samples to levels, for the color that a pixel records.
fn Mended.ramp_at(self, x: u32, y: u32, balance: Balance) -> Ramp {
  balance.ramp_for(@frame.color_at(x, y))
}

fn Mended.known_level(self, x: Int, y: Int, balance: Balance) -> u16? {
  claim result == @grid(balance).level_at(x, y)

  sample = try @known(x, y)
  @ramp_at(u32(x), u32(y), balance).whole_level(sample)
}

fn Mended.surroundings(self, pixel: Pixel, balance: Balance) -> Surroundings {
  claim result.is_green == (@frame.color_at(pixel.x, pixel.y) is :green)
  claim result.square[..] == square_at(@grid(balance), pixel.x, pixel.y)
  claim result.beyond == beyond_at(@grid(balance), pixel.x, pixel.y)

  (x, y) = (Int(pixel.x), Int(pixel.y))
  var square: [u16?; 25] = [none; 25]
  for i in 0..25 {
    square[i] = @known_level(x + i % 5 - 2, y + i / 5 - 2, balance)
  }

  // For a dead pixel beyond the square, the one halfway to it stands in. If it were left out, even
  // a lone one on a straight line could show in the picture, by turning this repair.
  var beyond: [u16?; 4] = [none; 4]
  for i, (dx, dy) in [(-2, 0), (2, 0), (0, -2), (0, 2)] {
    if @frame.contains(x + 2 * dx, y + 2 * dy) {
      beyond[i] =
        @known_level(x + 2 * dx, y + 2 * dy, balance) else @known_level(x + dx, y + dy, balance)
    }
  }

  Surroundings { is_green: @frame.color_at(pixel.x, pixel.y) is :green, square, beyond }
}

// Says whether more than one pair of opposite neighbors is known.
fn has_choice(around: [u16?; 8]) -> Bool {
  [0, 2, 4, 6].count(i => around[i] is not none and around[i + 1] is not none) > 1
}

// Takes the mean of the two opposite neighbors whose direction is the least rough, since they lie
// along any line or edge. If no such pair is known, it takes the mean of the neighbors that are.
fn estimate_from(around: [u16?; 8], roughness: [Int; 4]) -> u16? {
  claim result == mean_of(around, roughness)
  claim (result is none) == around.all(neighbor => neighbor is none)

  // A mended pixel is never a bright or a dark speck.
  claim if result is some(mean) {
    around.any(neighbor => neighbor is some(sample) and sample <= mean)
      and around.any(neighbor => neighbor is some(sample) and sample >= mean)
  }

  var best: u16? = none, least = 0
  for pair in 0..4 {
    if around[2 * pair] is some(a) and around[2 * pair + 1] is some(b) {
      if best is none or roughness[pair] < least {
        (best, least) = (u16((Int(a) + b + 1) / 2), roughness[pair])
      }
    }
  }

  if best is not none { return best }

  var total = 0, count = 0
  for neighbor in around {
    if neighbor is some(sample) { (total, count) = (total + sample, count + 1) }
  }

  if count == 0 { none } else { u16((total + count / 2) / count) }
}
