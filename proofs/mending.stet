// Why mending in rounds gives the same as sweeping the whole grid.

part of mending

spec fn Mended.place(self, index: Int) -> (Int, Int) {
  require 0 <= index < @repairs.size

  (Int(@dead.pixel(index).x), Int(@dead.pixel(index).y))
}

spec fn Mended.is_mended(self, index: Int) -> Bool {
  0 <= index < @repairs.size and @repairs[index].progress is :mended
}

spec fn Mended.are_neighbors(self, first: Int, second: Int) -> Bool {
  0 <= first < @repairs.size
    and 0 <= second < @repairs.size
    and are_neighbors(
      @frame.pattern,
      @place(first).0,
      @place(first).1,
      @place(second).0,
      @place(second).1,
    )
}

spec fn Mended.repair_for(self, index: Int, balance: Balance) -> u16? {
  if 0 <= index < @repairs.size {
    repair(@grid(balance), @place(index).0, @place(index).1)
  } else {
    none
  }
}

// Says that the next sweep would mend a pixel.
spec fn Mended.is_due(self, index: Int, balance: Balance) -> Bool {
  not @is_mended(index) and @repair_for(index, balance) is not none
}

// A round has every pixel that's due, and none that's mended. Only the first is as long as the
// list.
spec fn Mended.is_next_round(self, round: [Size], balance: Balance) -> Bool {
  (every index in round { index < @repairs.size and not @is_mended(index) })
    and (every index in 0..@repairs.size {
      if @is_due(index, balance) { round.has(index) }
    })
    and (every index in 0..@repairs.size {
      if @repairs[index].progress is :queued { @is_due(index, balance) }
    })
    and (round.size < @repairs.size
      or (round.size == @repairs.size and every index in 0..round.size { round[index] == index }))
}

// After a round, nothing is queued, and a pixel is only due if it's next to one that was just
// mended.
spec fn Mended.has_just_mended(self, estimates: [(Size, u16)], balance: Balance) -> Bool {
  (every (index, _) in estimates { @is_mended(index) })
    and (every index in 0..@repairs.size { @repairs[index].progress is not :queued })
    and every next in 0..@repairs.size {
      if @is_due(next, balance) {
        any (index, _) in estimates { @are_neighbors(index, next) }
      }
    }
}

spec fn Mended.has_no_waiting_neighbor(self, index: Int) -> Bool {
  every next in 0..@repairs.size {
    if @are_neighbors(index, next) { @repairs[next].progress is not :waiting }
  }
}

spec fn is_same_list(a: Mended, b: Mended) -> Bool {
  identical(a.frame, b.frame) and identical(a.dead, b.dead)
}

// The pixels in `round` went from waiting to queued, each beside a mended one, and nothing else
// changed.
spec fn has_queued(before: Mended, after: Mended, estimates: [(Size, u16)], round: [Size]) -> Bool {
  is_same_list(before, after)
    and (every next in round {
      next < after.repairs.size
        and before.repairs[next].progress is :waiting
        and after.repairs[next].progress is :queued
        and any (index, _) in estimates { after.are_neighbors(index, next) }
    })
    and (every index in 0..after.repairs.size {
      after.repairs[index] == before.repairs[index] or round.has(index)
    })
    and round.size + after.repairs.count(each => each.progress is :waiting)
      == before.repairs.count(each => each.progress is :waiting)
}

// Each pixel that was due has been given its repair, and nothing else changed.
spec fn is_swept(before: Mended, after: Mended, balance: Balance) -> Bool {
  is_same_list(before, after) and every index in 0..before.repairs.size {
    if before.is_due(index, balance) {
      after.is_mended(index) and before.repair_for(index, balance) == after.repairs[index].sample
    } else {
      after.repairs[index] == before.repairs[index]
    }
  }
}

// A dead pixel is in the grid once it's mended, with its repair's sample.
proof fn dead_sample(mended: Mended, index: Int, balance: Balance) {
  require 0 <= index < mended.repairs.size
  claim mended.grid(balance).contains(mended.place(index).0, mended.place(index).1)
  claim mended.grid(balance).at(mended.place(index).0, mended.place(index).1)
    == if mended.is_mended(index) { mended.repairs[index].sample } else { none }
}

proof fn swept_grid(before: Mended, after: Mended, balance: Balance) {
  require is_swept(before, after, balance)
  claim identical(after.grid(balance), sweep(before.grid(balance)))

  prove every y in 0..before.frame.height {
    every x in 0..before.frame.width {
      after.grid(balance).at(x, y) == sweep(before.grid(balance)).at(x, y)
    }
  } by {
    if before.find_dead(x, y) is some(index) {
      dead_sample(before, index, balance)
      dead_sample(after, index, balance)
    }
  }
}

// A pixel that's still due had no known neighbor before, so it's next to one that was just mended.
proof fn swept_due(before: Mended, after: Mended, estimates: [(Size, u16)], balance: Balance) {
  require is_swept(before, after, balance)
  require every index in 0..before.repairs.size {
    if before.is_due(index, balance) {
      any estimate in estimates { estimate.0 == index }
    }
  }

  claim every next in 0..after.repairs.size {
    if after.is_due(next, balance) {
      any (index, _) in estimates { after.are_neighbors(index, next) }
    }
  } by {
    needs_a_neighbor(before.grid(balance), before.place(next).0, before.place(next).1)
    prove every y in 0..before.frame.height {
      every x in 0..before.frame.width {
        if are_neighbors(before.frame.pattern, x, y, before.place(next).0, before.place(next).1)
            and after.grid(balance).at(x, y) is not none {
          any (index, _) in estimates { after.are_neighbors(index, next) }
        }
      }
    } by {
      prove before.grid(balance).at(x, y) is none
      if before.find_dead(x, y) is some(found) {
        dead_sample(before, found, balance)
        dead_sample(after, found, balance)
        prove before.is_due(found, balance) and after.are_neighbors(found, next)
      }
    }
  }
}

proof fn starts_next_round(
  before: Mended,
  after: Mended,
  estimates: [(Size, u16)],
  round: [Size],
  balance: Balance,
) {
  require before.has_just_mended(estimates, balance)
  require has_queued(before, after, estimates, round)
  require every (index, _) in estimates { after.has_no_waiting_neighbor(index) }
  require before.repairs.size > 0
  claim identical(after.grid(balance), before.grid(balance))
  claim after.is_next_round(round, balance)
  claim if estimates.is_empty() { round.is_empty() }

  same_samples(after.grid(balance), before.grid(balance))
  prove every next in round { after.is_due(next, balance) } by {
    prove every (index, _) in estimates {
      after.grid(balance).at(after.place(index).0, after.place(index).1) is not none
    } by {
      dead_sample(after, index, balance)
    }
  }
}

proof fn is_settled(mended: Mended, balance: Balance) {
  require every index in 0..mended.repairs.size { not mended.is_due(index, balance) }
  claim identical(fully_swept(mended.grid(balance)), mended.grid(balance))

  swept_grid(mended, mended, balance)
}

// Before any repair, the known pixels are those that weren't listed.
proof fn starts_live(mended: Mended, pixels: [Pixel], balance: Balance) {
  require every index in 0..mended.repairs.size { not mended.is_mended(index) }
  require every pixel in pixels { mended.dead.keys.has(key_of(pixel.x, pixel.y)) }
  require every key in mended.dead.keys { pixels.any(pixel => key_of(pixel.x, pixel.y) == key) }
  claim identical(mended.grid(balance), live_grid(mended.frame, pixels, balance))

  same_samples(mended.grid(balance), live_grid(mended.frame, pixels, balance))
}

proof fn is_whole_once_mended(mended: Mended, balance: Balance) {
  claim mended.grid(balance).is_whole()
    == every index in 0..mended.repairs.size { mended.is_mended(index) }

  prove every index in 0..mended.repairs.size {
    if mended.grid(balance).is_whole() { mended.is_mended(index) }
  } by {
    dead_sample(mended, index, balance)
  }
}

proof fn needs_no_roughness(around: [u16?; 8], roughness: [Int; 4]) {
  require not has_choice(around)
  claim mean_of(around, roughness) == mean_of(around, [0; 4])
}
