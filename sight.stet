// Fills in the dead pixels that are inside highlights.
//
// In any direction, a dead pixel sees the first known one, however many dead ones are in between.
// It's taken as saturated if it sees nothing dim, and sees its own color at full brightness. The
// first isn't enough, since a bright yellow's blue pixels only touch full red and green ones.

part of mending

pub type Brightness = dim | full

// How far one step along a line goes.
data Step { dx: Int, dy: Int } where -2 <= dx <= 2 and -2 <= dy <= 2 and (dx != 0 or dy != 0)

// Steps to the pixels that touch one. On a diagonal, a green pixel touches its own color.
const falling = Step { dx: 1, dy: 1 }
const rising = Step { dx: 1, dy: -1 }
const all_lines = [Step { dx: 1, dy: 0 }, Step { dx: 0, dy: 1 }, falling, rising]

// Steps to the next pixel of the same color.
const own_row = Step { dx: 2, dy: 0 }
const own_column = Step { dx: 0, dy: 2 }

// Each list here has a Bool for each dead pixel.
fn Mended.fill_highlights(edit self, balance: Balance) {
  proved require every index in 0..@repairs.size { @repairs[index].progress is :waiting }
  claim identical(@grid(balance), filled((old self).grid(balance)))
  claim is_same_list(old self, self)
  claim every index in 0..@repairs.size { @repairs[index].progress is not :queued }

  spec start = self
  count = @repairs.size
  exposed = @look(List.filled(count, true), all_lines, :dim, balance)
  ringed = exposed.map(is_exposed => not is_exposed)

  in_line = @look(ringed, [own_row, own_column], :full, balance)
  greens = List.filled_by(count, index => ringed[index] and not in_line[index] and @is_green(index))
  on_diagonal = @look(greens, [falling, rising], :full, balance)
  lit = List.filled_by(count, index => in_line[index] or on_diagonal[index])

  @saturate(lit, balance)
  proof fills_once(start, self, lit, balance)

  // A highlight may have just one live red or blue pixel, whose row and column are now filled. The
  // rest of its color see both of those. If one were enough, white would run down a dead column
  // into a yellow.
  spec once = self
  rest = List.filled_by(count, index => ringed[index] and not lit[index])
  in_row = @look(rest, [own_row], :full, balance)
  in_both = @look(in_row, [own_column], :full, balance)

  @saturate(in_both, balance)
  proof fills_twice(start, once, self, in_both, balance)
}

fn Mended.is_green(self, index: Size) -> Bool {
  require index < @repairs.size

  pixel = @dead.pixel(index)
  @frame.color_at(pixel.x, pixel.y) is :green
}

fn Mended.saturate(edit self, picked: [Bool], balance: Balance) {
  require picked.size == @repairs.size
  claim has_saturated(old self, self, picked, picked.size, balance)

  for index, is_picked in picked {
    if not is_picked { continue }
    pixel = @dead.pixel(index)
    sample = balance.ramp_for(@frame.color_at(pixel.x, pixel.y)).white
    @repairs[index] = Repair { sample, progress: :mended }
  }
}

// Says which of the dead pixels that are `asked` see a brightness, either way along any of `lines`.
fn Mended.look(
  self,
  asked: [Bool],
  lines: [Step],
  wanted: Brightness,
  balance: Balance,
) -> List<Bool> {
  require asked.size == @repairs.size
  claim result.size == asked.size
  claim every index in 0..asked.size {
    result[index] == (asked[index] and @sees_along(index, lines, wanted, balance))
  }

  var seen = List.filled(asked.size, false)
  for step in lines {
    @look_one_way(asked, Step { dx: -step.dx, dy: -step.dy }, wanted, balance, edit seen)
    @look_one_way(asked, step, wanted, balance, edit seen)
  }

  seen
}

// It starts with the pixels that are furthest along, so that no walk goes over another's path.
fn Mended.look_one_way(
  self,
  asked: [Bool],
  step: Step,
  wanted: Brightness,
  balance: Balance,
  edit seen: [Bool],
) {
  require asked.size == @repairs.size, seen.size == @repairs.size
  claim every index in 0..asked.size {
    seen[index] == (old seen[index] or (asked[index] and @sees(index, step, wanted, balance)))
  }

  spec before = copy seen
  var answers = List<Bool?>.filled(asked.size, none)
  is_backward = step.dy < 0 or (step.dy == 0 and step.dx < 0)
  for visited in 0..asked.size {
    invariant every i in 0..asked.size {
      is_visited = if is_backward { i < visited } else { i >= asked.size - visited }
      seen[i] == (before[i] or (is_visited and asked[i] and @sees(i, step, wanted, balance)))
    }

    index = if is_backward { visited } else { asked.size - 1 - visited }
    if not asked[index] or seen[index] { continue }
    seen[index] = @walk(index, step, wanted, balance, answers)
    answers[index] = seen[index]
  }
}

// Steps from a dead pixel to the first known one, and says whether that has a brightness. It stops
// early at a dead one that has its answer.
fn Mended.walk(
  self,
  from: Size,
  step: Step,
  wanted: Brightness,
  balance: Balance,
  answers: [Bool?],
) -> Bool {
  require from < @repairs.size
  proved require @are_answers(answers, step, wanted, balance)
  claim result == @sees(from, step, wanted, balance)
  claim terminates

  pixel = @dead.pixel(from)
  var x = pixel.x + step.dx, y = pixel.y + step.dy
  while @frame.contains(x, y) {
    invariant @sees(from, step, wanted, balance)
      == sees(@grid(balance), x - step.dx, y - step.dy, step.dx, step.dy, wanted)
    decreases 2 + distance_to_edge(@grid(balance), x, y, step.dx, step.dy)

    prove @known(x, y) == @grid(balance).at(x, y)

    // Calling `known` as well would search the list twice.
    index = @find_dead(x, y) else return @has_brightness(x, y, @frame.row(y)[x], wanted, balance)
    found = @repairs[index]
    if found.progress is :mended { return @has_brightness(x, y, found.sample, wanted, balance) }
    if answers[index] is some(answer) { return answer }
    (x, y) = (x + step.dx, y + step.dy)
  }

  false
}

fn Mended.has_brightness(
  self,
  x: Int,
  y: Int,
  sample: u16,
  wanted: Brightness,
  balance: Balance,
) -> Bool {
  require @frame.contains(x, y)

  balance.ramp_for(@frame.color_at(u32(x), u32(y))).is_full(sample) == (wanted is :full)
}
