// Decides which dead pixels are taken as saturated, and so stand in as the white level. There are
// two ways, and each covers what the other can't.
//
// By sight, before any mean is taken (`fill_highlights`). In any direction, a dead pixel sees the
// first known one, however many dead ones are in between. It's taken if it sees nothing dim, and
// sees its own color at full brightness. Touch can't do this, since at the edge of a cluster, a
// pixel's only known neighbors of its color may be the dark ones outside the highlight.
//
// By touch, in place of a mean (`is_taken_by_touch`). A dead pixel is taken if the known pixels
// that touch it are all at full brightness, and so is a neighbor of its color. Sight can't do this,
// since where a run of dead pixels leads out of a highlight, they all see the dark at its far end.
//
// Both ask about the pixel's own color, since a bright yellow's blue pixels have only full red and
// green ones around them.

part of mending

pub type Brightness = dim | full

// How far one step along a line goes.
data Step { dx: Int, dy: Int } where -2 <= dx <= 2 and -2 <= dy <= 2 and (dx != 0 or dy != 0)

// Steps to the pixels that touch one. On a diagonal, a green pixel touches its own color.
const falling = Step { dx: 1, dy: 1 }
const rising = Step { dx: 1, dy: -1 }
const all_lines = [Step { dx: 1, dy: 0 }, Step { dx: 0, dy: 1 }, falling, rising]

// Steps to the next pixel of the same color.
const own_row = Step { dx: 2, dy: 0 }
const own_column = Step { dx: 0, dy: 2 }

// Takes dead pixels as saturated by sight. Each list here has a Bool for each dead pixel.
fn Mended.fill_highlights(edit self, balance: Balance) {
  proved require every index in 0..@repairs.size { @repairs[index].progress is :waiting }
  claim identical(@grid(balance), filled((old self).grid(balance)))
  claim is_same_list(old self, self)
  claim every index in 0..@repairs.size { @repairs[index].progress is not :queued }

  spec start = self
  count = @repairs.size
  sees_dim = @which_see(List.filled(count, true), all_lines, :dim, balance)
  candidates = sees_dim.map(is_dim_seen => not is_dim_seen)

  // The first pass takes those that see a live pixel of their own color at full brightness.
  in_line = @which_see(candidates, [own_row, own_column], :full, balance)
  greens =
    List.filled_by(count, index => candidates[index] and not in_line[index] and @is_green(index))
  on_diagonal = @which_see(greens, [falling, rising], :full, balance)
  taken_first = List.filled_by(count, index => in_line[index] or on_diagonal[index])

  @saturate(taken_first, balance)
  proof fills_once(start, self, taken_first, balance)

  // A highlight may have just one live red or blue pixel, whose row and column are now filled. The
  // second pass takes the rest of its color, which see both of those. If one were enough, white
  // would run down a dead column into a yellow.
  spec once = self
  rest = List.filled_by(count, index => candidates[index] and not taken_first[index])
  in_row = @which_see(rest, [own_row], :full, balance)
  taken_second = @which_see(in_row, [own_column], :full, balance)

  @saturate(taken_second, balance)
  proof fills_twice(start, once, self, taken_second, balance)
}

fn Mended.is_green(self, index: Size) -> Bool {
  require index < @repairs.size

  pixel = @dead.pixel(index)
  @frame.color_at(pixel.x, pixel.y) is :green
}

fn Mended.saturate(edit self, picked: [Bool], balance: Balance) {
  require picked.size == @repairs.size
  claim has_saturated(old self, self, picked, picked.size, balance)

  for index, is_picked in picked {
    if not is_picked { continue }
    pixel = @dead.pixel(index)
    sample = @ramp_at(pixel.x, pixel.y, balance).white
    @repairs[index] = Repair { sample, progress: :mended }
  }
}

// Says which of the dead pixels that are `asked` see a brightness, either way along any of `lines`.
fn Mended.which_see(
  self,
  asked: [Bool],
  lines: [Step],
  wanted: Brightness,
  balance: Balance,
) -> List<Bool> {
  require asked.size == @repairs.size
  claim result.size == asked.size
  claim every index in 0..asked.size {
    result[index] == (asked[index] and @sees_along(index, lines, wanted, balance))
  }

  var seen = List.filled(asked.size, false)
  for step in lines {
    @mark_which_see(asked, Step { dx: -step.dx, dy: -step.dy }, wanted, balance, edit seen)
    @mark_which_see(asked, step, wanted, balance, edit seen)
  }

  seen
}

// The same for one direction, whose answers are added to `seen`. It starts with the pixels that are
// furthest along, so that no walk goes over another's path.
fn Mended.mark_which_see(
  self,
  asked: [Bool],
  step: Step,
  wanted: Brightness,
  balance: Balance,
  edit seen: [Bool],
) {
  require asked.size == @repairs.size, seen.size == @repairs.size
  claim every index in 0..asked.size {
    seen[index] == (old seen[index] or (asked[index] and @sees(index, step, wanted, balance)))
  }

  spec before = copy seen
  var answers = List<Bool?>.filled(asked.size, none)
  is_backward = step.dy < 0 or (step.dy == 0 and step.dx < 0)
  for visited in 0..asked.size {
    invariant every i in 0..asked.size {
      is_visited = if is_backward { i < visited } else { i >= asked.size - visited }
      seen[i] == (before[i] or (is_visited and asked[i] and @sees(i, step, wanted, balance)))
    }

    index = if is_backward { visited } else { asked.size - 1 - visited }
    if not asked[index] or seen[index] { continue }
    seen[index] = @walk(index, step, wanted, balance, answers)
    answers[index] = seen[index]
  }
}

// Steps from a dead pixel to the first known one, and says whether that has a brightness. It stops
// early at a dead one that has its answer.
fn Mended.walk(
  self,
  from: Size,
  step: Step,
  wanted: Brightness,
  balance: Balance,
  answers: [Bool?],
) -> Bool {
  require from < @repairs.size
  proved require @are_answers(answers, step, wanted, balance)
  claim result == @sees(from, step, wanted, balance)
  claim terminates

  pixel = @dead.pixel(from)
  var x = pixel.x + step.dx, y = pixel.y + step.dy
  while @frame.contains(x, y) {
    invariant @sees(from, step, wanted, balance)
      == sees(@grid(balance), x - step.dx, y - step.dy, step.dx, step.dy, wanted)
    decreases 2 + distance_to_edge(@grid(balance), x, y, step.dx, step.dy)

    prove @known(x, y) == @grid(balance).at(x, y)

    // Calling `known` as well would search the list twice.
    index = @find_dead(x, y) else return @has_brightness(x, y, @frame.row(y)[x], wanted, balance)
    found = @repairs[index]
    if found.progress is :mended { return @has_brightness(x, y, found.sample, wanted, balance) }
    if answers[index] is some(answer) { return answer }
    (x, y) = (x + step.dx, y + step.dy)
  }

  false
}

fn Mended.has_brightness(
  self,
  x: Int,
  y: Int,
  sample: u16,
  wanted: Brightness,
  balance: Balance,
) -> Bool {
  require @frame.contains(x, y)

  @ramp_at(u32(x), u32(y), balance).is_full(sample) == (wanted is :full)
}

// Says whether a dead pixel is taken as saturated by touch. `around` has its color's neighbors.
fn Mended.is_taken_by_touch(self, pixel: Pixel, around: [u16?; 8], balance: Balance) -> Bool {
  proved require around == neighbor_samples(@grid(balance), pixel.x, pixel.y)
  claim result == is_saturated_by_touch(@grid(balance), pixel.x, pixel.y)

  ramp = @ramp_at(pixel.x, pixel.y, balance)
  around.any(neighbor => neighbor is some(sample) and ramp.is_full(sample))
    and @touches_only_full(pixel, balance)
}

// Says whether some of the pixels that touch a dead one are known, and all of those are at full
// brightness, each in its own color.
fn Mended.touches_only_full(self, pixel: Pixel, balance: Balance) -> Bool {
  claim result == is_among_full(@grid(balance), pixel.x, pixel.y)

  var is_any_known = false
  for dy in -1..=1 {
    for dx in -1..=1 {
      (x, y) = (Int(pixel.x) + dx, Int(pixel.y) + dy)
      prove @known(x, y) == @grid(balance).at(x, y)
      sample = @known(x, y) else continue
      if not @ramp_at(u32(x), u32(y), balance).is_full(sample) { return false }
      is_any_known = true
    }
  }

  is_any_known
}
