import random
import ./tests/helpers/drawn { noise }

type Rgb = [u16; 3]

const side = 24

// Records a scene as a sensor would, and returns the rebuilt colors of the pixels inside the
// margin.
fn rebuild(scene: fn(Int, Int) -> Rgb) -> List<(Int, Int, Rgb)> {
  var planes = Box.of(Planes {})
  corner = Spot { site: red_site, cell: 0 }
  for y in 0..side {
    for x in 0..side {
      planes.tones[corner.near(x, y)] = F32(scene(x, y)[x % 2 + y % 2]).sqrt()
    }
  }

  planes.interpolate(side / 2)

  var pixels = List<(Int, Int, Rgb)>(), rgb: RgbRow = [0; 6 * cells_across]
  for y in 6..side - 6 {
    planes.paint_row(y / 2, y % 2, edit rgb)
    for x in 6..side - 6 {
      pixels.push((x, y, [rgb[3 * x], rgb[3 * x + 1], rgb[3 * x + 2]]))
    }
  }

  pixels
}

fn worst_error(scene: fn(Int, Int) -> Rgb) -> Int {
  var worst = 0
  for (x, y, color) in rebuild(scene) {
    for c in 0..3 { worst = max(worst, (Int(color[c]) - scene(x, y)[c]).abs()) }
  }

  worst
}

test "a flat color stays flat" (color: Rgb) { expect worst_error((_, _) => color) == 0 }

fn square(tone: Int) -> u16 { u16(tone * tone) }

test "an even slope of tone stays even" {
  expect worst_error((x, y) => [square(9 * x), square(3 * x + 7 * y), square(250 - 5 * y)]) == 0
}

test "a gray edge along a row or a column stays sharp and gray" (before: u16, after: u16) {
  at = each(11, 12)
  expect worst_error((x, _) => [if x < at { before } else { after }; 3]) == 0
  expect worst_error((_, y) => [if y < at { before } else { after }; 3]) == 0
}

test "a gray line that's one pixel thick stays sharp and gray" (ground: u16, line: u16) {
  at = each(11, 12)
  expect worst_error((x, _) => [if x == at { line } else { ground }; 3]) == 0
  expect worst_error((_, y) => [if y == at { line } else { ground }; 3]) == 0
}

test "a pixel keeps the color that it recorded" (seed: u16) {
  var rng = random.new(seed)
  levels = noise(edit rng, side * side, 0, 65_536)
  for (x, y, color) in rebuild((x, y) => [levels[y * side + x]; 3]) {
    expect color[x % 2 + y % 2] == levels[y * side + x]
  }
}

// A gray edge at an angle to the rows, with the little blur that a lens gives it.
fn slanted_edge(degrees: Int, x: Int, y: Int) -> Rgb {
  angle = F64(degrees).to_radians()
  distance = (F64(x) - 11.7) * angle.sin() + (F64(y) - 12.2) * angle.cos()
  [u16((26_000.0 + 24_000.0 * (1.5 * distance).tanh()).to_int() else panic("it's finite")); 3]
}

// The mean of a color's samples among the three-by-three pixels about a place, ignoring any edge.
fn nearby_mean(degrees: Int, x: Int, y: Int, color: Int) -> Int {
  var samples = List<Int>()
  for j in y - 1..=y + 1 {
    for i in x - 1..=x + 1 {
      if i % 2 + j % 2 == color { samples.push(slanted_edge(degrees, i, j)[0]) }
    }
  }

  samples.sum() / samples.size
}

test "a gray edge at any angle has under a third of the error of plain averaging" {
  degrees = 15 * each(0..12)
  var ours = 0, averaged = 0
  for (x, y, rgb) in rebuild((x, y) => slanted_edge(degrees, x, y)) {
    truth = Int(slanted_edge(degrees, x, y)[0])
    for color in 0..3 {
      if color == x % 2 + y % 2 { continue }
      ours += (rgb[color] - truth).abs()
      averaged += (nearby_mean(degrees, x, y, color) - truth).abs()
    }
  }

  expect 3 * ours < averaged
}
