import arrays

type Rgb = [u16; 3]

const side = 24

// Records a scene as a sensor would, and returns the rebuilt colors of the pixels inside the
// margin.
fn rebuild(scene: fn(Int, Int) -> Rgb) -> List<(Int, Int, Rgb)> {
  var planes = Box.of(Planes {})
  corner = Spot { site: red_site, cell: 0 }
  for y in 0..side {
    for x in 0..side {
      planes.tones[corner.near(x, y)] = F32(scene(x, y)[x % 2 + y % 2]).sqrt()
    }
  }

  planes.interpolate(side / 2)

  var pixels = List<(Int, Int, Rgb)>(), rgb: RgbRow = [0; 6 * cells_across]
  for y in 6..side - 6 {
    planes.paint_row(y / 2, y % 2, edit rgb)
    for x in 6..side - 6 {
      pixels.push((x, y, [rgb[3 * x], rgb[3 * x + 1], rgb[3 * x + 2]]))
    }
  }

  pixels
}

fn worst_error(scene: fn(Int, Int) -> Rgb) -> Int {
  var worst = 0
  for (x, y, color) in rebuild(scene) {
    for c in 0..3 { worst = max(worst, (Int(color[c]) - scene(x, y)[c]).abs()) }
  }

  worst
}

test "a flat color stays flat" (color: Rgb) { expect worst_error((_, _) => color) == 0 }

test "an even slope of tone stays even" {
  expect worst_error((x, y) => arrays.map([9 * x, 3 * x + 7 * y, 250 - 5 * y], n => u16(n * n)))
    == 0
}

test "a gray edge along a row or a column stays sharp and gray" (before: u16, after: u16) {
  at = each(11, 12)
  expect worst_error((x, _) => [if x < at { before } else { after }; 3]) == 0
  expect worst_error((_, y) => [if y < at { before } else { after }; 3]) == 0
}

test "a gray line that's one pixel thick stays sharp and gray" (paper: u16, ink: u16) {
  at = each(11, 12)
  expect worst_error((x, _) => [if x == at { ink } else { paper }; 3]) == 0
  expect worst_error((_, y) => [if y == at { ink } else { paper }; 3]) == 0
}

test "a pixel keeps the color that it recorded" (seed: u16) {
  for (x, y, color) in rebuild((x, y) => noise(seed, x, y)) {
    expect color[x % 2 + y % 2] == noise(seed, x, y)[0]
  }
}

fn noise(seed: u16, x: Int, y: Int) -> Rgb { [u16.wrap((seed + 31 * x + 977 * y).pow(3)); 3] }
