// Measures a frame that's 3 wide and 2 high, with one sample of padding between its rows.
fn measured(samples: [u16; 7], columns: u32, dead: [(u32, u32)] = []) -> u16 {
  measure_black(Frame(samples, 3, 2, 4, :rggb), columns, dead.map(((x, y)) => Pixel { x, y }))
}

const readings: [u16; 7] = [10, 20, 300, 9999, 30, 100, 500]

test "the level is the mean of the covered columns, in all colors" {
  expect measured(readings, 1) == 20
  expect measured(readings, 2) == 40
  expect measured(readings, 3) == 160
  expect measured([65_535; 7], 3) == 65_535
}

test "the level is rounded to the nearest whole number, halves up" {
  expect measured([1, 0, 0, 0, 0, 0, 0], 1) == 1
  expect measured([1, 0, 0, 0, 0, 0, 0], 2) == 0
  expect measured([1, 0, 0, 0, 0, 0, 0], 2, [(1, 1)]) == 0
  expect measured([2, 0, 0, 0, 0, 0, 0], 2, [(1, 1)]) == 1
}

test "a dead pixel is left out once, however often it's listed, and only if it's covered" {
  expect measured(readings, 2, [(1, 1)]) == 20
  expect measured(readings, 2, [(1, 1), (0, 0), (1, 1)]) == 25
  expect measured(readings, 2, [(2, 0), (2, 1)]) == 40

  // It's mending that refuses these.
  expect measured(readings, 2, [(0, 2), (u32.max_value(), 0), (1, u32.max_value())]) == 40
}

test "more columns than the frame has are refused, and so are columns that are all dead" {
  expect measured(readings, each(4, u32.max_value())) fails :too_many_covered_columns
  expect measured(readings, 1, [(0, 1), (0, 0)]) fails :covered_columns_dead
  expect measured(readings, 1, [(0, 1), (0, 1)]) == 10
}
