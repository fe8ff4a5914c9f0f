const seven: [u16; 7] = [1, 2, 3, 99, 4, 5, 6]

test "rows are a stride apart, and the last needs no padding" {
  frame = Frame(seven, 3, 2, 4, :rggb)
  expect frame.row(0) == [1, 2, 3] and frame.row(1) == [4, 5, 6]
}

test "sizes that don't fit the samples are refused" {
  most = u32.max_value()
  expect Frame(seven, 1, 2, 4, :rggb) fails :frame_too_small
  expect Frame(seven, 2, 0, 4, :rggb) fails :frame_too_small
  expect Frame(seven, 3, 2, 2, :rggb) fails :sample_rows_overlap
  expect Frame(seven, 4, 2, 4, :rggb) fails :too_few_samples
  expect Frame(seven, most, most, most, :rggb) fails :too_few_samples
}

test "a pattern's name spells its colors" {
  pattern = each(Pattern.all)
  frame = Frame(seven, 2, 2, 2, pattern)
  x = u32(each(0..4))
  y = u32(each(0..4))
  expect frame.color_at(x, y).name[0] == pattern.name[y % 2 * 2 + x % 2]
}

test reflect {
  -1, 5 => 1
  -4, 5 => 4
  5, 5  => 3
  9, 5  => 1
  -3, 2 => 1
  6, 2  => 0
}
