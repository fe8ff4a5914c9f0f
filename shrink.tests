test "a mean is rounded to the nearest level, halves up" {
  expect mean(5, 4) == 1 and mean(6, 4) == 2 and mean(10, 4) == 3
  expect mean(13, 9) == 1 and mean(14, 9) == 2
  expect mean(256 * 65_535, 256) == 65_535
}
