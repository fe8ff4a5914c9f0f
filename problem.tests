test "each problem is described by a text of its own" {
  texts = Problem.all.map(problem => "{describe(problem)}")
  expect texts.size == 15 and Set.of(texts).size == 15
  expect texts.all(text => not text.is_blank())
  expect describe(:covered_columns_dead) == "every pixel in the covered columns is dead"
}
