import ./tests/helpers { at }

test "points past the line or on it are misplaced, and their weights are added up" {
  first = [at(0, 0, weight: 100), at(5, 0, weight: 2), at(6, 0, weight: 0)]
  second = [at(4, 0, weight: 30), at(9, 0, weight: 100), at(5, 7, weight: 4)]
  border = Border.along(Line { a: 1, b: 0, c: 5 }, first, second)
  expect border.misplaced == Positions { first: [1, 2], second: [0, 2] }
  expect border.weight == 36
  expect (border.first_weight, border.second_weight) == (2, 34)
}

test "each group has its own share of the weight" {
  first = [at(0, 0, weight: 4), at(8, 8)]
  second = [at(0, 8, weight: 2), at(8, 0, weight: 3)]
  border = Border.along(Line { a: 1, b: 0, c: 8 }, first, second)
  expect border.misplaced == Positions { first: [1], second: [0, 1] }
  expect (border.first_weight, border.second_weight, border.weight) == (1, 5, 6)
}

test "the total weight may be too large for an Int" {
  heavy = [at(0, 0, weight: Int.max_value()); 3]
  border = Border.along(Line { a: 1, b: 0, c: 0 }, heavy, heavy)
  expect border.weight == 6 * i128(Int.max_value())
}
