import ./model { at }

test "points past the line or on it are misplaced, and their weights are added up" {
  first = [at(0, 0, weight: 100), at(5, 0, weight: 2), at(6, 0, weight: 0)]
  second = [at(4, 0, weight: 30), at(9, 0, weight: 100), at(5, 7, weight: 4)]
  border = Border.along(Line { a: 1, b: 0, c: 5 }, first, second)
  expect border.misplaced == Positions { first: [1, 2], second: [0, 2] }
  expect border.weight == 36
}

test "the total weight may be too large for an Int" {
  heavy = [at(0, 0, weight: Int.max_value()); 3]
  border = Border.along(Line { a: 1, b: 0, c: 0 }, heavy, heavy)
  expect border.weight == 6 * i128(Int.max_value())
}
