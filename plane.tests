test "a point is on one side of a line, or on it" {
  line = Line { a: 2, b: -1, c: 3 }
  expect line.side(Point { x: 0, y: 0 }) == :first
  expect line.side(Point { x: 2, y: 1 }) == :on_line
  expect line.side(Point { x: 2, y: 0 }) == :second
}

test "one unit is told apart at the edge of the range" {
  line = Line { a: Int.max_value(), b: -Int.max_value(), c: 0 }
  expect line.side(Point { x: max_coordinate - 1, y: max_coordinate }) == :first
  expect line.side(Point { x: max_coordinate, y: max_coordinate }) == :on_line
  expect line.side(Point { x: max_coordinate, y: -max_coordinate }) == :second
}

test "a line doesn't separate groups if it touches a point, or has them the wrong way round" {
  left = [Point { x: 0, y: 0 }]
  right = [Point { x: 2, y: 0 }]
  expect Line { a: 1, b: 0, c: 1 }.separates(left, right)
  expect not Line { a: 1, b: 0, c: 1 }.separates(right, left)
  expect not Line { a: 1, b: 0, c: each(0, 2) }.separates(left, right)
}

// The claims take their ranges from these types, so they'd still hold if a range shrank.
test "the ranges are the ones that the README gives" {
  expect max_coordinate == 2_305_843_009_213_693_951
  expect Coordinate.of(each(-max_coordinate, max_coordinate)) is not none
  expect Weight.of(each(0, Int.max_value())) is not none
}

test "numbers outside the ranges are refused" {
  expect Coordinate.of(max_coordinate + 1) is none and Coordinate.of(-max_coordinate - 1) is none
  expect Weight.of(-1) is none
}
