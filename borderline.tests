import ./model { at }

test "the strip between two squares is as wide as the space between them" {
  left = [at(0, 0), at(2, 0), at(2, 2), at(0, 2)]
  right = [at(7, 1), at(9, 1), at(9, 3), at(7, 3)]
  :apart(widest, _) = widest_strip(left, right) else panic("not apart")
  expect widest == Strip { a: 1, b: 0, low: 2, high: 7 } and widest.width() == 5.0
}

test "hulls that only touch overlap, even at a point of no weight" {
  triangle = [at(0, 0), at(0, 9), at(4, 4)]
  expect widest_strip(triangle, [at(9, 0), at(2, 2, weight: 0)])
    == :overlapping(Positions { first: [0, 2], second: [1] })
}

test "an empty group has no widest strip" {
  expect widest_strip([], [at(0, 0)]) fails :first
  expect widest_strip([at(0, 0)], []) fails :second
  expect "{EmptyGroup.second}" == "the second group has no points, so no strip is widest"
}
