import ./model { can_separate, grid }
import ./tests/helpers { at }

test "each kind of overlap is recognized, whichever group comes first" {
  cases: List<(List<Point>, List<Point>)> = [
    ([at(1, 1)], [at(1, 1, weight: 5)]),
    ([at(1, 1)], [at(0, 0), at(3, 3)]),
    ([at(1, 1)], [at(0, 0), at(4, 0), at(0, 4)]),
    ([at(1, 1)], [at(0, 0), at(0, 4), at(4, 0)]),
    ([at(0, 0), at(1, 1)], [at(0, 1), at(1, 0)]),
  ]

  for (one, other) in cases { expect is_overlap(one, other) and is_overlap(other, one) }
}

test "a near miss isn't an overlap" {
  expect not is_overlap([at(4, 4)], [at(0, 0), at(3, 3)])
  expect not is_overlap([at(4, 4)], [at(0, 0), at(1, 1), at(2, 2)])
  expect not is_overlap([at(0, 0), at(1, 1)], [at(2, 2), at(3, 3)])

  far = plane.max_coordinate
  expect is_overlap([at(0, 0)], [at(-far, 1 - far), at(far, far - 1)])
  expect not is_overlap([at(1, 1)], [at(-far, 1 - far), at(far, far - 1)])
}

test "on a small grid, no line separates an overlap" {
  points = grid(4)
  for p in points {
    for q in points {
      for r in points {
        for s in points {
          if is_overlap([p], [q, r, s]) { expect not can_separate([p], [q, r, s]) }
          if is_overlap([p, q], [r, s]) { expect not can_separate([p, q], [r, s]) }
        }
      }
    }
  }
}
