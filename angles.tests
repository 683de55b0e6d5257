test "angles that are too close for a float are still sorted exactly" {
  far = plane.max_coordinate
  var crossings = List.filled_by(3, i => Crossing(Vector { x: far + i, y: far }, i128(i)))
  expect crossings[0].rough_angle == crossings[2].rough_angle
  sort_by_angle(edit crossings)
  expect crossings.map(crossing => crossing.change) == [2, 1, 0]
}

test "rough angles grow through the half turn" {
  directions = [(9, 1), (1, 1), (0, 1), (-1, 1), (-9, 1), (-1, 0)]
  expect directions.map(((x, y)) => Crossing(Vector { x, y }, i128(0)).rough_angle).is_sorted()
}
