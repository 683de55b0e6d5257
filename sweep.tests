import random
import ./least_loss { fast_split }
import ./model { can_separate, grid, least_misplaced, scatter }
import ./split { Kept }
import ./tests/helpers { at }

fn weight_of(points: [Point]) -> Int { points.sum(point => point.weight) }

fn expect_agrees_with_model(first: [Point], second: [Point]) {
  kept = fast_split(first, second).kept(first, second)
  weight = weight_of(first + second) - weight_of(kept.first + kept.second)
  count = first.size + second.size - kept.first.size - kept.second.size
  expect (weight, count) == least_misplaced(first, second)
  expect can_separate(kept.first, kept.second)
}

test "every way to share a small grid between the groups agrees with the model" {
  for choices in 0..Int(3).pow(9) {
    var first = List<Point>(), second = List<Point>()
    for i, point in grid(3) {
      choice = choices / Int(3).pow(i) % 3
      if choice == 1 { first.push(point) }
      if choice == 2 { second.push(point) }
    }

    expect_agrees_with_model(first, second)
  }
}

test "weighted groups agree with the model, even when points share places and lines" (seed: u32) {
  var rng = random.new(seed)
  size = rng.between(1, 7)
  first = scatter(edit rng, 25, size)
  second = scatter(edit rng, 25, size, left: rng.below(size))
  expect_agrees_with_model(first, second)
}

test "points that are all in one line can be split between any two" {
  (first, second) = ([at(0, 0), at(1, 1), at(4, 4)], [at(2, 2), at(3, 3), at(5, 5)])
  kept = fast_split(first, second).kept(first, second)
  expect kept == Kept { first: [at(0, 0), at(1, 1)], second: [at(2, 2), at(3, 3), at(5, 5)] }
}

test "readings in a level or upright row agree with the model" (seed: u32) {
  var rng = random.new(seed)
  (is_level, across) = (rng.below(2) == 0, rng.below(3))
  points = List.filled_by(rng.between(2, 30), _ => {
    (reading, weight) = (rng.below(12), rng.below(4))
    if is_level { at(reading, across, weight) } else { at(across, reading, weight) }
  })

  size = rng.below(points.size + 1)
  expect_agrees_with_model(points[..size], points[size..])
}
