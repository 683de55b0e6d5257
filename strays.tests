import random
import ./tests/helpers { at, weight_and_count }

// Returns two groups on either side of a slanted line, with up to `most` strays in all. The grid is
// small enough for points to share lines and places.
fn nearly_clean(edit rng: random.Rng, most: Int, weights: [Int]) -> (List<Point>, List<Point>) {
  (a, b) = (rng.between(1, 3), rng.between(-3, 3))
  var first = List<Point>(), second = List<Point>()
  strays = rng.below(most + 1)
  for i in 0..1_500 {
    point = at(rng.between(-20, 20), rng.between(-20, 20), weights[rng.below(weights.size)])
    is_first = (a * point.x + b * point.y < 0) != (i < strays)
    if is_first { first.push(point) } else { second.push(point) }
  }

  rng.shuffle(edit first)
  rng.shuffle(edit second)
  (first, second)
}

fn expect_as_good_as_full_search(line: Line, first: [Point], second: [Point]) {
  full = Border.along(least_loss.fast_line(first, second), first, second)
  expect weight_and_count(Border.along(line, first, second)) == weight_and_count(full)
}

test "up to five strays of weight 1 are found, and lose what the full search does" {
  var rng = random.new(each(0..10))
  (first, second) = nearly_clean(edit rng, 5, [1])
  line = best_line(first, second) else panic("the search gave up")
  expect_as_good_as_full_search(line, first, second)
}

test "with any weights, the search gives up or loses what the full search does" {
  var rng = random.new(each(0..10))
  (first, second) = nearly_clean(edit rng, 7, [0, 1, 1, 2, 50, 5_000])
  if best_line(first, second) is some(line) { expect_as_good_as_full_search(line, first, second) }
}

test "a heavy stray is kept among many points, if that costs less" {
  first = List.filled_by(1_000, i => at(-10 * i, i * i)) + [at(25, 0, weight: 4)]
  second = List.filled_by(1_000, i => at(10 * i + 10, -i * i))
  line = best_line(first, second) else panic("the search gave up")
  expect_as_good_as_full_search(line, first, second)
  expect line.side(first[1_000]) == :first
}

test "the search gives up on groups that overlap" {
  var rng = random.new(1)
  points = List.filled_by(2_000, _ => at(rng.below(1_000), rng.below(1_000)))
  expect best_line(points[..1_000], points[1_000..]) is none
}
