// Tests `separate` and `widest_strip`.

import borderline { EmptyGroup, Point, Positions, Strip, separate, widest_strip }
import random
import ../model { scatter }
import ./common { strip_of }
import ./helpers { at }

// Returns points at the same places, in another order, with other weights and with one repeated.
fn jumbled(edit rng: random.Rng, points: [Point]) -> List<Point> {
  var other = points.map(point => at(point.x, point.y, rng.below(9)))
  other.push(points[rng.below(points.size)])
  rng.shuffle(edit other)
  other
}

test "separate gives a strip if it can, and otherwise an overlap and a border" {
  first = [at(0, 0), at(0, 4)]
  expect separate(first, [at(3, 1)])
    == :apart(Strip { a: 1, b: 0, low: 0, high: 3 }, Positions { first: [0, 1], second: [0] })

  :overlapping(witness, best) =
    separate(first, [at(3, 1, weight: 2), at(-3, 1, weight: 0)]) else panic("apart")
  expect witness == Positions { first: [0, 1], second: [0, 1] }
  expect best.misplaced == Positions { first: [], second: [1] } and best.weight == 0

  expect separate(first, []) fails :second
}

test "the strip between two squares is as wide as the space between them" {
  left = [at(0, 0), at(2, 0), at(2, 2), at(0, 2)]
  right = [at(7, 1), at(9, 1), at(9, 3), at(7, 3)]
  :apart(widest, _) = widest_strip(left, right) else panic("not apart")
  expect widest == Strip { a: 1, b: 0, low: 2, high: 7 } and widest.width() == 5.0
}

test "hulls that only touch overlap, even at a point of no weight" {
  triangle = [at(0, 0), at(0, 9), at(4, 4)]
  expect widest_strip(triangle, [at(9, 0), at(2, 2, weight: 0)])
    == :overlapping(Positions { first: [0, 2], second: [1] })
}

test "an empty group has no widest strip" {
  expect widest_strip([], [at(0, 0)]) fails :first
  expect widest_strip([at(0, 0)], []) fails :second
  expect widest_strip([], []) fails :first
  expect "{EmptyGroup.second}" == "the second group has no points, so no strip is widest"
}

test "the strip doesn't depend on the points' order, weights or repeats" (seed: u32) {
  // On so small a grid, several sets of points often hold the same strip.
  var rng = random.new(seed)
  first = scatter(edit rng, 12, 4)
  second = scatter(edit rng, 12, 4, left: rng.between(2, 6))
  (other_first, other_second) = (jumbled(edit rng, first), jumbled(edit rng, second))
  expect strip_of(other_first, other_second) == strip_of(first, second)
}
