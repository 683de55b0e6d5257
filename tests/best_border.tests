// Tests which points `best_border` gives up.

import borderline {
  Line, Point, Positions, best_border, capped_border, max_coordinate, separate, trade_off,
}
import random
import ../model { grid, least_misplaced, scatter }
import ./common { step, stretched, upright }
import ./helpers { at, weight_and_count }

fn expect_best(first: [Point], second: [Point], weight: i128, count: Int) {
  border = best_border(first, second)
  expect weight_and_count(border) == (weight, count)
  expect (first + second).all(point => border.line.side(point) != :on_line)
}

test "the border gives up a light point to keep a heavy one" {
  second = [at(4, 0), at(10, 0, weight: 9)]
  light = best_border([at(0, 0), at(6, 0, weight: 0)], second)
  expect light.line == Line { a: 1, b: 0, c: 2 } and light.weight == 0
  expect light.misplaced == Positions { first: [1], second: [] }

  heavy = best_border([at(0, 0), at(6, 0, weight: 2)], second)
  expect heavy.line == Line { a: 1, b: 0, c: 8 } and heavy.weight == 1
  expect heavy.misplaced == Positions { first: [], second: [0] }
}

test "one heavy point counts for more than several light ones" {
  border = best_border([at(0, 0); 3], [at(0, 0, weight: 4)])
  expect border.misplaced == Positions { first: [0, 1, 2], second: [] } and border.weight == 3
}

test "a heavy stray is kept, if that costs less" {
  border = best_border([at(0, 0), at(0, 4), at(9, 2, 5)], [at(6, 2, 3), at(8, 0)])
  expect border.line == Line { a: -2, b: -9, c: -33 } and border.weight == 1
  expect border.misplaced == Positions { first: [0], second: [] }
}

test "a point inside a heavy ring is given up, and the line passes outside" {
  ring = [at(0, 0, weight: 5), at(8, 0, weight: 5), at(4, 8, weight: 5)]
  expect best_border(ring, [at(4, 2)]).line == Line { a: 1, b: 0, c: 9 }
  expect best_border([at(4, 2)], ring).line == Line { a: 1, b: 0, c: -1 }
}

test "the best border tells each group's share" {
  first = [at(0, 0, 9), at(4, 0, 2), at(8, 0, 3)]
  border = best_border(first, [at(2, 0, 4), at(6, 0, 2), at(10, 0, 9)])
  expect border.line == Line { a: 1, b: 0, c: 1 }
  expect (border.first_weight, border.second_weight) == (5, 0)
}

test "nothing is misplaced if a group is empty" {
  first: List<Point> = each([], [at(-max_coordinate, 0), at(max_coordinate, 1)])
  expect best_border(first, []).misplaced.count() == 0
  expect best_border([], first).misplaced.count() == 0
}

test "if no point has any weight, every call misplaces the fewest points" {
  (first, second) = ([at(0, 0, 0), at(1, 0, 0), at(8, 0, 0), at(9, 0, 0)], [at(4, 0, 0)])
  border = best_border(first, second)
  expect border.line == upright(10) and border.weight == 0
  expect border.misplaced == Positions { first: [], second: [0] }
  expect capped_border(first, second, :second, 0) == border
  expect trade_off(first, second) == [step(0, 0, 1, upright(10))]
}

test "a sixth stray changes nothing but the list and its weight" {
  var first = grid(40).map(point => at(point.x - 40, point.y))
  second = grid(40).map(point => at(point.x + 2, point.y))
  first.extend([at(20, 5), at(20, 10), at(20, 15), at(20, 20), at(20, 25)])
  five = best_border(first, second)
  expect five.line == upright(0) and five.weight == 5
  expect five.misplaced == Positions { first: [1600, 1601, 1602, 1603, 1604], second: [] }

  first.push(at(20, 30))
  six = best_border(first, second)
  expect six.line == upright(0) and six.weight == 6
  expect six.misplaced == Positions { first: [1600, 1601, 1602, 1603, 1604, 1605], second: [] }
  expect separate(first, second) is :overlapping(_, border) and border == six
}

test "no line misplaces less than the border does, on a small grid or a stretched one" (seed: u32) {
  var rng = random.new(seed)
  first = scatter(edit rng, 15, 7)
  second = scatter(edit rng, 15, 7, left: rng.below(8))
  (weight, count) = least_misplaced(first, second)
  expect_best(first, second, weight, count)
  expect_best(stretched(first), stretched(second), i128(weight) * (1 << 61), count)
}

test "the order of the points doesn't change the least weight" (seed: u32) {
  var rng = random.new(seed)
  var first = scatter(edit rng, 60, 12), second = scatter(edit rng, 60, 12, left: rng.below(12))
  border = best_border(first, second)
  rng.shuffle(edit first)
  rng.shuffle(edit second)
  expect_best(first, second, border.weight, border.misplaced.count())
}

test "swapping the groups doesn't change the least weight" (
  first: List<Point>,
  second: List<Point>,
) {
  swapped = best_border(second, first)
  expect_best(first, second, swapped.weight, swapped.misplaced.count())
}

// This takes a moment, and would run out of time if the line turned about each scattered point.
test "a border is quick if one group has few places, however often it repeats them" {
  var rng = random.new(1)
  scattered = List.filled_by(50_000, _ => at(rng.below(1 << 30), rng.below(1 << 30)))
  corners = [at(-1, -1), at(1 << 30, -1), at(-1, 1 << 30), at(1 << 30, 1 << 30)]
  repeated = List.filled_by(60_000, i => corners[i % 4])
  border = if each(true, false) {
    best_border(scattered, repeated)
  } else {
    best_border(repeated, scattered)
  }

  // A line can cut off one side of the square, which has two of its corners.
  expect border.weight == 30_000
}
