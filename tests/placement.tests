// Tests where a line falls: midway between the points that it keeps, and off a half if it can be.

import borderline {
  Border, Group, Line, Point, Positions, Strip, best_border, capped_border, max_coordinate,
  separate, trade_off,
}
import random
import ../model { scatter }
import ./common { expect_centered, step, strip_of, upright }
import ./helpers { at, shares }

// Checks the line of every call, for groups that a line separates.
fn expect_every_line(first: [Point], second: [Point], line: Line) {
  expect strip_of(first, second).map(widest => widest.middle()) == line
  expect best_border(first, second).line == line
  for group in Group.all {
    for cap in [0, 1, 100] { expect capped_border(first, second, group, cap).line == line }
  }

  expect trade_off(first, second) == [step(0, 0, 0, line)]
}

test "a border is midway between the points that it keeps, or moved off a half" (seed: u32) {
  var rng = random.new(seed)
  first = scatter(edit rng, 12, 7)
  second = scatter(edit rng, 12, 7, left: rng.below(9))
  expect_centered(best_border(first, second).line, first, second)
}

test "an upright line moves off a half toward the first group, and its strip stays" {
  (left, right) = ([at(0, 0), at(0, 4)], [at(7, 2)])
  :apart(widest, holders) = separate(left, right) else panic("not apart")
  expect widest == Strip { a: 1, b: 0, low: 0, high: 7 } and widest.width() == 7.0
  expect holders == Positions { first: [0, 1], second: [0] }
  expect_every_line(left, right, upright(3))
  expect_every_line(right, left, Line { a: -1, b: 0, c: -4 })
}

test "a level line moves toward the first group at negative coordinates too" {
  (lower, upper) = ([at(0, -9), at(4, -9)], [at(2, -4)])
  expect_every_line(lower, upper, Line { a: 0, b: 1, c: -7 })
  expect_every_line(upper, lower, Line { a: 0, b: -1, c: 6 })
}

test "a line moves in a strip that spans the range" {
  expect_every_line([at(-max_coordinate, 0)], [at(max_coordinate - 1, 0)], upright(-1))
}

test "lines between overlapping groups move off a half too" {
  first = [at(0, 0, 9), at(6, 0, 2), at(14, 0, 3)]
  second = [at(3, 0, 4), at(9, 0, 2), at(19, 0, 9)]
  expect trade_off(first, second)
    == [step(0, 6, 2, upright(16)), step(3, 4, 2, upright(7)), step(5, 0, 2, upright(1))]

  best = best_border(first, second)
  expect best.line == upright(1) and best.misplaced == Positions { first: [1, 2], second: [] }
  expect separate(first, second) is :overlapping(_, border) and border == best

  within = capped_border(first, second, :first, 4)
  expect within.line == upright(7) and within.misplaced == Positions { first: [2], second: [0] }
}

test "slanted lines, and those on a whole number, don't move" {
  expect_every_line([at(0, 0), at(0, 4)], [at(6, 2)], upright(3))
  expect_every_line([at(0, 0)], [at(3, 6)], Line { a: 2, b: 4, c: 15 })
  expect best_border([], [at(1, 2)]).line == upright(0)
}

test "a slanted row gets slanted lines" {
  (first, second) = ([at(0, 0, 2), at(2, 2, 3), at(6, 6)], [at(4, 4, 2), at(8, 8, 4)])
  (near, far) = (Line { a: 1, b: 1, c: 6 }, Line { a: 1, b: 1, c: 14 })
  expect trade_off(first, second) == [step(0, 2, 1, far), step(1, 0, 1, near)]

  best = best_border(first, second)
  expect best.line == near and best.misplaced == Positions { first: [2], second: [] }
}

test "a line doesn't move onto a point, even one of no weight" {
  (weight, half) = (each(0, 1), Line { a: 2, b: 0, c: 7 })
  expect_every_line([at(3, 0, weight)], [at(4, 0)], half)
  expect_every_line([at(0, -3, weight)], [at(0, -4)], Line { a: 0, b: -2, c: 7 })

  (first, second) = ([at(0, 0, 5), at(3, 0, weight), at(9, 0)], [at(4, 0, 5)])
  expect best_border(first, second).line == half
  expect capped_border(first, second, :second, 0).line == half
  expect trade_off(first, second).last() == step(1, 0, 1, half)
}

test "a line of my own doesn't move" {
  own = Line { a: 2, b: 0, c: 7 }
  border = Border.along(own, [at(3, 0)], [at(9, 0)])
  expect border.line == own and shares(border) == (0, 0, 0)
}

test "a slanted line of my own isn't put in lowest terms, and misplaces the points on it" {
  own = Line { a: -3, b: 3, c: 0 }
  border = Border.along(own, [at(0, 0), at(4, 4)], [at(0, 4), at(4, 0, weight: 2)])
  expect border.line == own and border.misplaced == Positions { first: [0, 1], second: [1] }
  expect (border.first_weight, border.second_weight, border.weight) == (2, 2, 4)
}
