// Tests every call on a single reading, where the points have the same x or the same y.

import borderline {
  Coordinate, Group, Line, Positions, best_border, capped_border, max_coordinate, trade_off,
}
import random
import ../model { unbeaten }
import ./common { checked_steps, expect_centered, level_at, step, upright }
import ./helpers { at }

test "readings in y get a level line that keeps only the first group" {
  (first, second) = ([at(0, 0), at(0, 10)], [at(0, 5), at(0, 10)])
  expect trade_off(first, second) == [step(0, 2, 2, level_at(11)), step(1, 0, 1, level_at(2))]
  expect capped_border(first, second, :first, 0).line == level_at(11)

  border = best_border([at(5, -4), at(5, 8)], [at(5, 2, weight: 0)])
  expect border.line == level_at(9) and border.misplaced == Positions { first: [], second: [0] }
}

test "readings in y get a level line when a group is empty" {
  readings = [at(5, -4), at(5, 8)]
  expect best_border([], readings).line == level_at(-5)
  expect capped_border(readings, [], each(Group.all), 0).line == level_at(9)
  expect trade_off([], readings) == [step(0, 0, 0, level_at(-5))]
}

test "readings in y may reach the ends of the range" {
  ends = [at(7, -max_coordinate), at(7, max_coordinate)]
  border = best_border(ends, [at(7, 0, weight: 0)])
  expect border.line == level_at(1 << 61)
  expect border.misplaced == Positions { first: [], second: [0] }
  expect best_border([], ends).line == level_at(-(1 << 61))
}

test "the steps for readings in y may face different ways" {
  (first, second) = ([at(3, 9, 5), at(3, 6), at(3, -4)], [at(3, 1, 5), at(3, -2), at(3, 12, 2)])
  downward = Line { a: 0, b: -1, c: -4 }
  expect trade_off(first, second)
    == [step(0, 6, 2, level_at(10)), step(1, 2, 2, downward), step(6, 0, 2, level_at(-3))]

  best = best_border(first, second)
  expect best.line == downward and best.misplaced == Positions { first: [2], second: [2] }

  within = capped_border(first, second, :second, 0)
  expect within.line == level_at(-3) and within.misplaced == Positions { first: [0, 1], second: [] }
}

test "every line that's chosen for readings in y is level" (seed: u32, x: Coordinate) {
  var rng = random.new(seed)
  var readings = List.filled_by(rng.below(8), _ => at(x, rng.between(-7, 7), rng.below(4)))
  readings.extend([at(x, rng.between(-7, -1), rng.below(4)), at(x, rng.below(7), rng.below(4))])
  rng.shuffle(edit readings)
  size = rng.below(readings.size + 1)
  (first, second) = (readings[..size], readings[size..])

  expect best_border(first, second).line.a == 0
  expect trade_off(first, second).all(s => s.line.a == 0)
  for group in Group.all {
    expect capped_border(first, second, group, rng.below(9)).line.a == 0
  }
}

test "a line that keeps one group is upright for readings in x, or all at one place" {
  expect best_border([at(5, 2, weight: 2)], [at(5, 2)]).line == upright(6)
  expect trade_off([at(0, 0), at(10, 0)], [at(5, 0), at(10, 0)])[0] == step(0, 2, 2, upright(11))
  expect best_border([at(0, 3)], [at(0, 4)]).line == Line { a: 0, b: 2, c: 7 }
}

test "thresholds on a single reading agree with the model" (seed: u32) {
  var rng = random.new(seed)
  is_level = rng.below(2) == 0
  readings = List.filled_by(rng.between(2, 6), _ => {
    reading = rng.between(-7, 7)
    if is_level { at(0, reading, rng.below(4)) } else { at(reading, 0, rng.below(4)) }
  })

  (first, second) = (readings[..readings.size / 2], readings[readings.size / 2..])
  steps = trade_off(first, second)
  expect checked_steps(steps, first, second)
    == unbeaten(first, second).map(o => (i128(o.0), i128(o.1), o.2))
  expect_centered(best_border(first, second).line, first, second)
  for s in steps {
    expect_centered(s.line, first, second)
    expect_centered(capped_border(first, second, :first, s.first_weight).line, first, second)
  }
}
