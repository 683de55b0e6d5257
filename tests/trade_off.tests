// Tests which steps `trade_off` finds.

import borderline { Line, Point, best_border, capped_border, trade_off }
import random
import ../model { scatter, unbeaten }
import ./common {
  alternating, checked_steps, expect_centered, interleaved, step, stretched, upright,
}
import ./helpers { at, shares }

test "the trade-off has a step that no weighting of the groups would pick" {
  (first, second) = alternating()
  expect trade_off(first, second)
    == [step(0, 6, 2, upright(9)), step(3, 4, 2, upright(5)), step(5, 0, 2, upright(1))]
}

test "the steps' lines may lean different ways" {
  expect trade_off([at(0, 0, 4), at(8, 8)], [at(0, 8, 2), at(8, 0, 3)])
    == [step(0, 2, 1, Line { a: 1, b: -1, c: 4 }), step(1, 0, 1, Line { a: 1, b: 1, c: 4 })]
}

test "a thousand equally light lines are a thousand steps" {
  (first, second) = interleaved()
  expect trade_off(first, second)
    == List.filled_by(1000, k => step(k, 999 - k, 999, Line { a: -1, b: 0, c: -(4 * k + 1) }))
}

test "there's one step if nothing has to be misplaced" {
  expect trade_off([at(0, 0), at(0, 4)], [at(6, 2)]) == [step(0, 0, 0, upright(3))]
  expect trade_off([], [at(1, 2)]) == [step(0, 0, 0, upright(0))]
  expect trade_off([], []) == [step(0, 0, 0, upright(0))]
}

test "no step splits repeats" {
  expect trade_off([at(3, 3); 2], [at(3, 3, 5)])
    == [step(0, 5, 1, upright(4)), step(2, 0, 2, upright(2))]
}

test "a step misplaces as few points of no weight as it can" {
  expect trade_off([at(0, 0), at(4, 0, 0), at(10, 0, 0)], [at(8, 0)]) == [step(0, 0, 1, upright(6))]
}

test "a step's weight may be too large for an Int" {
  expect trade_off([at(0, 0, Int.max_value()); 2], [at(0, 0)])
    == [step(0, 1, 1, upright(1)), step((1 << 64) - 2, 0, 2, upright(-1))]
}

test "the trade-off agrees with the model, on a small grid or a stretched one" (seed: u32) {
  var rng = random.new(seed)
  size = rng.between(1, 6)
  first = scatter(edit rng, 15, size)
  second = scatter(edit rng, 15, size, left: rng.below(size))
  expected = unbeaten(first, second).map(o => (i128(o.0), i128(o.1), o.2))
  steps = trade_off(first, second)
  expect checked_steps(steps, first, second) == expected
  for s in steps { expect_centered(s.line, first, second) }

  (far_first, far_second) = (stretched(first), stretched(second))
  expect checked_steps(trade_off(far_first, far_second), far_first, far_second)
    == expected.map(o => (o.0 * (1 << 61), o.1 * (1 << 61), o.2))
}

test "the best border and each capped one are steps" (first: List<Point>, second: List<Point>) {
  steps = checked_steps(trade_off(first, second), first, second)
  expect steps.has(shares(best_border(first, second)))
  for s in steps {
    expect shares(capped_border(first, second, :first, s.0)) == s
    expect shares(capped_border(first, second, :second, s.1)) == s
  }
}

// This takes a moment, and would run out of time if each step's line went through every repeat.
test "the trade-off is quick if there are few places, however often they're repeated" {
  (first, second) = interleaved()
  steps = trade_off(first.flat_map(p => [p; 500]), second.flat_map(q => [q; 500]))
  expect steps == trade_off(first, second).map(s => {
    step(500 * s.first_weight, 500 * s.second_weight, 500 * s.count, s.line)
  })
}
