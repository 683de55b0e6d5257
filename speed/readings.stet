// Checks that thresholds among 100,000 readings on one axis are quick.

import borderline { Border, Line, Point, Step }
import random
import ../tests/helpers { at, shares }
import ./checks { Draws, expect_quick }

type Axis = x | y

fn Axis.point(self, reading: Int, weight: Int = 1, across: Int = 0) -> Point {
  if self == :x { at(reading, across, weight) } else { at(across, reading, weight) }
}

fn Axis.line(self, c: Int) -> Line {
  if self == :x { Line { a: 1, b: 0, c } } else { Line { a: 0, b: 1, c } }
}

fn check_overlapping(axis: Axis) {
  var draws = Draws()
  first = List.filled_by(50_000, _ => axis.point(draws.number()))
  second = List.filled_by(50_000, _ => axis.point(5_000_000 + draws.number()))
  expect_quick("best border in {axis.name}", () => {
    borderline.best_border(first, second).weight == 24_795
  })

  expect_quick("capped border in {axis.name}", () => {
    border = borderline.capped_border(first, second, :first, 1_000)
    (border.first_weight, border.second_weight) == (1_000, 24_150)
  })

  expect_quick("trade-off in {axis.name}", () => {
    steps = borderline.trade_off(first, second)
    steps.size == 12_541
      and steps.first() == Step {
        first_weight: 0,
        second_weight: 25_086,
        count: 25_086,
        line: axis.line(10_000_034),
      }
      and steps.last() == Step {
        first_weight: 24_883,
        second_weight: 0,
        count: 24_883,
        line: axis.line(5_000_258),
      }
  })
}

type Layout = overlapping | alternating | shared | nested | clumped

// Returns a reading of each group.
fn Layout.draw(self, edit rng: random.Rng, i: Int) -> (Int, Int) {
  (u, v) = (rng.between(-(1 << 60), 1 << 60), rng.between(-(1 << 60), 1 << 60))
  match self {
    :overlapping => (u + (1 << 60), v)
    :alternating => (2 * i, 2 * i + 1)
    :shared => (u, u)
    :nested => (u, v / 4)
    :clumped => (u >> rng.below(50), v >> rng.below(50))
  }
}

type Weights = even | varied | huge

fn Weights.draw(self, edit rng: random.Rng) -> Int {
  match self {
    :even => 1
    :varied => rng.below(1_000)
    :huge => rng.below(Int.max_value()) >> rng.below(63)
  }
}

// Works out the steps' numbers by sorting and counting. One of x and y is the same in every point.
fn counted_steps(first: [Point], second: [Point]) -> List<(i128, i128, Int)> {
  var readings =
    first.map(p => (p.x + p.y, true, p.weight)) + second.map(q => (q.x + q.y, false, q.weight))
  readings.sort()

  all = (first.sum(p => i128(p.weight)), second.sum(q => i128(q.weight)), readings.size)
  var wrong: (i128, i128, Int) = (all.0, 0, first.size), outcomes = List<(i128, i128, Int)>()
  for i, (reading, is_first, weight) in readings {
    wrong = if is_first {
      (wrong.0 - weight, wrong.1, wrong.2 - 1)
    } else {
      (wrong.0, wrong.1 + weight, wrong.2 + 1)
    }

    if readings.get(i + 1) is some(next) and next.0 == reading { continue }
    outcomes.extend([wrong, (all.0 - wrong.0, all.1 - wrong.1, all.2 - wrong.2)])
  }

  var steps = List<(i128, i128, Int)>()
  for outcome in outcomes.sorted() {
    if steps.last() is some(last) and last.1 <= outcome.1 { continue }
    steps.push(outcome)
  }

  steps
}

fn check_drawn(axis: Axis, layout: Layout, weights: Weights, edit rng: random.Rng) {
  across = rng.between(-1_000, 1_000)
  pairs = List.filled_by(50_000, i => layout.draw(edit rng, i))
  first = pairs.map(pair => axis.point(pair.0, weights.draw(edit rng), across))
  second = pairs.map(pair => axis.point(pair.1, weights.draw(edit rng), across))
  expected = counted_steps(first, second)
  middle = expected[expected.size / 2]

  name = "{layout.name} readings in {axis.name} with {weights.name} weights"
  expect_quick("best border of {name}", () => {
    borderline.best_border(first, second).weight == expected.map(step => step.0 + step.1).min()
  })

  expect_quick("capped border of them", () => {
    shares(borderline.capped_border(first, second, :second, middle.1)) == middle
  })

  expect_quick("their {expected.size} steps", () => {
    steps = borderline.trade_off(first, second)
    steps.map(step => (step.first_weight, step.second_weight, step.count)) == expected
      and shares(Border.along(steps[steps.size / 2].line, first, second)) == middle
  })
}

fn main() {
  var rng = random.new(1)
  for axis in Axis.all {
    for layout in Layout.all {
      for weights in Weights.all { check_drawn(axis, layout, weights, edit rng) }
    }

    check_overlapping(axis)
  }
}
