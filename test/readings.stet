// Checks that thresholds among 100,000 readings on one axis are quick.

import borderline { Line, Point, Step }
import ./speed { Draws, at, expect_quick }

type Axis = x | y

fn Axis.point(self, reading: Int, weight: Int = 1) -> Point {
  if self == :x { at(reading, 0, weight) } else { at(0, reading, weight) }
}

fn Axis.line(self, c: Int) -> Line {
  if self == :x { Line { a: 1, b: 0, c } } else { Line { a: 0, b: 1, c } }
}

fn check_overlapping(axis: Axis) {
  var draws = Draws()
  first = List.filled_by(50_000, _ => axis.point(draws.number()))
  second = List.filled_by(50_000, _ => axis.point(5_000_000 + draws.number()))
  expect_quick("best border in {axis.name}", () => {
    borderline.best_border(first, second).weight == 24_795
  })

  expect_quick("capped border in {axis.name}", () => {
    border = borderline.capped_border(first, second, :first, 1_000)
    (border.first_weight, border.second_weight) == (1_000, 24_150)
  })

  expect_quick("trade-off in {axis.name}", () => {
    steps = borderline.trade_off(first, second)
    steps.size == 12_541
      and steps.first() == Step {
        first_weight: 0,
        second_weight: 25_086,
        count: 25_086,
        line: axis.line(10_000_034),
      }
      and steps.last() == Step {
        first_weight: 24_883,
        second_weight: 0,
        count: 24_883,
        line: axis.line(5_000_258),
      }
  })
}

fn main() {
  for axis in Axis.all { check_overlapping(axis) }
}
