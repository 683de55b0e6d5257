// Runs large inputs whose answers are known, and prints how long each takes. No time is promised
// for these, so none is checked.

import borderline { Border, Point, Step, max_coordinate }
import random
import ./checks { expect_right }

fn cloud(edit rng: random.Rng, size: Size, left: Int, right: Int) -> List<Point> {
  List.filled_by(size, _ => {
    Point { x: rng.between(left, right), y: rng.between(-max_coordinate, max_coordinate) }
  })
}

// Every point of these is a corner of its hull. Their tips are 14 apart.
fn parabolas(size: Size) -> (List<Point>, List<Point>) {
  upper = List.filled_by(size, i => Point { x: i - size / 3, y: (i - size / 3).pow(2) + 7 })
  (upper.map(point => Point { x: -point.x, y: -point.y }), upper)
}

fn time_strips(size: Size) {
  (lower, upper) = parabolas(size)
  expect_right("strip between parabolas of {size} points each", () => {
    borderline.widest_strip(lower, upper) is :apart(strip, _) and strip.width() == 14.0
  })

  var rng = random.new(1)
  left = cloud(edit rng, size, -max_coordinate, -1)
  right = cloud(edit rng, size, 1, max_coordinate)
  expect_right("strip between clouds of {size} points each", () => {
    borderline.widest_strip(left, right) is :apart(strip, _)
      and strip.middle().separates(left, right)
  })

  with_stray = right + [Point { x: -max_coordinate / 2, y: 0 }]
  expect_right("overlap of clouds of {size} points each", () => {
    borderline.widest_strip(left, with_stray) is :overlapping(witness) and witness.second.has(size)
  })
}

fn time_borders(size: Size) {
  var rng = random.new(2)
  strays = size / 100
  left = cloud(edit rng, size - strays, -max_coordinate, -1)
    + cloud(edit rng, strays, max_coordinate / 2, max_coordinate)
  right = cloud(edit rng, size, 1, max_coordinate)
  expect_right("border between clouds of {size} points each, with {strays} strays", () => {
    borderline.best_border(left, right).weight == strays
  })

  // A line can pass between two of these pairs, and misplaces one point of each of the rest.
  twins = right.map(point => Point { x: point.x - 1, y: point.y })
  expect_right("border through {size} close pairs", () => {
    borderline.best_border(twins, right).weight == size - 2
  })

  // Each place has a point of both groups, so every line that misses them is as good as any other.
  expect_right("border through {size} places that both groups share", () => {
    borderline.best_border(right, right).weight == size
  })
}

fn time_trade_off(size: Size) {
  var rng = random.new(3)
  left = cloud(edit rng, size, -max_coordinate, max_coordinate / 2)
    .map(point => Point { ..point, weight: rng.below(1_000) })
  right = cloud(edit rng, size, -max_coordinate / 2, max_coordinate)
    .map(point => Point { ..point, weight: rng.below(1_000) })

  var steps = List<Step>()
  expect_right("trade-off between overlapping clouds of {size} points each", () => {
    steps = borderline.trade_off(left, right)
    steps[0].first_weight == 0 and steps[steps.size - 1].second_weight == 0
  })

  expect_right("best border between them", () => {
    borderline.best_border(left, right).weight
      == steps.map(step => step.first_weight + step.second_weight).min()
  })

  middle = steps[steps.size / 2]
  expect_right("capped border between them", () => {
    border = borderline.capped_border(left, right, :first, middle.first_weight)
    (border.first_weight, border.second_weight) == (middle.first_weight, middle.second_weight)
  })

  expect_right("borders along their {steps.size} steps", () => steps.all(step => {
    border = Border.along(step.line, left, right)
    (border.first_weight, border.second_weight, border.misplaced.count())
      == (step.first_weight, step.second_weight, step.count)
  }))
}

// Every place has strays, but they're always outnumbered.
fn time_crowded_grid(size: Size) {
  var first = List<Point>(), second = List<Point>()
  for round in 0..size / 2_500 {
    for i in 0..2_500 {
      point = Point { x: i % 50, y: i / 50 }
      is_stray = round % 10 == 0
      if (point.x < point.y) != is_stray { first.push(point) } else { second.push(point) }
    }
  }

  expect_right("border among {size} points at 2500 places", () => {
    borderline.best_border(first, second).weight == size / 10
  })

  expect_right("trade-off among them", () => {
    borderline.trade_off(first, second).any(step => step.count == size / 10)
  })
}

fn main() {
  time_strips(1_000_000)
  time_borders(5_000)
  time_trade_off(5_000)
  time_crowded_grid(1_000_000)
}
