// Checks that the trade-off keeps pace with the best border on things that were measured twice,
// which give tens of thousands of steps.

import borderline { Point, Step }
import random
import ../tests/helpers { at }
import ./checks { Draws, TooSlow, WrongAnswer, timed }

// The promise is about four times. This leaves a little room for a clock's noise.
const most_times = 4.5

// Returns the steps. A busy machine can slow either call, so it keeps the best times of some tries.
fn steps_in_time(name: Str, first: [Point], second: [Point]) -> List<Step> {
  var border_time = 1h, steps_time = 1h, steps = List<Step>()
  for _ in 0..4 {
    steps_time = min(steps_time, timed("trade-off of {name}", () => {
      steps = borderline.trade_off(first, second)
      steps[0].first_weight == 0 and steps[steps.size - 1].second_weight == 0
    }))

    border_time = min(border_time, timed("best border, among its {steps.size} steps", () => {
      borderline.best_border(first, second).weight
        == steps.map(step => step.first_weight + step.second_weight).min()
    }))

    if steps_time.float_seconds() <= most_times * border_time.float_seconds() { return steps }
  }

  fail TooSlow { name }
}

fn moved(points: [Point]) -> List<Point> { points.map(p => at(p.x + 1, p.y, p.weight)) }

fn check_moved_by_one() {
  var draws = Draws()
  first = List.filled_by(5_000, _ => at(draws.number(), draws.number(), 1 + draws.below(1_000)))
  steps = steps_in_time("a cloud that's moved by 1", first, moved(first))
    .map(step => (step.first_weight, step.second_weight, step.count))
  is_right = steps.size == 57_222
    and steps[0] == (0, 2_520_070, 4_998)
    and steps[57_221] == (2_519_889, 0, 4_998)
    and steps.map(step => step.0 + step.1).min() == 2_518_793
  if not is_right { fail WrongAnswer { name: "a cloud that's moved by 1" } }
}

type Cloud = round | streak | heavy | one_giant

fn Cloud.draw(self, edit rng: random.Rng, i: Int) -> Point {
  (u, v, weight) = (rng.below(1 << 24), rng.below(1 << 24), rng.between(1, 1_000))
  match self {
    :round => at(u + rng.below(1 << 24), v + rng.below(1 << 24), weight)
    :streak => at(1_000 * u + v, 1_000 * u - v, weight)
    :heavy => at(u, v, rng.below(Int.max_value()))
    :one_giant => at(u, v, if i == 0 { 1 << 60 } else { weight })
  }
}

fn check_drawn(cloud: Cloud, edit rng: random.Rng) {
  first = List.filled_by(5_000, i => cloud.draw(edit rng, i))
  second = first.map(p => at(p.x + rng.between(1, 3), p.y + rng.between(-3, 3), p.weight))
  _ = steps_in_time("a {cloud.name} cloud that's shaken", first, second)
}

fn main() {
  var rng = random.new(1)
  for cloud in Cloud.all { check_drawn(cloud, edit rng) }
  check_moved_by_one()
}
