import random
import ./border { Border }
import ./staircase
import ./tests/helpers { at }

// Returns enough points for cells to be used: a cloud, a slanted streak or a row, on a grid so
// small that many share a line.
fn drawn_group(edit rng: random.Rng, width: Int, height: Int, slope: Int) -> List<Point> {
  List.filled_by(500, _ => {
    x = rng.between(-width, width)
    at(x, slope * x + rng.between(-height, height), rng.below(20))
  })
}

test "a line that's centered through the cells is the one that all the kept points give" {
  (width, height, slope) = each(
    (15, 15, 0),
    (1 << 40, 1 << 40, 0),
    (900, 2, 3),
    (900, 0, -1),
    (900, 0, 0),
    (0, 900, 0),
    (1, 400, 0),
  )
  var rng = random.new(width + height)
  first = drawn_group(edit rng, width, height, slope)
  second = drawn_group(edit rng, width, height, slope)
  steps = staircase.steps(first, second)
  expect Batch(first, second, steps.size).cells is not none

  for step in steps {
    kept_first = first.filter(point => step.line.side(point) == :first)
    kept_second = second.filter(point => step.line.side(point) == :second)
    expect gap.line_between(kept_first, kept_second, plane.Axis.of_readings(first, second))
      == step.line
    along = Border.along(step.line, first, second)
    expect (along.first_weight, along.second_weight) == (step.first_weight, step.second_weight)
  }
}
