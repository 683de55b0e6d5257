// The inputs and checks that the tests of more than one call use.

import borderline { Border, Line, Point, Step, Strip, max_coordinate, widest_strip }
import ../model { kept_by, widest_squared }
import ./helpers { at, shares }

pub fn upright(x: Int) -> Line { Line { a: 1, b: 0, c: x } }

pub fn level_at(y: Int) -> Line { Line { a: 0, b: 1, c: y } }

pub fn step(first_weight: i128, second_weight: i128, count: Int, line: Line) -> Step {
  Step { first_weight, second_weight, count, line }
}

// Returns readings that have three steps. No weighting of the groups would pick the middle one.
pub fn alternating() -> (List<Point>, List<Point>) {
  ([at(0, 0, 9), at(4, 0, 2), at(8, 0, 3)], [at(2, 0, 4), at(6, 0, 2), at(10, 0, 9)])
}

// Returns readings that a thousand lines split equally well.
pub fn interleaved() -> (List<Point>, List<Point>) {
  (List.filled_by(1000, i => at(4 * i + 2, 0)), List.filled_by(1000, i => at(4 * i, 0)))
}

// Squeezes a small grid into a long, thin diagonal that reaches across the range. Like any affine
// map, it doesn't change which points a line can split. The weights grow until they nearly fill an
// Int.
pub fn stretched(points: [Point]) -> List<Point> {
  unit = max_coordinate / 16
  points.map(p => {
    (x, y) = (p.x - 8, p.y - 4)
    at(x * unit + y * (unit - 1), x * (unit + 1) + y * unit, p.weight << 61)
  })
}

pub fn strip_of(first: [Point], second: [Point]) -> Strip? {
  gap = widest_strip(first, second) catch _ { panic("a group is empty") }
  if gap is :apart(widest, _) { widest } else { none }
}

// Returns what each step says, after checking that its line does misplace that.
pub fn checked_steps(steps: [Step], first: [Point], second: [Point]) -> List<(i128, i128, Int)> {
  said = steps.map(s => (s.first_weight, s.second_weight, s.count))
  expect said == steps.map(s => shares(Border.along(s.line, first, second)))
  said
}

// Checks that the line falls where the README says, by the model's widest strip.
pub fn expect_centered(line: Line, first: [Point], second: [Point]) {
  expect (first + second).all(point => line.side(point) != :on_line)
  Line { a, b, c } = line
  (kept_first, kept_second) = kept_by(a, b, c, first, second)
  below = kept_first.map(p => c - (a * p.x + b * p.y)).min()
  above = kept_second.map(q => a * q.x + b * q.y - c).min()
  if kept_first.is_empty() or kept_second.is_empty() {
    points = first + second
    is_level = Set.of(points.map(p => p.x)).size == 1 and Set.of(points.map(p => p.y)).size > 1
    expect (a, b) == (if is_level { (0, 1) } else { (1, 0) }) and (below else above) == 1
    return
  }

  near = below else panic("no point is kept")
  far = above else panic("no point is kept")
  (numerator, denominator) = widest_squared(kept_first, kept_second)
  expect (near + far) * (near + far) * denominator == numerator * (a * a + b * b)

  // An upright or level strip's middle is on a half just if its width is odd.
  width = (numerator / denominator).isqrt()
  if (a == 0 or b == 0) and width % 2 == 1 and width > 1 {
    expect (a + b).abs() == 1 and far == near + 1
  } else {
    expect far == near
  }
}
