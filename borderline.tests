import random
import ./model { kept_by, least_misplaced, outcomes, scatter, unbeaten, widest_squared }
import ./tests/helpers { at, shares, weight_and_count }

test "the strip between two squares is as wide as the space between them" {
  left = [at(0, 0), at(2, 0), at(2, 2), at(0, 2)]
  right = [at(7, 1), at(9, 1), at(9, 3), at(7, 3)]
  :apart(widest, _) = widest_strip(left, right) else panic("not apart")
  expect widest == Strip { a: 1, b: 0, low: 2, high: 7 } and widest.width() == 5.0
}

test "hulls that only touch overlap, even at a point of no weight" {
  triangle = [at(0, 0), at(0, 9), at(4, 4)]
  expect widest_strip(triangle, [at(9, 0), at(2, 2, weight: 0)])
    == :overlapping(Positions { first: [0, 2], second: [1] })
}

test "an empty group has no widest strip" {
  expect widest_strip([], [at(0, 0)]) fails :first
  expect widest_strip([at(0, 0)], []) fails :second
  expect widest_strip([], []) fails :first
  expect "{EmptyGroup.second}" == "the second group has no points, so no strip is widest"
}

test "the border gives up a light point to keep a heavy one" {
  second = [at(4, 0), at(10, 0, weight: 9)]
  light = best_border([at(0, 0), at(6, 0, weight: 0)], second)
  expect light.line == Line { a: 1, b: 0, c: 2 } and light.weight == 0
  expect light.misplaced == Positions { first: [1], second: [] }

  heavy = best_border([at(0, 0), at(6, 0, weight: 2)], second)
  expect heavy.line == Line { a: 1, b: 0, c: 8 } and heavy.weight == 1
  expect heavy.misplaced == Positions { first: [], second: [0] }
}

test "the best border tells each group's share" {
  first = [at(0, 0, 9), at(4, 0, 2), at(8, 0, 3)]
  border = best_border(first, [at(2, 0, 4), at(6, 0, 2), at(10, 0, 9)])
  expect border.line == Line { a: 1, b: 0, c: 1 }
  expect (border.first_weight, border.second_weight) == (5, 0)
}

test "one heavy point counts for more than several light ones" {
  border = best_border([at(0, 0); 3], [at(0, 0, weight: 4)])
  expect border.misplaced == Positions { first: [0, 1, 2], second: [] } and border.weight == 3
}

test "a point inside a heavy ring is given up, and the line passes outside" {
  ring = [at(0, 0, weight: 5), at(8, 0, weight: 5), at(4, 8, weight: 5)]
  expect best_border(ring, [at(4, 2)]).line == Line { a: 1, b: 0, c: 9 }
  expect best_border([at(4, 2)], ring).line == Line { a: 1, b: 0, c: -1 }
}

test "nothing is misplaced if a group is empty" {
  first: List<Point> = each([], [at(-max_coordinate, 0), at(max_coordinate, 1)])
  expect best_border(first, []).misplaced.count() == 0
  expect best_border([], first).misplaced.count() == 0
}

fn expect_best(first: [Point], second: [Point], weight: i128, count: Int) {
  border = best_border(first, second)
  expect weight_and_count(border) == (weight, count)
  expect (first + second).all(point => border.line.side(point) != :on_line)
}

// Squeezes a small grid into a long, thin diagonal that reaches across the range. Like any affine
// map, it doesn't change which points a line can split. The weights grow until they nearly fill an
// Int.
fn stretched(points: [Point]) -> List<Point> {
  step = max_coordinate / 16
  points.map(p => {
    (x, y) = (p.x - 8, p.y - 4)
    at(x * step + y * (step - 1), x * (step + 1) + y * step, p.weight << 61)
  })
}

test "no line misplaces less than the border does, on a small grid or a stretched one" (seed: u32) {
  var rng = random.new(seed)
  first = scatter(edit rng, 15, 7)
  second = scatter(edit rng, 15, 7, left: rng.below(8))
  (weight, count) = least_misplaced(first, second)
  expect_best(first, second, weight, count)
  expect_best(stretched(first), stretched(second), i128(weight) * (1 << 61), count)
}

fn expect_centered(line: Line, first: [Point], second: [Point]) {
  expect (first + second).all(point => line.side(point) != :on_line)
  Line { a, b, c } = line
  (kept_first, kept_second) = kept_by(a, b, c, first, second)
  below = kept_first.map(p => c - (a * p.x + b * p.y)).min()
  above = kept_second.map(q => a * q.x + b * q.y - c).min()
  if kept_first.is_empty() or kept_second.is_empty() {
    points = first + second
    is_level = Set.of(points.map(p => p.x)).size == 1 and Set.of(points.map(p => p.y)).size > 1
    expect (a, b) == (if is_level { (0, 1) } else { (1, 0) }) and (below else above) == 1
    return
  }

  near = below else panic("no point is kept")
  far = above else panic("no point is kept")
  (numerator, denominator) = widest_squared(kept_first, kept_second)
  expect (near + far) * (near + far) * denominator == numerator * (a * a + b * b)

  // An upright or level strip's middle is on a half just if its width is odd.
  width = (numerator / denominator).isqrt()
  if (a == 0 or b == 0) and width % 2 == 1 and width > 1 {
    expect (a + b).abs() == 1 and far == near + 1
  } else {
    expect far == near
  }
}

test "a border is midway between the points that it keeps, or moved off a half" (seed: u32) {
  var rng = random.new(seed)
  first = scatter(edit rng, 12, 7)
  second = scatter(edit rng, 12, 7, left: rng.below(9))
  expect_centered(best_border(first, second).line, first, second)
}

fn strip_of(first: [Point], second: [Point]) -> Strip? {
  gap = widest_strip(first, second) catch _ { panic("a group is empty") }
  if gap is :apart(widest, _) { widest } else { none }
}

// Returns points at the same places, in another order, with other weights and with one repeated.
fn jumbled(edit rng: random.Rng, points: [Point]) -> List<Point> {
  var other = points.map(point => at(point.x, point.y, rng.below(9)))
  other.push(points[rng.below(points.size)])
  rng.shuffle(edit other)
  other
}

test "the strip doesn't depend on the points' order, weights or repeats" (seed: u32) {
  // On so small a grid, several sets of points often hold the same strip.
  var rng = random.new(seed)
  first = scatter(edit rng, 12, 4)
  second = scatter(edit rng, 12, 4, left: rng.between(2, 6))
  (other_first, other_second) = (jumbled(edit rng, first), jumbled(edit rng, second))
  expect strip_of(other_first, other_second) == strip_of(first, second)
}

test "the order of the points doesn't change the least weight" (seed: u32) {
  var rng = random.new(seed)
  var first = scatter(edit rng, 60, 12), second = scatter(edit rng, 60, 12, left: rng.below(12))
  border = best_border(first, second)
  rng.shuffle(edit first)
  rng.shuffle(edit second)
  expect_best(first, second, border.weight, border.misplaced.count())
}

test "swapping the groups doesn't change the least weight" (
  first: List<Point>,
  second: List<Point>,
) {
  swapped = best_border(second, first)
  expect_best(first, second, swapped.weight, swapped.misplaced.count())
}

// This takes a moment, and would run out of time if the line turned about each scattered point.
test "a border is quick if one group has few places, however often it repeats them" {
  var rng = random.new(1)
  scattered = List.filled_by(50_000, _ => at(rng.below(1 << 30), rng.below(1 << 30)))
  corners = [at(-1, -1), at(1 << 30, -1), at(-1, 1 << 30), at(1 << 30, 1 << 30)]
  repeated = List.filled_by(60_000, i => corners[i % 4])
  border = if each(true, false) {
    best_border(scattered, repeated)
  } else {
    best_border(repeated, scattered)
  }

  // A line can cut off one side of the square, which has two of its corners.
  expect border.weight == 30_000
}

test "separate gives a strip if it can, and otherwise an overlap and a border" {
  first = [at(0, 0), at(0, 4)]
  expect separate(first, [at(3, 1)])
    == :apart(Strip { a: 1, b: 0, low: 0, high: 3 }, Positions { first: [0, 1], second: [0] })

  :overlapping(witness, best) =
    separate(first, [at(3, 1, weight: 2), at(-3, 1, weight: 0)]) else panic("apart")
  expect witness == Positions { first: [0, 1], second: [0, 1] }
  expect best.misplaced == Positions { first: [], second: [1] } and best.weight == 0

  expect separate(first, []) fails :second
}

fn upright(x: Int) -> Line { Line { a: 1, b: 0, c: x } }

fn alternating() -> (List<Point>, List<Point>) {
  ([at(0, 0, 9), at(4, 0, 2), at(8, 0, 3)], [at(2, 0, 4), at(6, 0, 2), at(10, 0, 9)])
}

test "a cap on either group may be met exactly" {
  (first, second) = alternating()
  for (cap, x) in [(0, 9), (2, 9), (3, 5), (4, 5), (5, 1), (100, 1)] {
    expect capped_border(first, second, :first, cap).line == upright(x)
  }

  for (cap, x) in [(3, 1), (4, 5), (6, 9)] {
    expect capped_border(first, second, :second, cap).line == upright(x)
  }

  border = capped_border(first, second, :first, each(3, 4))
  expect border.misplaced == Positions { first: [2], second: [0] }
  expect (border.first_weight, border.second_weight, border.weight) == (3, 4, 7)
}

test "every cap gives the same line if nothing has to be misplaced" {
  (group, cap) = (each(Group.all), each(0, 1, 100))
  expect capped_border([at(0, 0), at(0, 4)], [at(6, 2)], group, cap).line == upright(3)
  expect capped_border([], [at(1, 2)], group, cap).line == upright(0)
  expect capped_border([at(1, 2)], [], group, cap).line == upright(2)
  expect shares(capped_border([], [], group, cap)) == (0, 0, 0)
}

test "a cap can't split repeats" {
  expect capped_border([at(3, 3); 2], [at(3, 3, 5)], :first, 1).line == upright(4)
}

test "a point of no weight may be misplaced under a cap of 0, and is listed" {
  border = capped_border([at(0, 0), at(4, 0, 0), at(10, 0, 0)], [at(8, 0)], :first, 0)
  expect border.line == upright(6) and border.weight == 0
  expect border.misplaced == Positions { first: [2], second: [] }
}

test "a cap may be too large for an Int" {
  (first, second) = ([at(0, 0, Int.max_value()); 2], [at(0, 0)])
  expect capped_border(first, second, :first, (1 << 64) - 3).line == upright(1)
  expect capped_border(first, second, :first, (1 << 64) - 2).line == upright(-1)
  expect capped_border(first, second, :first, i128.max_value()).line == upright(-1)
}

expect Cap.of(-1) is none and Cap.of(0) == 0

fn interleaved() -> (List<Point>, List<Point>) {
  (List.filled_by(1000, i => at(4 * i + 2, 0)), List.filled_by(1000, i => at(4 * i, 0)))
}

test "a cap picks one of a thousand equally light lines" {
  (first, second) = interleaved()
  border = capped_border(first, second, :first, 50)
  expect border.line == Line { a: -1, b: 0, c: -201 } and shares(border) == (50, 949, 999)
}

test "a capped border agrees with the model, on a small grid or a stretched one" (seed: u32) {
  var rng = random.new(seed)
  size = rng.between(1, 6)
  first = scatter(edit rng, 12, size)
  second = scatter(edit rng, 12, size, left: rng.below(size))
  possible = outcomes(first, second)
  for group in Group.all {
    cap = rng.below(12)
    best = match group {
      :first => possible.filter(o => o.0 <= cap).min_by(o => (o.1, o.0, o.2))
      :second => possible.filter(o => o.1 <= cap).min()
    }

    (first_weight, second_weight, count) = best else panic("some line meets every cap")
    border = capped_border(first, second, group, cap)
    expect shares(border) == (first_weight, second_weight, count)
    expect_centered(border.line, first, second)

    scale: i128 = 1 << 61
    expect shares(capped_border(stretched(first), stretched(second), group, cap * scale))
      == (first_weight * scale, second_weight * scale, count)
  }
}

fn step(first_weight: i128, second_weight: i128, count: Int, line: Line) -> Step {
  Step { first_weight, second_weight, count, line }
}

test "the trade-off has a step that no weighting of the groups would pick" {
  (first, second) = alternating()
  expect trade_off(first, second)
    == [step(0, 6, 2, upright(9)), step(3, 4, 2, upright(5)), step(5, 0, 2, upright(1))]
}

test "the steps' lines may lean different ways" {
  expect trade_off([at(0, 0, 4), at(8, 8)], [at(0, 8, 2), at(8, 0, 3)])
    == [step(0, 2, 1, Line { a: 1, b: -1, c: 4 }), step(1, 0, 1, Line { a: 1, b: 1, c: 4 })]
}

test "there's one step if nothing has to be misplaced" {
  expect trade_off([at(0, 0), at(0, 4)], [at(6, 2)]) == [step(0, 0, 0, upright(3))]
  expect trade_off([], [at(1, 2)]) == [step(0, 0, 0, upright(0))]
  expect trade_off([], []) == [step(0, 0, 0, upright(0))]
}

test "no step splits repeats" {
  expect trade_off([at(3, 3); 2], [at(3, 3, 5)])
    == [step(0, 5, 1, upright(4)), step(2, 0, 2, upright(2))]
}

test "a step misplaces as few points of no weight as it can" {
  expect trade_off([at(0, 0), at(4, 0, 0), at(10, 0, 0)], [at(8, 0)]) == [step(0, 0, 1, upright(6))]
}

test "a step's weight may be too large for an Int" {
  expect trade_off([at(0, 0, Int.max_value()); 2], [at(0, 0)])
    == [step(0, 1, 1, upright(1)), step((1 << 64) - 2, 0, 2, upright(-1))]
}

test "a thousand equally light lines are a thousand steps" {
  (first, second) = interleaved()
  expect trade_off(first, second)
    == List.filled_by(1000, k => step(k, 999 - k, 999, Line { a: -1, b: 0, c: -(4 * k + 1) }))
}

// Returns what each step says, after checking that its line does misplace that.
fn checked_steps(steps: [Step], first: [Point], second: [Point]) -> List<(i128, i128, Int)> {
  said = steps.map(s => (s.first_weight, s.second_weight, s.count))
  expect said == steps.map(s => shares(Border.along(s.line, first, second)))
  said
}

test "the trade-off agrees with the model, on a small grid or a stretched one" (seed: u32) {
  var rng = random.new(seed)
  size = rng.between(1, 6)
  first = scatter(edit rng, 15, size)
  second = scatter(edit rng, 15, size, left: rng.below(size))
  expected = unbeaten(first, second).map(o => (i128(o.0), i128(o.1), o.2))
  steps = trade_off(first, second)
  expect checked_steps(steps, first, second) == expected
  for s in steps { expect_centered(s.line, first, second) }

  (far_first, far_second) = (stretched(first), stretched(second))
  expect checked_steps(trade_off(far_first, far_second), far_first, far_second)
    == expected.map(o => (o.0 * (1 << 61), o.1 * (1 << 61), o.2))
}

test "the best border and each capped one are steps" (first: List<Point>, second: List<Point>) {
  steps = checked_steps(trade_off(first, second), first, second)
  expect steps.has(shares(best_border(first, second)))
  for s in steps {
    expect shares(capped_border(first, second, :first, s.0)) == s
    expect shares(capped_border(first, second, :second, s.1)) == s
  }
}

// This takes a moment, and would run out of time if each step's line went through every repeat.
test "the trade-off is quick if there are few places, however often they're repeated" {
  (first, second) = interleaved()
  steps = trade_off(first.flat_map(p => [p; 500]), second.flat_map(q => [q; 500]))
  expect steps == trade_off(first, second).map(s => {
    step(500 * s.first_weight, 500 * s.second_weight, 500 * s.count, s.line)
  })
}

// Checks the line of every call, for groups that a line separates.
fn expect_every_line(first: [Point], second: [Point], line: Line) {
  expect strip_of(first, second).map(widest => widest.middle()) == line
  expect best_border(first, second).line == line
  for group in Group.all {
    for cap in [0, 1, 100] { expect capped_border(first, second, group, cap).line == line }
  }

  expect trade_off(first, second) == [step(0, 0, 0, line)]
}

test "an upright line moves off a half toward the first group, and its strip stays" {
  (left, right) = ([at(0, 0), at(0, 4)], [at(7, 2)])
  :apart(widest, holders) = separate(left, right) else panic("not apart")
  expect widest == Strip { a: 1, b: 0, low: 0, high: 7 } and widest.width() == 7.0
  expect holders == Positions { first: [0, 1], second: [0] }
  expect_every_line(left, right, upright(3))
  expect_every_line(right, left, Line { a: -1, b: 0, c: -4 })
}

test "a level line moves toward the first group at negative coordinates too" {
  (lower, upper) = ([at(0, -9), at(4, -9)], [at(2, -4)])
  expect_every_line(lower, upper, Line { a: 0, b: 1, c: -7 })
  expect_every_line(upper, lower, Line { a: 0, b: -1, c: 6 })
}

test "a line moves in a strip that spans the range" {
  expect_every_line([at(-max_coordinate, 0)], [at(max_coordinate - 1, 0)], upright(-1))
}

test "lines between overlapping groups move too, and misplace what they did" {
  first = [at(0, 0, 9), at(6, 0, 2), at(14, 0, 3)]
  second = [at(3, 0, 4), at(9, 0, 2), at(19, 0, 9)]
  expect trade_off(first, second)
    == [step(0, 6, 2, upright(16)), step(3, 4, 2, upright(7)), step(5, 0, 2, upright(1))]

  best = best_border(first, second)
  expect best.line == upright(1) and best.misplaced == Positions { first: [1, 2], second: [] }
  expect separate(first, second) is :overlapping(_, border) and border == best

  within = capped_border(first, second, :first, 4)
  expect within.line == upright(7) and within.misplaced == Positions { first: [2], second: [0] }
}

test "slanted lines, and those on a whole number, don't move" {
  expect_every_line([at(0, 0), at(0, 4)], [at(6, 2)], upright(3))
  expect_every_line([at(0, 0)], [at(3, 6)], Line { a: 2, b: 4, c: 15 })
  expect best_border([], [at(1, 2)]).line == upright(0)
}

test "a line of my own doesn't move" {
  own = Line { a: 2, b: 0, c: 7 }
  border = Border.along(own, [at(3, 0)], [at(9, 0)])
  expect border.line == own and shares(border) == (0, 0, 0)
}

test "a line doesn't move onto a point, even one of no weight" {
  (weight, half) = (each(0, 1), Line { a: 2, b: 0, c: 7 })
  expect_every_line([at(3, 0, weight)], [at(4, 0)], half)
  expect_every_line([at(0, -3, weight)], [at(0, -4)], Line { a: 0, b: -2, c: 7 })

  (first, second) = ([at(0, 0, 5), at(3, 0, weight), at(9, 0)], [at(4, 0, 5)])
  expect best_border(first, second).line == half
  expect capped_border(first, second, :second, 0).line == half
  expect trade_off(first, second).last() == step(1, 0, 1, half)
}

test "thresholds on a single reading agree with the model" (seed: u32) {
  var rng = random.new(seed)
  is_level = rng.below(2) == 0
  readings = List.filled_by(rng.between(2, 6), _ => {
    reading = rng.between(-7, 7)
    if is_level { at(0, reading, rng.below(4)) } else { at(reading, 0, rng.below(4)) }
  })

  (first, second) = (readings[..readings.size / 2], readings[readings.size / 2..])
  steps = trade_off(first, second)
  expect checked_steps(steps, first, second)
    == unbeaten(first, second).map(o => (i128(o.0), i128(o.1), o.2))
  expect_centered(best_border(first, second).line, first, second)
  for s in steps {
    expect_centered(s.line, first, second)
    expect_centered(capped_border(first, second, :first, s.first_weight).line, first, second)
  }
}

fn level_at(y: Int) -> Line { Line { a: 0, b: 1, c: y } }

test "readings in y get a level line that keeps only the first group" {
  (first, second) = ([at(0, 0), at(0, 10)], [at(0, 5), at(0, 10)])
  expect trade_off(first, second) == [step(0, 2, 2, level_at(11)), step(1, 0, 1, level_at(2))]
  expect capped_border(first, second, :first, 0).line == level_at(11)

  border = best_border([at(5, -4), at(5, 8)], [at(5, 2, weight: 0)])
  expect border.line == level_at(9) and border.misplaced == Positions { first: [], second: [0] }
}

test "readings in y get a level line when a group is empty" {
  readings = [at(5, -4), at(5, 8)]
  expect best_border([], readings).line == level_at(-5)
  expect capped_border(readings, [], each(Group.all), 0).line == level_at(9)
  expect trade_off([], readings) == [step(0, 0, 0, level_at(-5))]
}

test "a line that keeps one group is upright for readings in x, or all at one place" {
  expect best_border([at(5, 2, weight: 2)], [at(5, 2)]).line == upright(6)
  expect trade_off([at(0, 0), at(10, 0)], [at(5, 0), at(10, 0)])[0] == step(0, 2, 2, upright(11))
  expect best_border([at(0, 3)], [at(0, 4)]).line == Line { a: 0, b: 2, c: 7 }
}

test "every line that's chosen for readings in y is level" (seed: u32, x: Coordinate) {
  var rng = random.new(seed)
  var readings = List.filled_by(rng.below(8), _ => at(x, rng.between(-7, 7), rng.below(4)))
  readings.extend([at(x, rng.between(-7, -1), rng.below(4)), at(x, rng.below(7), rng.below(4))])
  rng.shuffle(edit readings)
  size = rng.below(readings.size + 1)
  (first, second) = (readings[..size], readings[size..])

  expect best_border(first, second).line.a == 0
  expect trade_off(first, second).all(s => s.line.a == 0)
  for group in Group.all {
    expect capped_border(first, second, group, rng.below(9)).line.a == 0
  }
}

test "a heavy stray is kept, if that costs less" {
  border = best_border([at(0, 0), at(0, 4), at(9, 2, 5)], [at(6, 2, 3), at(8, 0)])
  expect border.line == Line { a: -2, b: -9, c: -33 } and border.weight == 1
  expect border.misplaced == Positions { first: [0], second: [] }
}
