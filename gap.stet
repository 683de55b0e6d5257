// Finds the widest strip between two groups, or a few points that show there's none.
//
// Two or three points hold the widest strip. So we take the strip that some few points hold, add
// the point that intrudes on it most, and solve those four or fewer by trying each subset. Each
// round makes the strip narrower, so none comes twice, and the search ends when no point intrudes
// or the few overlap. No hull is ever built.

part proofs/gap, proofs/midline, proofs/rounds, proofs/triangle

must only panic explicitly

import ./loss { errors_of, is_tight, kept_first, kept_second }
import ./overlap { hulls_meet, is_overlap, no_line_divides_hulls_that_meet }
import ./plane {
  AnyLine, AnyVector, Axis, Line, Point, Vector, are_distinct, covers, divides, level, reading_axis,
  scaling_keeps_sign, turning_keeps_signs, vary_only_in_y, vector,
}
import ./positions { Positions, are_all_subsets, are_chosen_from, are_in, pick, picked }
import ./strip { AnyStrip, Strip, held_by, pinned_strip_is_found, widest_is_unique }

// Either the widest strip and the two or three points that hold it, or at most four points whose
// hulls meet.
pub type Gap = apart(Strip, Positions) | overlapping(Positions)

internal fn find(first: [Point], second: [Point]) -> Gap {
  require first.size > 0, second.size > 0
  claim match result {
    :apart(strip, holders) =>
      strip.lies_between(first, second) and holds(holders, strip, first, second)
    :overlapping(witness) => shows_overlap(witness, first, second)
  }

  claim terminates
  claim never panics

  var few = Positions { first: [0], second: [0] }
  spec var limit = above_every_rank()
  proof pair_has_solution(few, first, second)
  loop {
    // Some of the few overlap or hold a strip, and that strip is narrower than the last one.
    invariant has_solution(few, first, second)
    invariant limit >= 0 and ranks_below(limit, few, first, second)
    decreases limit

    gap = gap_among(few, first, second)
    :apart(strip, holders) = gap else return gap
    few = copy holders
    intruder = worst_intruder(strip, first, second)
    match intruder {
      :first(position) => few.first.push(position)
      :second(position) => few.second.push(position)
      :nobody => return gap
    }

    proof next_round_has_solution(strip, holders, intruder, few, first, second)
    proof intruder_narrows(strip, holders, few, first, second)
    spec limit = width_rank(strip)
  }
}

// Returns a line that separates the groups, if there is one. It's the middle of the widest strip,
// or if a group is empty, a threshold on the axis that's one unit outside the other.
internal fn line_between(first: [Point], second: [Point], axis: Axis) -> Line? {
  claim match result {
    some(line) => divides(line, first, second) and runs_midway(line, first, second, axis)
    none => every line: AnyLine { not line.divides(first, second) }
  }

  if first.is_empty() {
    lowest = second.min_by(point => axis.reading(point)) else return axis.threshold(0)
    return axis.threshold(axis.reading(lowest) - 1)
  }

  if second.is_empty() {
    highest = first.max_by(point => axis.reading(point)) else panic("the first group has points")
    return axis.threshold(axis.reading(highest) + 1)
  }

  match find(first, second) {
    :apart(strip, _) => strip.middle()
    :overlapping(witness) => {
      proof overlap_rules_out_lines(witness, first, second)
      none
    }
  }
}

// Solves the problem for just a few of the points.
fn gap_among(few: Positions, first: [Point], second: [Point]) -> Gap {
  proved require has_solution(few, first, second)
  claim match result {
    :apart(strip, holders) => holds(holders, strip, first, second)
      and lies_between_few(strip, few, first, second)
      and strip.as_any().is_pinned_by(picked(first, holders.first), picked(second, holders.second))
    :overlapping(witness) => shows_overlap(witness, first, second)
  }

  claim never panics

  (few_first, few_second) = (pick(first, few.first), pick(second, few.second))
  subsets = few.subsets()
  for i, subset in subsets {
    invariant every tried in subsets[..i] { not is_solution(tried, few, first, second) }

    (some_first, some_second) = (pick(first, subset.first), pick(second, subset.second))
    proof positions.distinct_are_in_order(subset, first, second)
    if is_overlap(some_first, some_second) {
      proof overlap.overlap_is_mutual_and_distinct(some_first, some_second)
      return :overlapping(subset)
    }

    strip = held_by(some_first, some_second) else continue
    if worst_intruder(strip, few_first, few_second) is :nobody { return :apart(strip, subset) }
  }

  proof some_subset_is_solution(subsets, few, first, second)
  panic("any two groups either overlap or hold a strip")
}

type Intruder = first(Size) | second(Size) | nobody

// Returns the point that's farthest past its own edge of the strip.
fn worst_intruder(strip: Strip, first: [Point], second: [Point]) -> Intruder {
  claim (result is :nobody) == strip.lies_between(first, second)
  claim result.intrudes_on(strip, first, second)

  normal = Vector { x: strip.a, y: strip.b }
  var worst = Intruder.nobody, worst_depth: i128 = 0
  for position, point in first {
    invariant (worst is :nobody) == (worst_depth == 0) and worst_depth >= 0

    // Nobody has been named so long as every point so far is clear of the strip.
    invariant (worst is :nobody)
      == every p in first[..position] { level(strip.a, strip.b, p) <= strip.low }

    depth = normal.level(point) - strip.low
    if depth > worst_depth { (worst, worst_depth) = (:first(position), depth) }
  }

  for position, point in second {
    invariant (worst is :nobody) == (worst_depth == 0) and worst_depth >= 0
    invariant (worst is :nobody) == strip.lies_between(first, second[..position])

    depth = strip.high - normal.level(point)
    if depth > worst_depth { (worst, worst_depth) = (:second(position), depth) }
  }

  worst
}

spec fn Intruder.intrudes_on(self, strip: Strip, first: [Point], second: [Point]) -> Bool {
  match self {
    :first(i) => i < first.size and level(strip.a, strip.b, first[i]) > strip.low
    :second(j) => j < second.size and level(strip.a, strip.b, second[j]) < strip.high
    :nobody => true
  }
}

spec fn lies_between_few(strip: Strip, few: Positions, first: [Point], second: [Point]) -> Bool {
  require few.are_within(first, second)

  (every i in few.first { level(strip.a, strip.b, first[i]) <= strip.low })
    and every j in few.second { level(strip.a, strip.b, second[j]) >= strip.high }
}

pub spec fn holds(holders: Positions, strip: Strip, first: [Point], second: [Point]) -> Bool {
  2 <= holders.first.size + holders.second.size <= 3
    and are_in(holders.first, first)
    and are_in(holders.second, second)
    and holders.are_in_order()
    and strip.is_held_by(picked(first, holders.first), picked(second, holders.second))
    and strip.is_in_lowest_terms()
}

// The line is the middle of the widest strip, which `Strip.middle` may put on a whole number. If a
// group is empty, it's upright for the x axis and level for y, and one unit outside the other.
pub spec fn runs_midway(line: Line, first: [Point], second: [Point], axis: Axis) -> Bool {
  if first.is_empty() or second.is_empty() {
    (a, b) = if axis == :x { (1, 0) } else { (0, 1) }
    if line.a != a or line.b != b { return false }
    if first.is_empty() and second.is_empty() { return line.c == 0 }
    return any point in first + second {
      level(a, b, point) == line.c - 1 or level(a, b, point) == line.c + 1
    }
  }

  any widest: Strip {
    widest.lies_between(first, second)
      and widest.has_no_wider_between(first, second)
      and widest.is_in_lowest_terms()
      and line == widest.middle()
  }
}

// No point is on the line, and it runs midway between the points that it keeps.
pub spec fn is_centered(line: Line, first: [Point], second: [Point]) -> Bool {
  axis = reading_axis(first, second)
  (every point in first + second { level(line.a, line.b, point) != line.c })
    and runs_midway(
      line,
      kept_first(line.as_any(), first),
      kept_second(line.as_any(), second),
      axis,
    )
}

pub spec fn shows_overlap(witness: Positions, first: [Point], second: [Point]) -> Bool {
  witness.first.size + witness.second.size <= 4
    and are_in(witness.first, first)
    and are_in(witness.second, second)
    and witness.are_in_order()
    and hulls_meet(picked(first, witness.first), picked(second, witness.second))
}

internal proof fn overlap_rules_out_lines(witness: Positions, first: [Point], second: [Point]) {
  require shows_overlap(witness, first, second)
  claim every line: AnyLine { not line.divides(first, second) } by {
    no_line_divides_hulls_that_meet(
      picked(first, witness.first),
      picked(second, witness.second),
      line,
    )
  }
}
