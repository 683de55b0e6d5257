// Separates two groups of points in the plane by the widest empty strip, or shows why no line can
// and finds one that leaves the least weight misplaced, in all or within a cap on one group. All
// the arithmetic is exact.

pub module

import ./border
import ./capped
import ./gap { holds, is_centered, shows_overlap }
import ./least_loss
import ./loss { errors_of, is_best_within }
import ./plane { Axis, divides }
import ./positions
import ./staircase { are_in_order, are_true, cover_every_line }
import ./strays
import ./strip

pub const max_coordinate = plane.max_coordinate

pub type Coordinate = plane.Coordinate
pub type Weight = plane.Weight
pub type Point = plane.Point
pub type Line = plane.Line
pub type Group = plane.Group
pub type Side = plane.Side
pub type Strip = strip.Strip
pub type Positions = positions.Positions
pub type Gap = gap.Gap
pub type Border = border.Border
pub type Cap = capped.Cap
pub type Step = staircase.Step

// These are only for claims.
pub type AnyLine = plane.AnyLine
pub type AnyStrip = strip.AnyStrip
pub type Errors = loss.Errors
pub type Loss = loss.Loss

// Says which group had no points. No strip is widest then, since nothing stops one from growing.
pub type EmptyGroup = first | second

EmptyGroup is Shown {
  fn text(self) -> Text { "the {@name} group has no points, so no strip is widest" }
}

pub type Separation =
  // The widest empty strip, and the two or three points that hold it.
  | apart(Strip, Positions)
  // At most four points whose hulls meet, and the line that misplaces the least weight.
  | overlapping(Positions, Border)

// Does the whole job: returns what `widest_strip` does, and if the groups overlap, what
// `best_border` does too.
pub fn separate(first: [Point], second: [Point]) -> Separation fails EmptyGroup {
  claim fails == (first.is_empty() or second.is_empty())
  claim (fails :first) == first.is_empty()
  claim if succeeds {
    match result {
      :apart(widest, holders) => is_widest(widest, holders, first, second)
      :overlapping(witness, best) =>
        is_refusal(witness, first, second) and is_best_border(best, first, second)
    }
  }

  claim terminates

  match widest_strip(first, second) {
    :apart(widest, holders) => :apart(widest, holders)
    :overlapping(witness) => :overlapping(witness, best_border(first, second))
  }
}

// Returns the widest empty strip between the groups, or else a few points which show that no line
// separates them. It ignores weights, and takes some passes over the points.
pub fn widest_strip(first: [Point], second: [Point]) -> Gap fails EmptyGroup {
  claim fails == (first.is_empty() or second.is_empty())
  claim (fails :first) == first.is_empty()
  claim if succeeds {
    match result {
      :apart(widest, holders) => is_widest(widest, holders, first, second)
      :overlapping(witness) => is_refusal(witness, first, second)
    }
  }

  claim terminates
  claim never panics

  if first.is_empty() { fail :first }
  if second.is_empty() { fail :second }

  found = gap.find(first, second)
  if found is :overlapping(witness) {
    proof gap.overlap_rules_out_lines(witness, first, second)
  }

  found
}

// Returns a line that misplaces the least weight, and of those, the fewest points. It runs down the
// middle of the widest strip between the points that it keeps, and no point is on it. If it's
// upright or level, it's put on a whole number as `Strip.middle` says. Either group may be empty.
// If it keeps only one group, it's upright, or level if the points differ in y and not in x.
//
// If the groups overlap, its time grows as m·n log n, for n distinct places, where the group
// with fewer places has m. If the points weigh 1 and it need misplace no more than five, it takes
// some dozens of passes over them. If all have the same x, or all the same y, it takes one sort.
pub fn best_border(first: [Point], second: [Point]) -> Border {
  claim is_best_border(result, first, second)
  claim every line: AnyLine {
    if line.divides(first, second) { divides(result.line, first, second) }
  }

  claim terminates

  line = dividing_line(first, second)
    else strays.best_line(first, second)
    else least_loss.fast_line(first, second)
  Border.along(line, first, second)
}

// Returns a line that misplaces at most `cap` of one group's weight. Within that, it misplaces the
// least of the other group's, then the least of that group's, and then the fewest points. It's
// centered as the best border is, and takes about m·n log n time too. Either group may be empty.
pub fn capped_border(first: [Point], second: [Point], group: Group, cap: Cap) -> Border {
  claim is_capped_border(result, first, second, group, cap)
  claim terminates
  claim never panics

  line = dividing_line(first, second) else capped.best_line(first, second, group, cap)
  Border.along(line, first, second)
}

// Returns a step for each pair of misplaced weights that some line gives and no line beats, in
// rising order of the first group's weight. A step's line misplaces the fewest points that its pair
// allows, and is centered as the best border is. Either group may be empty.
//
// It takes about as long as a capped border, and then about √n more for each step.
pub fn trade_off(first: [Point], second: [Point]) -> List<Step> {
  claim is_trade_off(result, first, second)
  claim terminates
  claim never panics

  line = dividing_line(first, second) else return staircase.steps(first, second)
  [Step { first_weight: 0, second_weight: 0, count: 0, line }]
}

// A line that misplaces nothing is best for every purpose, and takes no rotations to find.
fn dividing_line(first: [Point], second: [Point]) -> Line? {
  claim match result {
    some(line) => divides(line, first, second)
      and errors_of(line.as_any(), first, second) == loss.no_errors()
      and is_centered(line, first, second)
    none => every line: AnyLine { not line.divides(first, second) }
  }

  claim never panics

  line = try gap.line_between(first, second, Axis.of_readings(first, second))
  proof loss.dividing_is_best(line.as_any(), first, second)
  line
}

pub spec fn is_widest(widest: Strip, holders: Positions, first: [Point], second: [Point]) -> Bool {
  widest.lies_between(first, second)
    and divides(widest.middle(), first, second)
    and widest.has_no_wider_between(first, second)
    and holds(holders, widest, first, second)
}

pub spec fn is_refusal(witness: Positions, first: [Point], second: [Point]) -> Bool {
  shows_overlap(witness, first, second) and every line: AnyLine { not line.divides(first, second) }
}

pub spec fn is_best_border(best: Border, first: [Point], second: [Point]) -> Bool {
  best.matches(first, second)
    and best.is_least(first, second)
    and is_centered(best.line, first, second)
}

pub spec fn is_capped_border(
  found: Border,
  first: [Point],
  second: [Point],
  group: Group,
  cap: Int,
) -> Bool {
  found.matches(first, second)
    and found.errors() == errors_of(found.line.as_any(), first, second)
    and is_best_within(found.line.as_any(), first, second, group, cap)
    and is_centered(found.line, first, second)
}

pub spec fn is_trade_off(steps: [Step], first: [Point], second: [Point]) -> Bool {
  are_true(steps, first, second) and are_in_order(steps) and cover_every_line(steps, first, second)
}
