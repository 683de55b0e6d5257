// Separates two groups of points in the plane by the widest empty strip, or shows why no line can
// and finds one that leaves the least weight misplaced. All the arithmetic is exact.

pub module

import ./border
import ./cheapest
import ./gap { holds, runs_midway, shows_overlap }
import ./loss { kept_first, kept_second }
import ./plane { divides, level }
import ./positions
import ./strip

pub const max_coordinate = plane.max_coordinate

pub type Coordinate = plane.Coordinate
pub type Weight = plane.Weight
pub type Point = plane.Point
pub type Line = plane.Line
pub type Side = plane.Side
pub type Strip = strip.Strip
pub type Positions = positions.Positions
pub type Gap = gap.Gap
pub type Border = border.Border

// These are only for claims.
pub type AnyLine = plane.AnyLine
pub type AnyStrip = strip.AnyStrip
pub type Loss = loss.Loss

// Says which group had no points. No strip is widest then, since nothing stops one from growing.
pub type EmptyGroup = first | second

EmptyGroup is Shown {
  fn text(self) -> Text { "the {@name} group has no points, so no strip is widest" }
}

pub type Separation =
  // The widest empty strip, and the two or three points that hold it.
  | apart(Strip, Positions)
  // At most four points whose hulls meet, and the line that misplaces the least weight.
  | overlapping(Positions, Border)

// Does the whole job: returns what `widest_strip` does, and if the groups overlap, what
// `best_border` does too.
pub fn separate(first: [Point], second: [Point]) -> Separation fails EmptyGroup {
  claim fails == (first.is_empty() or second.is_empty())
  claim (fails :first) == first.is_empty()
  claim if succeeds {
    match result {
      :apart(widest, holders) => is_widest(widest, holders, first, second)
      :overlapping(witness, best) =>
        is_refusal(witness, first, second) and is_best_border(best, first, second)
    }
  }

  claim terminates

  match widest_strip(first, second) {
    :apart(widest, holders) => :apart(widest, holders)
    :overlapping(witness) => :overlapping(witness, best_border(first, second))
  }
}

// Returns the widest empty strip between the groups, or else a few points which show that no line
// separates them. It ignores weights, and takes some passes over the points.
pub fn widest_strip(first: [Point], second: [Point]) -> Gap fails EmptyGroup {
  claim fails == (first.is_empty() or second.is_empty())
  claim (fails :first) == first.is_empty()
  claim if succeeds {
    match result {
      :apart(widest, holders) => is_widest(widest, holders, first, second)
      :overlapping(witness) => is_refusal(witness, first, second)
    }
  }

  claim terminates
  claim never panics

  if first.is_empty() { fail :first }
  if second.is_empty() { fail :second }

  found = gap.find(first, second)
  if found is :overlapping(witness) {
    proof gap.overlap_rules_out_lines(witness, first, second)
  }

  found
}

// Returns a line that misplaces the least weight, and of those, the fewest points. It runs down the
// middle of the widest strip between the points that it keeps, and no point is on it. Either group
// may be empty.
//
// If the groups overlap, this takes about m·n log n steps, for n distinct places, where the group
// with fewer places has m.
pub fn best_border(first: [Point], second: [Point]) -> Border {
  claim is_best_border(result, first, second)
  claim every line: AnyLine {
    if line.divides(first, second) { divides(result.line, first, second) }
  }

  claim terminates

  if gap.line_between(first, second) is some(line) {
    proof loss.dividing_is_best(line.as_any(), first, second)
    return Border.along(line, first, second)
  }

  split = cheapest.best_split(first, second)
  kept = split.kept(first, second)
  line = gap.line_between(kept.first, kept.second)
    else panic("a line separates the points that it keeps")
  proof loss.keeping_the_best_is_best(line.as_any(), split.as_line(), first, second)
  proof loss.best_touches_no_point(line.as_any(), first, second)
  Border.along(line, first, second)
}

pub spec fn is_widest(widest: Strip, holders: Positions, first: [Point], second: [Point]) -> Bool {
  widest.lies_between(first, second)
    and divides(widest.middle(), first, second)
    and widest.has_no_wider_between(first, second)
    and holds(holders, widest, first, second)
}

pub spec fn is_refusal(witness: Positions, first: [Point], second: [Point]) -> Bool {
  shows_overlap(witness, first, second) and every line: AnyLine { not line.divides(first, second) }
}

pub spec fn is_best_border(best: Border, first: [Point], second: [Point]) -> Bool {
  line = best.line.as_any()
  best.matches(first, second)
    and best.is_least(first, second)
    and (every point in first + second { level(line.a, line.b, point) != line.c })
    and runs_midway(best.line, kept_first(line, first), kept_second(line, second))
}
