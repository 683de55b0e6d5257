// Turns a split or a line that a search has chosen into the line that the caller gets, which runs
// midway between the points that it keeps.
//
// `of_split` and `of_line` center one line, by some passes over the points. A `Batch` gives the
// same lines for many splits, and looks only at the points near each.

part proofs/centering

import ./cells { Cells }
import ./cost { Cost }
import ./gap { is_centered, is_midline, runs_midway }
import ./loss { errors_of, is_tight, kept_first, kept_second }
import ./places { places_of }
import ./plane { AnyLine, Axis, Group, HalfPlane, Line, Point, Vector, covers, divides, level }
import ./positions { Positions }
import ./split { Kept, Split, split_is_a_line }
import ./strip { AnyStrip, Strip }

// Centers the split that a search chose as its best.
internal fn of_split<C: Cost>(split: Split<C>, first: [Point], second: [Point]) -> Line {
  proved require split.has_direction()

  // This is an `if` and not a `proved require`, which would stop the proof that the best border
  // never panics.
  claim if is_tight(split.as_line(), first, second) {
    stands_in_for(result, split.as_line(), first, second)
  }

  claim never panics

  line = midline_of(split, first, second)
  prove if is_tight(split.as_line(), first, second) {
    stands_in_for(line, split.as_line(), first, second)
  } by {
    gap.midline_errs_alike(line, split.as_line(), first, second)
  }

  line
}

// Centers a best line that was found from only some of the points.
internal fn of_line(rough: Line, first: [Point], second: [Point]) -> Line {
  proved require is_tight(rough.as_any(), first, second)
  claim stands_in_for(result, rough.as_any(), first, second)
  claim never panics

  kept = Kept {
    first: first.filter(point => rough.side(point) == :first),
    second: second.filter(point => rough.side(point) == :second),
  }

  line = midway_between(kept, Axis.of_readings(first, second))
  proof gap.midline_errs_alike(line, rough.as_any(), first, second)
  line
}

// The line is centered, and misplaces what the rough one does.
internal spec fn stands_in_for(
  line: Line,
  rough: AnyLine,
  first: [Point],
  second: [Point],
) -> Bool {
  is_centered(line, first, second)
    and errors_of(line.as_any(), first, second) == errors_of(rough, first, second)
}

fn midline_of<C: Cost>(split: Split<C>, first: [Point], second: [Point]) -> Line {
  proved require split.has_direction()
  claim is_midline(result, split.as_line(), first, second)
  claim never panics

  kept = split.kept(first, second)
  midway_between(kept, Axis.of_readings(first, second))
}

fn midway_between(kept: Kept, axis: Axis) -> Line {
  proved require any line: AnyLine { line.divides(kept.first, kept.second) }
  claim divides(result, kept.first, kept.second)
    and runs_midway(result, kept.first, kept.second, axis)
  claim never panics

  gap.line_between(kept.first, kept.second, axis)
    else panic("a line separates the points that it keeps")
}

// What's worked out once for many splits of the same points. It has each group's places, since
// repeats make no difference to a line, and their cells if those pay.
internal type Batch {
  internal readonly first: List<Point>,
  internal readonly second: List<Point>,
  cells: (Cells, Cells)?,
}
  claim if @cells is some(cells) { cells.0.hold(@first) and cells.1.hold(@second) }

internal fn Batch.new(first: [Point], second: [Point], line_count: Size) -> Batch {
  claim covers(result.first, first) and covers(first, result.first)
  claim covers(result.second, second) and covers(second, result.second)
  claim never panics

  (first_places, second_places) = (without_repeats(first), without_repeats(second))

  // Cells take as long to make as a dozen lines do without them, and gain nothing on a few places.
  do_cells_pay = line_count > 20 and first_places.size + second_places.size > 500
  cells = if do_cells_pay { (Cells.of(first_places), Cells.of(second_places)) } else { none }
  Batch { first: first_places, second: second_places, cells }
}

fn without_repeats(points: [Point]) -> List<Point> {
  claim covers(result, points) and covers(points, result)
  claim never panics

  places_of(points).keys().map(((x, y)) => Point { x, y })
}

// Returns the line that runs midway between the points that the split keeps.
internal fn Batch.line<C: Cost>(self, split: Split<C>) -> Line {
  proved require split.has_direction()
  claim is_midline(result, split.as_line(), @first, @second)
  claim never panics

  if @cells is some(cells) and widest_kept(split, cells.0, cells.1) is some(widest) {
    proof middle_is_midline(widest, split.as_line(), cells.0, cells.1, @first, @second)
    return widest.middle()
  }

  midline_of(split, @first, @second)
}

// Returns the widest strip between the points that the split keeps, or none if it keeps only one
// group. It starts from the points nearest the split's line, and adds any that intrude.
fn widest_kept<C: Cost>(split: Split<C>, first: Cells, second: Cells) -> Strip? {
  proved require split.has_direction()
  claim if result is some(widest) { is_widest_kept(widest, split.as_line(), first, second) }
  claim never panics

  proof split_is_a_line(split)
  (first_half, second_half) = (try split.half_for(:first), try split.half_for(:second))
  var near_first = kept_among(first.near_edge(first_half), split, :first)
  var near_second = kept_among(second.near_edge(second_half), split, :second)
  if near_first.is_empty() or near_second.is_empty() { return none }

  // Each round's intruders include another of the three points that hold the strip in the end, so
  // four rounds are enough.
  for _ in 0..4 {
    invariant are_kept(near_first, near_second, split.as_line(), first, second)

    :apart(widest, holders) = gap.find(near_first, near_second) else return none
    normal = Vector { x: widest.a, y: widest.b }
    below = HalfPlane { normal, edge: widest.low }
    above = HalfPlane { normal, edge: widest.high - 1 }.opposite()
    more_first = kept_among(first.between(first_half, below), split, :first)
    more_second = kept_among(second.between(second_half, above), split, :second)
    if more_first.is_empty() and more_second.is_empty() {
      proof held_by_kept(widest, holders, near_first, near_second, split.as_line(), first, second)
      return widest
    }

    near_first.append(more_first)
    near_second.append(more_second)
  }

  none
}

fn kept_among<C: Cost>(points: [Point], split: Split<C>, group: Group) -> List<Point> {
  claim every point: Point {
    result.has(point) == (points.has(point) and split.side(point) == group)
  }

  points.filter(point => split.side(point) == group)
}
