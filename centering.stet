// Centers the lines of many splits of the same points, without a pass over them all for each.

part proofs/centering

import ./cells { Cells }
import ./cost { Cost }
import ./gap { is_midline }
import ./loss { kept_first, kept_second }
import ./plane { AnyLine, Group, HalfPlane, Line, Point, Vector, covers, level }
import ./positions { Positions }
import ./strip { AnyStrip, Strip }
import ./sweep { Split }

// Each group's places, since repeats make no difference to a line, and their cells if those pay.
internal type Centering {
  internal readonly first: List<Point>,
  internal readonly second: List<Point>,
  cells: (Cells, Cells)?,
}
  claim if @cells is some(cells) { cells.0.hold(@first) and cells.1.hold(@second) }

internal fn Centering.new(first: [Point], second: [Point], line_count: Size) -> Centering {
  claim covers(result.first, first) and covers(first, result.first)
  claim covers(result.second, second) and covers(second, result.second)
  claim never panics

  (first_places, second_places) = (without_repeats(first), without_repeats(second))

  // Cells take as long to make as a dozen lines do without them, and gain nothing on a few places.
  do_cells_pay = line_count > 20 and first_places.size + second_places.size > 500
  cells = if do_cells_pay { (Cells.of(first_places), Cells.of(second_places)) } else { none }
  Centering { first: first_places, second: second_places, cells }
}

fn without_repeats(points: [Point]) -> List<Point> {
  claim covers(result, points) and covers(points, result)
  claim never panics

  sweep.places_of(points).keys().map(((x, y)) => Point { x, y })
}

// Returns the line that runs midway between the points that the split keeps.
internal fn Centering.line<C: Cost>(self, split: Split<C>) -> Line {
  proved require split.has_direction()
  claim is_midline(result, split.as_line(), @first, @second)
  claim never panics

  if @cells is some(cells) and widest_kept(split, cells.0, cells.1) is some(widest) {
    proof middle_is_midline(widest, split.as_line(), cells.0, cells.1, @first, @second)
    return widest.middle()
  }

  split.line(@first, @second)
}

// Returns the widest strip between the points that the split keeps, or none if it keeps only one
// group. It starts from the points nearest the split's line, and adds any that intrude.
fn widest_kept<C: Cost>(split: Split<C>, first: Cells, second: Cells) -> Strip? {
  proved require split.has_direction()
  claim if result is some(widest) { is_widest_kept(widest, split.as_line(), first, second) }
  claim never panics

  proof sweep.split_is_a_line(split)
  (first_half, second_half) = (try split.half_for(:first), try split.half_for(:second))
  var near_first = kept_among(first.near_edge(first_half), split, :first)
  var near_second = kept_among(second.near_edge(second_half), split, :second)
  if near_first.is_empty() or near_second.is_empty() { return none }

  // Each round's intruders include another of the three points that hold the strip in the end, so
  // four rounds are enough.
  for _ in 0..4 {
    invariant are_kept(near_first, near_second, split.as_line(), first, second)

    :apart(widest, holders) = gap.find(near_first, near_second) else return none
    normal = Vector { x: widest.a, y: widest.b }
    below = HalfPlane { normal, edge: widest.low }
    above = HalfPlane { normal, edge: widest.high - 1 }.opposite()
    more_first = kept_among(first.between(first_half, below), split, :first)
    more_second = kept_among(second.between(second_half, above), split, :second)
    if more_first.is_empty() and more_second.is_empty() {
      proof held_by_kept(widest, holders, near_first, near_second, split.as_line(), first, second)
      return widest
    }

    near_first.append(more_first)
    near_second.append(more_second)
  }

  none
}

fn kept_among<C: Cost>(points: [Point], split: Split<C>, group: Group) -> List<Point> {
  claim every point: Point {
    result.has(point) == (points.has(point) and split.side(point) == group)
  }

  points.filter(point => split.side(point) == group)
}
