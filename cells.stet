// Sorts points into small cells, so that a search near a line can pass over most of them.

part proofs/cells

must not panic

import ./plane { HalfPlane, Offset, Point, Vector, level, vector }

// Some points that are close together. Each is at most `slack` above or below the segment from
// `start` to `end`, which are two of them. Unlike a box, that fits a slanted streak closely too.
type Cell { points: List<Point>, start: Point, end: Point, slack: Offset }
  claim every point in @points { is_near_segment(point, @start, @end, @slack) }

fn Cell.of(points: [Point]) -> Cell {
  proved require points.size > 0
  claim result.points == points

  var start = points[0], end = points[0]
  for i, point in points {
    invariant every seen in points[..i] { is_between(seen, start, end) }

    if (point.x, point.y) < (start.x, start.y) { start = point }
    if (point.x, point.y) > (end.x, end.y) { end = point }
  }

  var slack: Offset = 0
  for i, point in points {
    invariant slack >= 0 and every seen in points[..i] { is_near_segment(seen, start, end, slack) }

    slack = max(slack, slack_for(point, start, end))
    proof more_slack_will_do(points[..i + 1], start, end, slack)
  }

  Cell { points: copy points, start, end, slack }
}

// Returns how far a point is above or below the segment, rounded up.
fn slack_for(point: Point, start: Point, end: Point) -> Offset {
  proved require is_between(point, start, end)
  claim result >= 0 and is_near_segment(point, start, end, result)

  along = start.to(end)
  if along.x == 0 { return 0 }
  proof height_is_in_range(point, start, end)
  Int((along.cross(start.to(point)).abs() + along.x - 1) / along.x)
}

// Is true only if all of the cell's points are in the half-plane.
fn Cell.is_inside(self, half: HalfPlane) -> Bool {
  claim if result {
    every point in @points { half.has(point) }
  }

  proof levels_are_bounded(self, half.normal)
  max(half.normal.level(@start), half.normal.level(@end)) + i128(half.normal.y.abs()) * @slack
    <= half.edge
}

internal type Cells { cells: List<Cell> }

// Cuts the points into upright slabs, and each slab into cells, so that a line meets few of them.
internal fn Cells.of(points: [Point]) -> Cells {
  claim result.hold(points)

  if points.is_empty() { return Cells { cells: [] } }

  // A search looks at every cell, and at the points in some. These sizes keep both jobs small.
  cell_size = points.size.isqrt() / 2 + 1
  slab_size = cell_size * ((points.size / cell_size).isqrt() + 1)

  // The cuts within a slab follow the points' trend, or each cell of a streak would span its width.
  by_x = points.sorted_by(point => (point.x, point.y))
  origin = by_x[by_x.size / 4]
  trend = origin.to(by_x[by_x.size - 1 - by_x.size / 4])
  slabs = runs(by_x, slab_size)
  var all = Cells { cells: [] }
  for i, slab in slabs {
    invariant every point: Point { all.has(point) == is_in_some(point, slabs[..i]) }

    all.add(slab.sorted_by(point => trend.cross(origin.to(point))), cell_size)
  }

  all
}

// Adds a cell for each run of the points.
fn Cells.add(edit self, points: [Point], size: Int) {
  proved require size > 0
  claim every point: Point { @has(point) == ((old self).has(point) or points.has(point)) }

  for run in runs(points, size) { @cells.push(Cell.of(run)) }
}

fn runs(points: [Point], size: Int) -> List<List<Point>> {
  proved require size > 0
  claim every run in result { run.size > 0 }
  claim every point: Point { is_in_some(point, result) == points.has(point) }

  var found = List<List<Point>>(), start = 0
  while start < points.size {
    end = start + min(size, points.size - start)
    found.push(copy points[start..end])
    start = end
  }

  found
}

// Returns the points that are in `within`, and aren't in `excluded`.
internal fn Cells.between(self, within: HalfPlane, excluded: HalfPlane) -> List<Point> {
  claim every point: Point {
    result.has(point) == (@has(point) and within.has(point) and not excluded.has(point))
  }

  outside = within.opposite()
  var found = List<Point>()
  for cell in @cells {
    if cell.is_inside(outside) or cell.is_inside(excluded) { continue }
    for point in cell.points {
      if within.has(point) & (not excluded.has(point)) { found.push(point) }
    }
  }

  found
}

// Returns some of the points that are in the half-plane. They're the ones nearest its edge, and
// there's at least one that's off the edge, if the half-plane has any such point.
internal fn Cells.near_edge(self, half: HalfPlane) -> List<Point> {
  claim every point in result { @has(point) and half.has(point) }

  var nearest = HalfPlane.nowhere(half.normal)
  for cell in @cells {
    for point in [cell.start, cell.end] {
      value = half.normal.level(point)
      if (value < half.edge) & (value > nearest.edge) { nearest.edge = value - 1 }
    }
  }

  @between(half, nearest)
}

internal spec fn Cells.has(self, point: Point) -> Bool {
  any cell in @cells { cell.points.has(point) }
}

internal spec fn Cells.hold(self, points: [Point]) -> Bool {
  every point: Point { @has(point) == points.has(point) }
}
