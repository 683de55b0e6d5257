// Shows that a cell's segment and slack bound the levels of all its points.

part of cells

// In order of x, and then of y.
spec fn is_between(point: Point, start: Point, end: Point) -> Bool {
  (start.x < point.x or (start.x == point.x and start.y <= point.y))
    and (point.x < end.x or (point.x == end.x and point.y <= end.y))
}

spec fn is_near_segment(point: Point, start: Point, end: Point, slack: Int) -> Bool {
  room = slack * (end.x - start.x)
  slack >= 0
    and is_between(point, start, end)
    and -room <= vector(start, end).cross(vector(start, point)) <= room
}

proof fn more_slack_will_do(points: [Point], start: Point, end: Point, more: Int) {
  claim every point in points {
    every slack: Int {
      if slack <= more and is_near_segment(point, start, end, slack) {
        is_near_segment(point, start, end, more)
      }
    }
  }
}

// The segment's height at the point is a weighted mean of its ends' heights.
proof fn height_is_in_range(point: Point, start: Point, end: Point) {
  require is_between(point, start, end)
  claim is_near_segment(point, start, end, 2 * plane.max_coordinate)

  prove vector(start, end).cross(vector(start, point))
    == (end.x - point.x) * (point.y - start.y) + (point.x - start.x) * (point.y - end.y)
}

proof fn level_is_bounded(point: Point, start: Point, end: Point, slack: Int, a: Int, b: Int) {
  require is_near_segment(point, start, end, slack)
  claim level(a, b, point) <= max(level(a, b, start), level(a, b, end)) + max(b, -b) * slack

  if start.x < end.x {
    (width, height) = (end.x - start.x, vector(start, end).cross(vector(start, point)))
    prove level(a, b, point) * width
      == level(a, b, start) * (end.x - point.x)
        + level(a, b, end) * (point.x - start.x)
        + b * height
    prove b * height <= max(b, -b) * slack * width
  }
}

proof fn levels_are_bounded(cell: Cell, normal: Vector) {
  claim every point in cell.points {
    normal.level(point)
      <= max(normal.level(cell.start), normal.level(cell.end)) + normal.y.abs() * cell.slack
  } by {
    level_is_bounded(point, cell.start, cell.end, cell.slack, normal.x, normal.y)
  }
}

spec fn is_in_some(point: Point, lists: [List<Point>]) -> Bool {
  any list in lists { list.has(point) }
}
