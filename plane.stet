// Points and lines, with exact arithmetic.

part proofs/plane

must only panic explicitly

// A line's `a` and `b` can be four times the largest coordinate, and have to fit in an Int.
pub const max_coordinate = (1 << 61) - 1

pub type Coordinate = Int where -max_coordinate <= it <= max_coordinate
pub type Weight = Int where it >= 0

// The weight is what it costs to leave this point on the wrong side.
pub data Point { x: Coordinate, y: Coordinate, weight: Weight = 1 }

// The line a * x + b * y = c. The first group belongs where a * x + b * y is less than c, and the
// second where it's greater.
pub data Line { a: Int, b: Int, c: i128 } where a != 0 or b != 0

pub type Group = first | second

internal fn Group.other(self) -> Group {
  if self == :first { :second } else { :first }
}

pub type Side = first | on_line | second

internal fn Group.side(self) -> Side {
  if self == :first { :first } else { :second }
}

// Says which group's side of the line a point is on.
pub fn Line.side(self, point: Point) -> Side {
  claim (result == :first) == (level(@a, @b, point) < @c)
  claim (result == :second) == (level(@a, @b, point) > @c)

  value = @level(point)
  if value < @c { :first } else if value > @c { :second } else { :on_line }
}

internal fn Line.level(self, point: Point) -> i128 { i128(@a) * point.x + i128(@b) * point.y }

// Says whether every point is strictly on its own group's side.
pub fn Line.separates(self, first: [Point], second: [Point]) -> Bool {
  claim result == divides(self, first, second)

  first.all(point => @side(point) == :first) and second.all(point => @side(point) == :second)
}

pub type Axis = x | y

// Returns the axis to put a threshold on, when no strip decides which way a line faces.
internal fn Axis.of_readings(first: [Point], second: [Point]) -> Axis {
  claim result == reading_axis(first, second)
  claim never panics

  start = first.first() else second.first() else return :x
  is_in_y = first.all(point => point.x == start.x)
    and second.all(point => point.x == start.x)
    and (first.any(point => point.y != start.y) or second.any(point => point.y != start.y))
  if is_in_y { :y } else { :x }
}

internal fn Axis.reading(self, point: Point) -> Coordinate {
  if self == :x { point.x } else { point.y }
}

// Returns the line where the reading is this value, with the first group's side below it.
internal fn Axis.threshold(self, value: Int) -> Line {
  if self == :x { Line { a: 1, b: 0, c: value } } else { Line { a: 0, b: 1, c: value } }
}

internal type Offset = Int where -2 * max_coordinate <= it <= 2 * max_coordinate

// The way from one point to another.
internal data Vector { x: Offset, y: Offset }

internal fn Point.to(self, other: Point) -> Vector { Vector { x: other.x - @x, y: other.y - @y } }

internal fn Vector.is_zero(self) -> Bool { @x == 0 and @y == 0 }

internal fn Vector.dot(self, other: Vector) -> i128 { i128(@x) * other.x + i128(@y) * other.y }

// This is positive if `other` points to the left of this vector, and 0 if they're parallel.
internal fn Vector.cross(self, other: Vector) -> i128 { i128(@x) * other.y - i128(@y) * other.x }

// Returns a * x + b * y for the point, where this vector is (a, b).
internal fn Vector.level(self, point: Point) -> i128 { @dot(Vector { x: point.x, y: point.y }) }

// Returns this vector turned by a right angle, to the side that `other` points to.
internal fn Vector.normal_toward(self, other: Vector) -> Vector {
  if @cross(other) > 0 { Vector { x: -@y, y: @x } } else { Vector { x: @y, y: -@x } }
}

// Returns the shortest vector of whole numbers that points the same way.
internal fn Vector.in_lowest_terms(self) -> Vector {
  require not @is_zero()
  claim result.x.gcd(result.y) == 1

  factor = @x.gcd(@y)
  proof no_factor_is_left(self, Vector { x: @x / factor, y: @y / factor })
  Vector { x: @x / factor, y: @y / factor }
}

// The places whose level along the normal is at most `edge`.
internal data HalfPlane { normal: Vector, edge: Edge }

type Edge = i128 where -(1 << 125) <= it < 1 << 125

// Returns a half-plane that's so far out that it has no point.
internal fn HalfPlane.nowhere(normal: Vector) -> HalfPlane {
  HalfPlane { normal, edge: -(1 << 125) }
}

internal fn HalfPlane.has(self, point: Point) -> Bool { @normal.level(point) <= @edge }

// Returns the half-plane that has all the other points.
internal fn HalfPlane.opposite(self) -> HalfPlane {
  HalfPlane { normal: Vector { x: -@normal.x, y: -@normal.y }, edge: -@edge - 1 }
}

// The claims use these definitions, whose numbers have no limit, in place of the code's arithmetic.

pub spec fn level(a: Int, b: Int, point: Point) -> Int { a * point.x + b * point.y }

// Any line at all, with no limit on its numbers.
pub spec data AnyLine { a: Int, b: Int, c: Int }

pub spec fn Line.as_any(self) -> AnyLine { AnyLine { a: @a, b: @b, c: @c } }

// No whole number above 1 goes into all three of the line's numbers.
pub spec fn Line.is_in_lowest_terms(self) -> Bool {
  every factor: Int {
    factor <= 1 or @a % factor != 0 or @b % factor != 0 or @c % factor != 0
  }
}

pub spec fn AnyLine.divides(self, first: [Point], second: [Point]) -> Bool {
  (every point in first { level(@a, @b, point) < @c })
    and every point in second { level(@a, @b, point) > @c }
}

pub spec fn divides(line: Line, first: [Point], second: [Point]) -> Bool {
  line.as_any().divides(first, second)
}

// All the points have the same x, and not all the same y.
pub spec fn vary_only_in_y(points: [Point]) -> Bool {
  (every point in points { point.x == points[0].x })
    and any point in points { point.y != points[0].y }
}

pub spec fn reading_axis(first: [Point], second: [Point]) -> Axis {
  if vary_only_in_y(first + second) { :y } else { :x }
}

// Wherever `others` has a point, so has `points`.
pub spec fn covers(points: [Point], others: [Point]) -> Bool {
  every other in others {
    any point in points { point.x == other.x and point.y == other.y }
  }
}
