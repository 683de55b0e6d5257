// Facts about vectors.

part of plane

proof fn no_factor_is_left(whole: Vector, reduced: Vector) {
  require not whole.is_zero()
  require reduced.x == whole.x / whole.x.gcd(whole.y), reduced.y == whole.y / whole.x.gcd(whole.y)
  claim reduced.x.gcd(reduced.y) == 1

  (factor, left) = (whole.x.gcd(whole.y), reduced.x.gcd(reduced.y))
  factor_divides_gcd(whole, factor * left, reduced.x / left, reduced.y / left)
}

internal proof fn factor_divides_gcd(whole: Vector, factor: Int, x: Int, y: Int) {
  require not whole.is_zero(), factor > 0, whole.x == factor * x, whole.y == factor * y
  claim factor <= whole.x.gcd(whole.y)
}

// A vector with no limit on its numbers.
internal spec data AnyVector { x: Int, y: Int }

internal spec fn vector(from: Point, to: Point) -> AnyVector {
  AnyVector { x: to.x - from.x, y: to.y - from.y }
}

internal spec fn AnyVector.minus(self, other: AnyVector) -> AnyVector {
  AnyVector { x: @x - other.x, y: @y - other.y }
}

internal spec fn AnyVector.dot(self, other: AnyVector) -> Int { @x * other.x + @y * other.y }

internal spec fn AnyVector.cross(self, other: AnyVector) -> Int { @x * other.y - @y * other.x }

internal spec fn AnyVector.is_zero(self) -> Bool { @x == 0 and @y == 0 }

internal spec fn same_sign(m: Int, n: Int) -> Bool { (m > 0) == (n > 0) and (m < 0) == (n < 0) }

// Returns the vector as it looks once the plane is turned and enlarged, so that `up` points up.
internal spec fn AnyVector.seen_from(self, up: AnyVector) -> AnyVector {
  AnyVector { x: @cross(up), y: @dot(up) }
}

internal proof fn turning_keeps_signs(up: AnyVector, u: AnyVector, v: AnyVector) {
  require not up.is_zero()
  claim same_sign(u.seen_from(up).dot(v.seen_from(up)), u.dot(v))
  claim same_sign(u.seen_from(up).cross(v.seen_from(up)), u.cross(v))

  scaling_keeps_sign(up.dot(up), u.dot(v), u.seen_from(up).dot(v.seen_from(up)))
  scaling_keeps_sign(up.dot(up), u.cross(v), u.seen_from(up).cross(v.seen_from(up)))
}

internal proof fn scaling_keeps_sign(factor: Int, n: Int, product: Int) {
  require factor > 0, product == factor * n
  claim same_sign(product, n)
}

internal spec fn AnyVector.points_like(self, other: AnyVector) -> Bool {
  @cross(other) == 0 and @dot(other) > 0
}

internal proof fn like_vectors_agree(u: AnyVector, v: AnyVector, other: AnyVector) {
  require u.points_like(v)
  claim same_sign(u.dot(other), v.dot(other)) and same_sign(u.cross(other), v.cross(other))

  turning_keeps_signs(v, u, other)
}

// No two of the points share a place.
internal spec fn are_distinct(points: [Point]) -> Bool {
  every j in 0..points.size {
    every i in 0..j { points[i].x != points[j].x or points[i].y != points[j].y }
  }
}

internal spec fn Vector.as_any(self) -> AnyVector { AnyVector { x: @x, y: @y } }

internal proof fn lowest_terms_point_alike(whole: Vector, other: AnyVector) {
  require whole.as_any().points_like(other)
  claim not whole.is_zero() and whole.in_lowest_terms().as_any().points_like(other)

  (factor, reduced) = (whole.x.gcd(whole.y), whole.in_lowest_terms().as_any())
  prove whole.x == factor * reduced.x and whole.y == factor * reduced.y
  scaling_keeps_sign(factor, reduced.cross(other), whole.as_any().cross(other))
}
