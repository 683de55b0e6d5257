// Facts about vectors.

part of plane

proof fn no_factor_is_left(whole: Vector, reduced: Vector) {
  require not whole.is_zero()
  require reduced.x == whole.x / whole.x.gcd(whole.y), reduced.y == whole.y / whole.x.gcd(whole.y)
  claim reduced.x.gcd(reduced.y) == 1

  (factor, left) = (whole.x.gcd(whole.y), reduced.x.gcd(reduced.y))
  prove whole.x == factor * reduced.x and whole.y == factor * reduced.y
  prove left > 0
  prove reduced.x == left * (reduced.x / left) and reduced.y == left * (reduced.y / left)
  factor_divides_gcd(whole, factor * left, reduced.x / left, reduced.y / left)
  prove factor * left <= factor
}

internal proof fn factor_divides_gcd(whole: Vector, factor: Int, x: Int, y: Int) {
  require not whole.is_zero(), factor > 0, whole.x == factor * x, whole.y == factor * y
  claim factor <= whole.x.gcd(whole.y)

  prove factor <= 2 * max_coordinate
  prove whole.x % factor == 0 and whole.y % factor == 0
  prove whole.x.gcd(whole.y) % factor == 0
}
