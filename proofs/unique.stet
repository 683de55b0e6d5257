// Shows that only one strip in lowest terms is the widest between two groups.

part of strip

pub proof fn widest_is_unique(strip: Strip, rival: Strip, first: [Point], second: [Point]) {
  require strip.lies_between(first, second), strip.has_no_wider_between(first, second)
  require rival.lies_between(first, second), rival.is_as_wide_as(strip.as_any())
  require strip.is_in_lowest_terms(), rival.is_in_lowest_terms()
  claim strip == rival

  // A blend of the two lies between the groups too, and is wider unless they're parallel.
  blend_lies_between(strip.as_any(), rival.as_any(), first, second)
  narrow_blend_is_parallel(strip, rival)
  lowest_terms_are_unique(strip, rival)

  // Parallel strips could be joined into a wider one, unless they have the same edges.
  joined = AnyStrip {
    a: strip.a,
    b: strip.b,
    low: min(strip.low, rival.low),
    high: max(strip.high, rival.high),
  }

  parallel_compare_by_gap(strip, joined)
  prove strip.high - strip.low == rival.high - rival.low
}

proof fn parallel_compare_by_gap(strip: Strip, other: AnyStrip) {
  require other.a == strip.a, other.b == strip.b, strip.is_as_wide_as(other)
  claim other.high - other.low <= strip.high - strip.low

  // An importer's proof doesn't find this fact by itself.
  cancel_factor(
    square(other.high - other.low),
    square(strip.high - strip.low),
    square(strip.a) + square(strip.b),
  )
}

// The sum of two strips, after each is scaled so that both have the same `high - low`.
spec fn blend(one: AnyStrip, other: AnyStrip) -> AnyStrip {
  (m, n) = (other.high - other.low, one.high - one.low)
  AnyStrip {
    a: m * one.a + n * other.a,
    b: m * one.b + n * other.b,
    low: m * one.low + n * other.low,
    high: m * one.high + n * other.high,
  }
}

proof fn blend_lies_between(one: AnyStrip, other: AnyStrip, first: [Point], second: [Point]) {
  require one.lies_between(first, second), other.lies_between(first, second)
  claim blend(one, other).lies_between(first, second)
}

spec fn are_scaled_alike(strip: Strip, rival: Strip) -> Bool {
  (m, n) = (rival.high - rival.low, strip.high - strip.low)
  m * strip.a == n * rival.a and m * strip.b == n * rival.b
}

proof fn narrow_blend_is_parallel(strip: Strip, rival: Strip) {
  require rival.is_as_wide_as(strip.as_any())
  require strip.is_as_wide_as(blend(strip.as_any(), rival.as_any()))
  claim are_scaled_alike(strip, rival)

  (m, n) = (rival.high - rival.low, strip.high - strip.low)
  (ux, uy, vx, vy) = (m * strip.a, m * strip.b, n * rival.a, n * rival.b)
  both = blend(strip.as_any(), rival.as_any())
  norm = square(strip.a) + square(strip.b)
  prove square(n) * (square(both.a) + square(both.b)) >= square(2 * m * n) * norm
  cancel_factor(4 * square(m) * norm, square(both.a) + square(both.b), square(n))
  long_sum_is_double(ux, uy, vx, vy)
}

proof fn cancel_factor(less: Int, more: Int, factor: Int) {
  require factor > 0, less * factor <= more * factor
  claim less <= more
}

proof fn long_sum_is_double(ux: Int, uy: Int, vx: Int, vy: Int) {
  require square(vx) + square(vy) <= square(ux) + square(uy)
  require square(ux + vx) + square(uy + vy) >= 4 * (square(ux) + square(uy))
  claim ux == vx and uy == vy

  // This is the parallelogram law.
  prove square(ux - vx) + square(uy - vy) <= 0
}

proof fn lowest_terms_are_unique(strip: Strip, rival: Strip) {
  require are_scaled_alike(strip, rival), strip.is_in_lowest_terms(), rival.is_in_lowest_terms()
  claim strip.a == rival.a and strip.b == rival.b

  (m, n) = (rival.high - rival.low, strip.high - strip.low)
  unit = common_unit(m, strip.a, strip.b, n, rival.a, rival.b)
  plane.factor_divides_gcd(Vector { x: strip.a, y: strip.b }, unit.in_one, unit.x, unit.y)
  plane.factor_divides_gcd(Vector { x: rival.a, y: rival.b }, unit.in_other, unit.x, unit.y)
}

// A vector, and how many times it goes into each of two others.
spec data Unit { x: Int, y: Int, in_one: Int, in_other: Int }

// Euclid's algorithm, on two vectors that point the same way.
spec fn common_unit(m: Int, ux: Int, uy: Int, n: Int, vx: Int, vy: Int) -> Unit {
  require m > 0, n > 0, m * ux == n * vx, m * uy == n * vy
  decreases m + n
  claim result.in_one > 0 and ux == result.in_one * result.x and uy == result.in_one * result.y
  claim result.in_other > 0
    and vx == result.in_other * result.x
    and vy == result.in_other * result.y

  if m > n {
    unit = common_unit(m - n, ux, uy, n, vx - ux, vy - uy)
    Unit { ..unit, in_other: unit.in_other + unit.in_one }
  } else if m < n {
    unit = common_unit(m, ux - vx, uy - vy, n - m, vx, vy)
    Unit { ..unit, in_one: unit.in_one + unit.in_other }
  } else {
    Unit { x: ux, y: uy, in_one: 1, in_other: 1 }
  }
}
