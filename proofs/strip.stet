// Shows that no strip between some points is wider than one that they pin.

part of strip

proof fn pinned_strip_is_widest(strip: Strip, first: [Point], second: [Point]) {
  require strip.is_pinned(first, second)
  claim strip.has_no_wider_between(first, second)

  prove every other: AnyStrip {
    if other.lies_between(first, second) { strip.is_as_wide_as(other) }
  } by {
    // Whichever way the other strip is turned, some pair of points resists that.
    prove every p in first {
      every q in second {
        if resists(strip, other, p, q) { strip.is_as_wide_as(other) }
      }
    } by {
      turning_narrows(strip, other, q.x - p.x, q.y - p.y)
    }
  }
}

spec fn resists(strip: Strip, other: AnyStrip, p: Point, q: Point) -> Bool {
  turn = strip.a * other.b - strip.b * other.a
  lean = strip.a * (q.y - p.y) - strip.b * (q.x - p.x)
  if turn >= 0 { lean <= 0 } else { lean >= 0 }
}

// The step (x, y) crosses the strip from edge to edge, and crosses all of the other one.
proof fn turning_narrows(strip: Strip, other: AnyStrip, x: Int, y: Int) {
  require strip.a * x + strip.b * y == strip.high - strip.low
  require other.a * x + other.b * y >= other.high - other.low > 0
  require (strip.a * other.b - strip.b * other.a) * (strip.a * y - strip.b * x) <= 0
  claim strip.is_as_wide_as(other)

  gap = strip.high - strip.low
  other_gap = other.high - other.low
  norm = square(strip.a) + square(strip.b)
  other_norm = square(other.a) + square(other.b)
  dot = strip.a * other.a + strip.b * other.b
  turn = strip.a * other.b - strip.b * other.a

  // Split the step into its parts across the strip and along it.
  prove norm * (other.a * x + other.b * y) == dot * gap + turn * (strip.a * y - strip.b * x)

  // Dropping the second part, which isn't positive, leaves this.
  prove norm * other_gap <= dot * gap
  prove norm * other_norm == square(dot) + square(turn)
  squares_keep_order(norm, other_norm, gap, other_gap, dot)
}

proof fn squares_keep_order(norm: Int, other_norm: Int, gap: Int, other_gap: Int, dot: Int) {
  require norm > 0, other_gap > 0, norm * other_gap <= dot * gap, square(dot) <= norm * other_norm
  claim square(gap) * other_norm >= square(other_gap) * norm

  product_grows(norm * other_gap, norm * other_gap, dot * gap, dot * gap)
  mul_monotonic(square(dot), norm * other_norm, square(gap))
}
