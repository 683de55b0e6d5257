// Shows that no strip between some points is wider than one that they pin.

part of strip

proof fn pinned_strip_is_widest(strip: Strip, first: [Point], second: [Point]) {
  require strip.is_pinned(first, second)
  claim strip.has_no_wider_between(first, second)

  prove every other: AnyStrip {
    if other.lies_between(first, second) { strip.is_as_wide_as(other) }
  } by {
    // Whichever way the other strip is turned, some pair of points resists that.
    prove every p in first {
      every q in second {
        if resists(strip, other, p, q) { strip.is_as_wide_as(other) }
      }
    } by {
      turning_narrows(strip, other, q.x - p.x, q.y - p.y)
    }
  }
}

spec fn resists(strip: Strip, other: AnyStrip, p: Point, q: Point) -> Bool {
  turn = strip.a * other.b - strip.b * other.a
  lean = strip.a * (q.y - p.y) - strip.b * (q.x - p.x)
  if turn >= 0 { lean <= 0 } else { lean >= 0 }
}

// The vector (x, y) crosses the strip from edge to edge, and crosses all of the other one.
proof fn turning_narrows(strip: Strip, other: AnyStrip, x: Int, y: Int) {
  require strip.a * x + strip.b * y == strip.high - strip.low
  require other.a * x + other.b * y >= other.high - other.low > 0
  require (strip.a * other.b - strip.b * other.a) * (strip.a * y - strip.b * x) <= 0
  claim strip.is_as_wide_as(other)

  gap = strip.high - strip.low
  other_gap = other.high - other.low
  norm = square(strip.a) + square(strip.b)
  other_norm = square(other.a) + square(other.b)
  dot = strip.a * other.a + strip.b * other.b
  turn = strip.a * other.b - strip.b * other.a

  // Split the vector into its parts across the strip and along it.
  prove norm * (other.a * x + other.b * y) == dot * gap + turn * (strip.a * y - strip.b * x)

  // Dropping the second part, which isn't positive, leaves this.
  prove norm * other_gap <= dot * gap
  prove norm * other_norm == square(dot) + square(turn)
  squares_keep_order(norm, other_norm, gap, other_gap, dot)
}

proof fn squares_keep_order(norm: Int, other_norm: Int, gap: Int, other_gap: Int, dot: Int) {
  require norm > 0, other_gap > 0, norm * other_gap <= dot * gap, square(dot) <= norm * other_norm
  claim square(gap) * other_norm >= square(other_gap) * norm

  product_grows(norm * other_gap, norm * other_gap, dot * gap, dot * gap)
  mul_monotonic(square(dot), norm * other_norm, square(gap))
}

internal spec fn AnyStrip.normal(self) -> AnyVector { AnyVector { x: @a, y: @b } }

// What `is_pinned` tests, for any strip, and for a choice of points that `held_by` takes.
internal spec fn AnyStrip.is_pinned_by(self, first: [Point], second: [Point]) -> Bool {
  first.size > 0
    and second.size > 0
    and first.size + second.size <= 3
    and @low < @high
    and (every p in first { level(@a, @b, p) == @low })
    and (every q in second { level(@a, @b, q) == @high })
    and (any p in first {
      any q in second { @normal().cross(vector(p, q)) >= 0 }
    })
    and any p in first {
      any q in second { @normal().cross(vector(p, q)) <= 0 }
    }
}

// `held_by` misses no strip that its points pin.
internal proof fn pinned_strip_is_found(pinned: AnyStrip, first: [Point], second: [Point]) {
  require pinned.is_pinned_by(first, second), are_distinct(first), are_distinct(second)
  claim held_by(first, second) is some(strip)
    and strip.as_any().normal().points_like(pinned.normal())

  (p, q) = (first[0], second[0])
  if first.size == 2 {
    normal_points_across(pinned.normal(), p.to(first[1]), p.to(q))
    lowest_terms_pin(pinned, p.to(first[1]).normal_toward(p.to(q)), first, second)
  } else if second.size == 2 {
    normal_points_across(pinned.normal(), q.to(second[1]), p.to(q))
    lowest_terms_pin(pinned, q.to(second[1]).normal_toward(p.to(q)), first, second)
  } else {
    lowest_terms_pin(pinned, p.to(q), first, second)
  }
}

proof fn normal_points_across(normal: AnyVector, along: Vector, across: Vector) {
  require not along.is_zero(), normal.dot(along.as_any()) == 0, normal.dot(across.as_any()) > 0
  claim along.normal_toward(across).as_any().points_like(normal)

  found = along.normal_toward(across).as_any()
  plane.turning_keeps_signs(normal, found, across.as_any())
  plane.turning_keeps_signs(normal, found, found)
}

proof fn lowest_terms_pin(pinned: AnyStrip, across: Vector, first: [Point], second: [Point]) {
  require pinned.is_pinned_by(first, second), across.as_any().points_like(pinned.normal())

  spec normal = across.in_lowest_terms()
  spec low = normal.level(first[0])
  spec high = normal.level(second[0])
  claim not across.is_zero()
  claim normal.as_any().points_like(pinned.normal())
  claim low < high and Strip { a: normal.x, b: normal.y, low, high }.is_pinned(first, second)

  plane.lowest_terms_point_alike(across, pinned.normal())
  prove every p in first { normal.level(p) == low } by {
    like_vectors_agree(normal.as_any(), pinned.normal(), vector(first[0], p))
  }

  prove every q in second { normal.level(q) == high } by {
    like_vectors_agree(normal.as_any(), pinned.normal(), vector(second[0], q))
  }

  like_vectors_agree(normal.as_any(), pinned.normal(), vector(first[0], second[0]))
  prove every p in first {
    every q in second {
      same_sign(normal.cross(p.to(q)), pinned.normal().cross(vector(p, q)))
    }
  } by {
    like_vectors_agree(normal.as_any(), pinned.normal(), vector(p, q))
  }
}

// Doubling `a` and `b` only adds a factor of 2, which an odd `c` doesn't share.
proof fn middle_has_no_factor(strip: Strip) {
  claim every factor: Int {
    if strip.is_in_lowest_terms() and factor > 1 {
      (strip.a % factor != 0 or strip.b % factor != 0)
        and ((strip.low + strip.high) % 2 == 0
          or (strip.low + strip.high) % factor != 0
          or 2 * strip.a % factor != 0
          or 2 * strip.b % factor != 0)
    }
  }
}

proof fn odd_multiples_leave_one_unit(sum: i128, unit: i128) {
  require 0 < unit < 1 << 64
  claim is_odd_multiple(sum, unit) == (sum.floor_mod(2 * unit) == unit)
}
