// For each kind of overlap, names the weights that give both groups the same mean.

part of overlap

proof fn meet_by(first: [Point], second: [Point], shares: Shares) {
  require have_same_mean(first, second, shares)
  claim hulls_meet(first, second)
}

spec fn mix(first: Int, middle: Int, last: Int) -> Mix { Mix { first, middle, last } }

proof fn meeting_is_mutual(first: [Point], second: [Point]) {
  claim if hulls_meet(first, second) { hulls_meet(second, first) }

  prove every shares: Shares {
    if have_same_mean(first, second, shares) { hulls_meet(second, first) }
  } by {
    meet_by(second, first, Shares { first: shares.second, second: shares.first })
  }
}

proof fn same_place_meets(one: [Point], other: [Point]) {
  require one.size == 1, other.size == 1
  claim if one[0].to(other[0]).is_zero() { hulls_meet(one, other) }

  if one[0].to(other[0]).is_zero() {
    meet_by(one, other, Shares { first: mix(1, 0, 0), second: mix(1, 0, 0) })
  }
}

proof fn segment_meets(one: [Point], ends: [Point]) {
  require one.size == 1, ends.size == 2
  claim if is_inside_segment(one[0], ends[0], ends[1]) { hulls_meet(one, ends) }

  if is_inside_segment(one[0], ends[0], ends[1]) {
    u = one[0].to(ends[0])
    v = one[0].to(ends[1])
    shares = mix(v.x * v.x + v.y * v.y, -(u.x * v.x + u.y * v.y), 0)
    meet_by(one, ends, Shares { first: mix(shares.total(), 0, 0), second: shares })
  }
}

// Each corner's weight is the area that the point makes with the other two.
proof fn triangle_meets(one: [Point], corners: [Point]) {
  require one.size == 1, corners.size == 3
  claim if is_inside_triangle(one[0], corners[0], corners[1], corners[2]) {
    hulls_meet(one, corners)
  }

  (p, q, r, s) = (one[0], corners[0], corners[1], corners[2])
  if is_inside_triangle(p, q, r, s) {
    areas = if turn(p, q, r) > 0 {
      mix(turn(p, r, s), turn(p, s, q), turn(p, q, r))
    } else {
      mix(-turn(p, r, s), -turn(p, s, q), -turn(p, q, r))
    }

    meet_by(one, corners, Shares { first: mix(areas.total(), 0, 0), second: areas })
  }
}

// Each end's weight is the area that its segment's other end makes with the other segment.
proof fn crossing_meets(one: [Point], other: [Point]) {
  require one.size == 2, other.size == 2
  claim if straddles(one[0], one[1], other[0], other[1])
      and straddles(other[0], other[1], one[0], one[1]) {
    hulls_meet(one, other)
  }

  (p, q, r, s) = (one[0], one[1], other[0], other[1])
  if straddles(p, q, r, s) and straddles(r, s, p, q) {
    if turn(p, q, s) > 0 {
      meet_by(one, other, Shares {
        first: mix(-turn(r, s, q), turn(r, s, p), 0),
        second: mix(turn(p, q, s), -turn(p, q, r), 0),
      })
    } else {
      meet_by(one, other, Shares {
        first: mix(turn(r, s, q), -turn(r, s, p), 0),
        second: mix(-turn(p, q, s), turn(p, q, r), 0),
      })
    }
  }
}

pub proof fn no_line_divides_hulls_that_meet(first: [Point], second: [Point], line: AnyLine) {
  require hulls_meet(first, second)
  claim not line.divides(first, second)

  prove every shares: Shares {
    if have_same_mean(first, second, shares) { not line.divides(first, second) }
  } by {
    mean_is_on_one_side(first, second, shares, line)
  }
}

// A mean is on the same side of a line as its points, and one place can't be on both sides.
proof fn mean_is_on_one_side(first: [Point], second: [Point], shares: Shares, line: AnyLine) {
  require have_same_mean(first, second, shares)
  claim not line.divides(first, second)

  if line.divides(first, second) {
    (one, other) = (shares.first, shares.second)
    prove line.a * one.sum_of_x(first) + line.b * one.sum_of_y(first) < line.c * one.total()
    prove line.a * other.sum_of_x(second) + line.b * other.sum_of_y(second) > line.c * other.total()
  }
}

internal proof fn overlap_is_mutual_and_distinct(first: [Point], second: [Point]) {
  require is_overlap(first, second)
  claim is_overlap(second, first)
  claim first.size <= 3 and second.size <= 3 and are_distinct(first) and are_distinct(second)
}

internal proof fn overlap_ignores_order(
  first: [Point],
  second: [Point],
  other_first: [Point],
  other_second: [Point],
) {
  require is_overlap(first, second)
  require other_first.size == first.size, every p in first { other_first.has(p) }
  require other_second.size == second.size, every q in second { other_second.has(q) }
  claim is_overlap(other_first, other_second)

  if first.size <= second.size {
    shape_ignores_order(first, second, other_first, other_second)
  } else {
    shape_ignores_order(second, first, other_second, other_first)
  }
}

proof fn shape_ignores_order(
  fewer: [Point],
  more: [Point],
  other_fewer: [Point],
  other_more: [Point],
) {
  require is_shape(fewer, more)
  require other_fewer.size == fewer.size, every p in fewer { other_fewer.has(p) }
  require other_more.size == more.size, every q in more { other_more.has(q) }
  claim is_shape(other_fewer, other_more)

  prove are_distinct(fewer) and are_distinct(more)

  if fewer.size == 2 {
    prove other_fewer == fewer or other_fewer == [fewer[1], fewer[0]]
    prove other_more == more or other_more == [more[1], more[0]]
  } else if more.size == 3 {
    prove every q in more {
      q == other_more[0] or q == other_more[1] or q == other_more[2]
    }
  } else if more.size == 2 {
    prove other_more == more or other_more == [more[1], more[0]]
  }
}
