// For each kind of overlap, names the weights that give both groups the same mean.

part of overlap

proof fn meet_by(first: [Point], second: [Point], shares: Shares) {
  require have_same_mean(first, second, shares)
  claim hulls_meet(first, second)
}

spec fn mix(first: Int, middle: Int, last: Int) -> Mix { Mix { first, middle, last } }

proof fn meeting_is_mutual(first: [Point], second: [Point]) {
  claim if hulls_meet(first, second) { hulls_meet(second, first) }

  prove every shares: Shares {
    if have_same_mean(first, second, shares) { hulls_meet(second, first) }
  } by {
    meet_by(second, first, Shares { first: shares.second, second: shares.first })
  }
}

proof fn same_place_meets(one: [Point], other: [Point]) {
  require one.size == 1, other.size == 1
  claim if one[0].to(other[0]).is_zero() { hulls_meet(one, other) }

  if one[0].to(other[0]).is_zero() {
    meet_by(one, other, Shares { first: mix(1, 0, 0), second: mix(1, 0, 0) })
  }
}

proof fn segment_meets(one: [Point], ends: [Point]) {
  require one.size == 1, ends.size == 2
  claim if is_inside_segment(one[0], ends[0], ends[1]) { hulls_meet(one, ends) }

  if is_inside_segment(one[0], ends[0], ends[1]) {
    u = one[0].to(ends[0])
    v = one[0].to(ends[1])
    shares = mix(v.x * v.x + v.y * v.y, -(u.x * v.x + u.y * v.y), 0)
    meet_by(one, ends, Shares { first: mix(shares.total(), 0, 0), second: shares })
  }
}

// Each corner's weight is the area that the point makes with the other two.
proof fn triangle_meets(one: [Point], corners: [Point]) {
  require one.size == 1, corners.size == 3
  claim if is_inside_triangle(one[0], corners[0], corners[1], corners[2]) {
    hulls_meet(one, corners)
  }

  (p, q, r, s) = (one[0], corners[0], corners[1], corners[2])
  if is_inside_triangle(p, q, r, s) {
    areas = if turn(p, q, r) > 0 {
      mix(turn(p, r, s), turn(p, s, q), turn(p, q, r))
    } else {
      mix(-turn(p, r, s), -turn(p, s, q), -turn(p, q, r))
    }

    meet_by(one, corners, Shares { first: mix(areas.total(), 0, 0), second: areas })
  }
}

// Each end's weight is the area that its segment's other end makes with the other segment.
proof fn crossing_meets(one: [Point], other: [Point]) {
  require one.size == 2, other.size == 2
  claim if straddles(one[0], one[1], other[0], other[1])
      and straddles(other[0], other[1], one[0], one[1]) {
    hulls_meet(one, other)
  }

  (p, q, r, s) = (one[0], one[1], other[0], other[1])
  if straddles(p, q, r, s) and straddles(r, s, p, q) {
    if turn(p, q, s) > 0 {
      meet_by(one, other, Shares {
        first: mix(-turn(r, s, q), turn(r, s, p), 0),
        second: mix(turn(p, q, s), -turn(p, q, r), 0),
      })
    } else {
      meet_by(one, other, Shares {
        first: mix(turn(r, s, q), -turn(r, s, p), 0),
        second: mix(-turn(p, q, s), turn(p, q, r), 0),
      })
    }
  }
}

pub proof fn no_line_divides_hulls_that_meet(first: [Point], second: [Point], line: AnyLine) {
  require hulls_meet(first, second)
  claim not line.divides(first, second)

  prove every shares: Shares {
    if have_same_mean(first, second, shares) { not line.divides(first, second) }
  } by {
    mean_is_on_one_side(first, second, shares, line)
  }
}

// A mean is on the same side of a line as its points, and one place can't be on both sides.
proof fn mean_is_on_one_side(first: [Point], second: [Point], shares: Shares, line: AnyLine) {
  require have_same_mean(first, second, shares)
  claim not line.divides(first, second)

  if line.divides(first, second) {
    (one, other) = (shares.first, shares.second)
    prove line.a * one.sum_of_x(first) + line.b * one.sum_of_y(first) < line.c * one.total()
    prove line.a * other.sum_of_x(second) + line.b * other.sum_of_y(second) > line.c * other.total()
  }
}

internal proof fn overlap_is_mutual_and_distinct(first: [Point], second: [Point]) {
  require is_overlap(first, second)
  claim is_overlap(second, first)
  claim first.size <= 3 and second.size <= 3 and are_distinct(first) and are_distinct(second)
}
