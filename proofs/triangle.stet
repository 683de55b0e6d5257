// Says which part of a triangle is nearest to a point, once a third corner has joined a segment
// that faced that point. The point is the origin here, and the corners are the vectors u, v and w
// from it.

part of gap

// Both ends are equally far in the direction `up`, and one is on each side of it.
spec fn is_facing(up: AnyVector, u: AnyVector, v: AnyVector) -> Bool {
  up.dot(u) == up.dot(v) > 0 and are_either_side(up, u, v)
}

spec fn are_either_side(up: AnyVector, u: AnyVector, v: AnyVector) -> Bool {
  up.cross(u) <= 0 <= up.cross(v) or up.cross(v) <= 0 <= up.cross(u)
}

// The new corner w is nearer than the segment, and on the side of v.
spec fn comes_in_by(up: AnyVector, u: AnyVector, v: AnyVector, w: AnyVector) -> Bool {
  is_facing(up, u, v)
    and up.dot(w) < up.dot(u)
    and ((up.cross(u) <= 0 <= min(up.cross(v), up.cross(w)))
      or (max(up.cross(v), up.cross(w)) <= 0 <= up.cross(u)))
}

spec fn corner_is_nearest(u: AnyVector, v: AnyVector, w: AnyVector) -> Bool {
  w.dot(u.minus(w)) >= 0 and w.dot(v.minus(u)) >= 0
}

// This is about the edge from u to w.
spec fn edge_is_nearest(u: AnyVector, v: AnyVector, w: AnyVector) -> Bool {
  beyond = v.minus(u).cross(w.minus(u))
  u.dot(w.minus(u)) <= 0
    and w.dot(u.minus(w)) <= 0
    and ((u.cross(w) > 0 and beyond >= 0) or (u.cross(w) < 0 and beyond <= 0))
}

spec fn origin_is_between(u: AnyVector, w: AnyVector) -> Bool { u.cross(w) == 0 and u.dot(w) < 0 }

// The origin is inside the triangle, or on the edge from v to w.
spec fn origin_is_enclosed(u: AnyVector, v: AnyVector, w: AnyVector) -> Bool {
  ((u.cross(v) > 0 and v.cross(w) >= 0 and w.cross(u) > 0)
      or (u.cross(v) < 0 and v.cross(w) <= 0 and w.cross(u) < 0))
    and (v.cross(w) != 0 or v.dot(w) < 0)
}

spec fn some_part_is_nearest(u: AnyVector, v: AnyVector, w: AnyVector) -> Bool {
  corner_is_nearest(u, v, w)
    or edge_is_nearest(u, v, w)
    or origin_is_between(u, w)
    or origin_is_enclosed(u, v, w)
}

proof fn third_corner_is_placed(up: AnyVector, u: AnyVector, v: AnyVector, w: AnyVector) {
  require comes_in_by(up, u, v, w)
  claim some_part_is_nearest(u, v, w)

  (u2, v2, w2) = (u.seen_from(up), v.seen_from(up), w.seen_from(up))
  if u2.x <= 0 <= min(v2.x, w2.x) {
    // The other case is this one's mirror image.
    upright_corner_is_placed(u2, v2, w2)
  } else {
    upright_corner_is_placed(
      AnyVector { x: -u2.x, y: u2.y },
      AnyVector { x: -v2.x, y: v2.y },
      AnyVector { x: -w2.x, y: w2.y },
    )
  }

  prove some_part_is_nearest(u2, v2, w2)
  turning_keeps_signs(up, u, v)
  turning_keeps_signs(up, v, w)
  turning_keeps_signs(up, w, u)
  turning_keeps_signs(up, w, u.minus(w))
  turning_keeps_signs(up, w, v.minus(u))
  turning_keeps_signs(up, u, w.minus(u))
  turning_keeps_signs(up, v.minus(u), w.minus(u))
}

// The same, where the segment is level and above the origin, and w is on the right.
proof fn upright_corner_is_placed(u: AnyVector, v: AnyVector, w: AnyVector) {
  require u.y == v.y > 0, w.y < u.y, u.x <= 0 <= v.x, w.x >= 0
  claim some_part_is_nearest(u, v, w)
}

// A whole copy of the segment has been moved nearer by `shift`, and still reaches across `up`.
proof fn shifted_segment_is_placed(up: AnyVector, u: AnyVector, v: AnyVector, shift: AnyVector) {
  spec (u_moved, v_moved) = (u.minus(shift), v.minus(shift))

  require is_facing(up, u, v), up.dot(shift) > 0, up.cross(u) <= 0 <= up.cross(v)
  require up.cross(u_moved) < 0 < up.cross(v_moved)

  claim u.cross(v) > 0 and shift.cross(v.minus(u)) > 0
  claim u_moved.dot(v.minus(u)) < 0 < v_moved.dot(v.minus(u))
  claim if u_moved.cross(v_moved) == 0 { u_moved.dot(v_moved) < 0 }
  claim if u_moved.cross(v_moved) < 0 { shift.cross(u) < 0 < shift.cross(v) }

  upright_shift_is_placed(u.seen_from(up), v.seen_from(up), shift.seen_from(up))
  turning_keeps_signs(up, u, v)
  turning_keeps_signs(up, shift, v.minus(u))
  turning_keeps_signs(up, u_moved, v.minus(u))
  turning_keeps_signs(up, v_moved, v.minus(u))
  turning_keeps_signs(up, u_moved, v_moved)
  turning_keeps_signs(up, shift, u)
  turning_keeps_signs(up, shift, v)
}

proof fn upright_shift_is_placed(u: AnyVector, v: AnyVector, shift: AnyVector) {
  spec (u_moved, v_moved) = (u.minus(shift), v.minus(shift))

  require u.y == v.y > 0, shift.y > 0, v.x <= 0 <= u.x, v_moved.x < 0 < u_moved.x

  claim u.cross(v) > 0 and shift.cross(v.minus(u)) > 0
  claim u_moved.dot(v.minus(u)) < 0 < v_moved.dot(v.minus(u))
  claim if u_moved.cross(v_moved) == 0 { u_moved.dot(v_moved) < 0 }
  claim if u_moved.cross(v_moved) < 0 { shift.cross(u) < 0 < shift.cross(v) }
}
