// Shows that each round has an answer: once an intruder has joined a strip's holders, some of those
// points overlap, or pin a strip that lies between them all.

part of gap

data Choice { first: List<Point>, second: List<Point> }

spec fn solves(some_first: [Point], some_second: [Point], first: [Point], second: [Point]) -> Bool {
  some_first.size <= 3
    and some_second.size <= 3
    and are_chosen_from(some_first, first)
    and are_chosen_from(some_second, second)
    and (is_overlap(some_first, some_second) or any strip: AnyStrip {
      strip.is_pinned_by(some_first, some_second) and strip.lies_between(first, second)
    })
}

spec fn is_solvable(first: [Point], second: [Point]) -> Bool {
  opaque
  any choice: Choice { solves(choice.first, choice.second, first, second) }
}

// A solution does for either order of the groups.
spec fn is_solvable_both_ways(one: [Point], other: [Point]) -> Bool {
  is_solvable(one, other) and is_solvable(other, one)
}

proof fn overlap_solves(choice: Choice, one: [Point], other: [Point]) {
  require is_overlap(choice.first, choice.second)
  require every p in choice.first { one.has(p) }, every q in choice.second { other.has(q) }
  claim is_solvable_both_ways(one, other)

  overlap.overlap_is_mutual_and_distinct(choice.first, choice.second)
}

proof fn strip_solves(strip: AnyStrip, choice: Choice, one: [Point], other: [Point]) {
  require strip.is_pinned_by(choice.first, choice.second), strip.lies_between(one, other)
  require are_chosen_from(choice.first, one), are_chosen_from(choice.second, other)
  claim is_solvable_both_ways(one, other)

  prove flipped(strip).is_pinned_by(choice.second, choice.first)
    and flipped(strip).lies_between(other, one)
}

// The same strip, for the groups in the other order.
spec fn flipped(strip: AnyStrip) -> AnyStrip {
  AnyStrip { a: -strip.a, b: -strip.b, low: -strip.high, high: -strip.low }
}

// The strip that has p on one edge and q on the other.
spec fn strip_across(up: AnyVector, p: Point, q: Point) -> AnyStrip {
  AnyStrip { a: up.x, b: up.y, low: level(up.x, up.y, p), high: level(up.x, up.y, q) }
}

spec fn are_outside(up: AnyVector, p: Point, q: Point, one: [Point], other: [Point]) -> Bool {
  (every point in one { up.dot(vector(p, point)) <= 0 })
    and every point in other { up.dot(vector(q, point)) >= 0 }
}

proof fn pair_solves(p: Point, q: Point, one: [Point], other: [Point]) {
  require one.has(p), other.has(q), are_outside(vector(p, q), p, q, one, other)
  claim is_solvable_both_ways(one, other)

  choice = Choice { first: [p], second: [q] }
  if vector(p, q).is_zero() {
    overlap_solves(choice, one, other)
  } else {
    strip_solves(strip_across(vector(p, q), p, q), choice, one, other)
  }
}

// The direction from p straight toward the line through q and r.
spec fn toward_edge(p: Point, q: Point, r: Point) -> AnyVector {
  along = vector(q, r)
  if vector(p, q).cross(along) > 0 {
    AnyVector { x: along.y, y: -along.x }
  } else {
    AnyVector { x: -along.y, y: along.x }
  }
}

proof fn edge_solves(p: Point, q: Point, r: Point, one: [Point], other: [Point]) {
  require one.has(p), other.has(q), other.has(r), vector(p, q).cross(vector(p, r)) != 0
  require vector(p, q).dot(vector(q, r)) <= 0 <= vector(p, r).dot(vector(q, r))
  require are_outside(toward_edge(p, q, r), p, q, one, other)
  claim is_solvable_both_ways(one, other)

  up = toward_edge(p, q, r)
  prove are_either_side(up, vector(p, q), vector(p, r))
  strip_solves(strip_across(up, p, q), Choice { first: [p], second: [q, r] }, one, other)
}

spec fn has_just(group: [Point], p: Point, q: Point, r: Point) -> Bool {
  group.has(p)
    and group.has(q)
    and group.has(r)
    and every point in group { point == p or point == q or point == r }
}

// The point p faced the segment from q to r, and the intruder is of the segment's group.
proof fn intruder_joins_segment(
  up: AnyVector,
  p: Point,
  q: Point,
  r: Point,
  intruder: Point,
  one: [Point],
  other: [Point],
) {
  require has_just(one, p, p, p), has_just(other, q, r, intruder)
  require comes_in_by(up, vector(p, q), vector(p, r), vector(p, intruder))
  claim is_solvable_both_ways(one, other)

  (u, v, w) = (vector(p, q), vector(p, r), vector(p, intruder))
  third_corner_is_placed(up, u, v, w)
  if corner_is_nearest(u, v, w) {
    pair_solves(p, intruder, one, other)
  } else if edge_is_nearest(u, v, w) {
    edge_solves(p, q, intruder, one, other)
  } else if origin_is_between(u, w) {
    overlap_solves(Choice { first: [p], second: [q, intruder] }, one, other)
  } else if origin_is_between(v, w) {
    overlap_solves(Choice { first: [p], second: [r, intruder] }, one, other)
  } else {
    overlap_solves(Choice { first: [p], second: [q, r, intruder] }, one, other)
  }
}

// The intruder is of p's group, and is out past q's end of the segment.
proof fn intruder_passes_segment(
  up: AnyVector,
  p: Point,
  q: Point,
  r: Point,
  intruder: Point,
  one: [Point],
  other: [Point],
) {
  require has_just(one, p, p, intruder), has_just(other, q, r, r)
  require comes_in_by(up, vector(p, q), vector(p, r), vector(intruder, q))
  claim is_solvable_both_ways(one, other)

  (u, v, w) = (vector(p, q), vector(p, r), vector(intruder, q))
  third_corner_is_placed(up, u, v, w)
  if corner_is_nearest(u, v, w) {
    pair_solves(intruder, q, one, other)
  } else if edge_is_nearest(u, v, w) {
    edge_solves(q, p, intruder, other, one)
  } else if origin_is_between(u, w) {
    overlap_solves(Choice { first: [p, intruder], second: [q] }, one, other)
  } else {
    overlap_solves(Choice { first: [p, intruder], second: [q, r] }, one, other)
  }
}

// The intruder is of p's group, anywhere along the segment.
proof fn intruder_joins_point(
  up: AnyVector,
  p: Point,
  q: Point,
  r: Point,
  intruder: Point,
  one: [Point],
  other: [Point],
) {
  require has_just(one, p, p, intruder), has_just(other, q, r, r)
  require is_facing(up, vector(p, q), vector(p, r)), up.dot(vector(p, intruder)) > 0
  require up.cross(vector(p, q)) <= 0 <= up.cross(vector(p, r))
  claim is_solvable_both_ways(one, other)

  if up.cross(vector(intruder, q)) >= 0 {
    intruder_passes_segment(up, p, q, r, intruder, one, other)
  } else if up.cross(vector(intruder, r)) <= 0 {
    intruder_passes_segment(up, p, r, q, intruder, one, other)
  } else {
    shifted_segment_is_placed(up, vector(p, q), vector(p, r), vector(p, intruder))
    room = vector(intruder, q).cross(vector(intruder, r))
    if room > 0 {
      // An importer's proof doesn't find this fact by itself.
      edge_leaves_behind(intruder, q, r, p)
      edge_solves(intruder, q, r, one, other)
    } else if room == 0 {
      overlap_solves(Choice { first: [intruder], second: [q, r] }, one, other)
    } else {
      segments_cross(p, intruder, q, r)
      overlap_solves(Choice { first: [p, intruder], second: [q, r] }, one, other)
    }
  }
}

// Of two points that face the segment from q to r, t is the nearer.
proof fn edge_leaves_behind(t: Point, q: Point, r: Point, p: Point) {
  require vector(t, q).cross(vector(t, r)) > 0, vector(p, t).cross(vector(q, r)) > 0
  claim toward_edge(t, q, r).dot(vector(t, p)) <= 0
  claim toward_edge(t, q, r).dot(vector(q, r)) == 0

  // An importer's proof needs to be told which way `toward_edge` turns.
  prove vector(t, q).cross(vector(q, r)) == vector(t, q).cross(vector(t, r))

  // So p is as far behind t, seen from the segment, as t is ahead of p.
  prove toward_edge(t, q, r).dot(vector(t, p)) == -vector(p, t).cross(vector(q, r))
}

proof fn segments_cross(p: Point, t: Point, q: Point, r: Point) {
  require vector(p, t).cross(vector(p, q)) < 0 < vector(p, t).cross(vector(p, r))
  require vector(t, q).cross(vector(t, r)) < 0 < vector(p, q).cross(vector(p, r))
  claim is_overlap([p, t], [q, r])
}

// The strip was pinned by `held` and `rivals`, and the intruder has joined the rivals.
proof fn intruder_is_solvable(strip: AnyStrip, held: [Point], rivals: [Point], intruder: Point) {
  require strip.is_pinned_by(held, rivals), level(strip.a, strip.b, intruder) < strip.high
  claim is_solvable_both_ways(held, rivals + [intruder])

  (up, joined) = (strip.normal(), rivals + [intruder])
  if held.size == 1 {
    (p, q, r) = (held[0], rivals[0], rivals[rivals.size - 1])
    if comes_in_by(up, vector(p, q), vector(p, r), vector(p, intruder)) {
      intruder_joins_segment(up, p, q, r, intruder, held, joined)
    } else {
      intruder_joins_segment(up, p, r, q, intruder, held, joined)
    }
  } else {
    (down, p, q, r) = (AnyVector { x: -up.x, y: -up.y }, rivals[0], held[0], held[1])
    if down.cross(vector(p, q)) <= 0 <= down.cross(vector(p, r)) {
      intruder_joins_point(down, p, q, r, intruder, joined, held)
    } else {
      intruder_joins_point(down, p, r, q, intruder, joined, held)
    }
  }
}
