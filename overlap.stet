// Recognizes the four smallest ways in which two hulls can meet. By Kirchberger's theorem, any two
// groups whose hulls meet have one of them among their points.

part proofs/overlap

must only panic explicitly

import ./plane { AnyLine, Point, are_distinct }

// Says whether the groups are two points in one place, a point on a segment, a point in a triangle
// or two segments that cross. A degenerate shape is passed over, since fewer of its points will do.
pub fn is_overlap(first: [Point], second: [Point]) -> Bool {
  claim if result { first.size + second.size <= 4 and hulls_meet(first, second) }

  // The order of the groups doesn't matter, so only one order needs its shapes spelled out.
  proof meeting_is_mutual(second, first)
  if first.size <= second.size { is_shape(first, second) } else { is_shape(second, first) }
}

fn is_shape(fewer: [Point], more: [Point]) -> Bool {
  claim if result { fewer.size + more.size <= 4 and hulls_meet(fewer, more) }

  match (fewer, more) {
    ([p], [q]) => {
      proof same_place_meets(fewer, more)
      p.to(q).is_zero()
    }
    ([p], [q, r]) => {
      proof segment_meets(fewer, more)
      is_inside_segment(p, q, r)
    }
    ([p], [q, r, s]) => {
      proof triangle_meets(fewer, more)
      is_inside_triangle(p, q, r, s)
    }
    ([p, q], [r, s]) => {
      proof crossing_meets(fewer, more)
      straddles(p, q, r, s) and straddles(r, s, p, q)
    }
    else => false
  }
}

fn is_inside_segment(p: Point, q: Point, r: Point) -> Bool {
  turn(p, q, r) == 0 and p.to(q).dot(p.to(r)) < 0
}

fn is_inside_triangle(p: Point, q: Point, r: Point, s: Point) -> Bool {
  turns = [turn(p, q, r), turn(p, r, s), turn(p, s, q)]
  turns.all(area => area > 0) or turns.all(area => area < 0)
}

// Says whether r and s are strictly on opposite sides of the line through p and q.
fn straddles(p: Point, q: Point, r: Point, s: Point) -> Bool {
  turn(p, q, r) < 0 < turn(p, q, s) or turn(p, q, s) < 0 < turn(p, q, r)
}

// Returns twice the triangle's area, which is negative if its corners go clockwise.
fn turn(p: Point, q: Point, r: Point) -> i128 { p.to(q).cross(p.to(r)) }

// Two hulls of up to three points meet if a weighted mean of one's points is also a weighted mean
// of the other's.
pub spec fn hulls_meet(first: [Point], second: [Point]) -> Bool {
  any shares: Shares { have_same_mean(first, second, shares) }
}

// The weights, in that mean, of a group's first, middle and last points.
pub spec data Mix { first: Int, middle: Int, last: Int }
pub spec data Shares { first: Mix, second: Mix }

pub spec fn have_same_mean(first: [Point], second: [Point], shares: Shares) -> Bool {
  1 <= first.size <= 3
    and 1 <= second.size <= 3
    and shares.first.is_valid()
    and shares.second.is_valid()
    and shares.first.total() == shares.second.total()
    and shares.first.sum_of_x(first) == shares.second.sum_of_x(second)
    and shares.first.sum_of_y(first) == shares.second.sum_of_y(second)
}

spec fn Mix.total(self) -> Int { @first + @middle + @last }

spec fn Mix.is_valid(self) -> Bool { @first >= 0 and @middle >= 0 and @last >= 0 and @total() > 0 }

spec fn Mix.sum_of_x(self, points: [Point]) -> Int {
  require points.size > 0

  @first * points[0].x + @middle * points[points.size / 2].x + @last * points[points.size - 1].x
}

spec fn Mix.sum_of_y(self, points: [Point]) -> Int {
  require points.size > 0

  @first * points[0].y + @middle * points[points.size / 2].y + @last * points[points.size - 1].y
}
