// A strip between two parallel lines, and the one that two or three points hold in place.

part proofs/strip, proofs/unique

must only panic explicitly

import ./plane {
  AnyVector, Line, Point, Vector, are_distinct, level, like_vectors_agree, max_coordinate,
  same_sign, vector,
}

type Coefficient = Int where -2 * max_coordinate <= it <= 2 * max_coordinate
type Level = i128 where -(1 << 124) <= it <= 1 << 124

// The places where low < a * x + b * y < high. The first group belongs at `low` or below, and the
// second at `high` or above. In a strip that this package finds, `a` and `b` have no common factor.
pub data Strip { a: Coefficient, b: Coefficient, low: Level, high: Level }
  where (a != 0 or b != 0) and low < high

// Returns the line that runs down the middle of the strip. If that's upright or level, and halfway
// between two whole numbers, it moves to the one on the first group's side. In a strip that's only
// one unit wide it stays, since it would land on the first group's points.
pub fn Strip.middle(self) -> Line {
  claim if @middle_moves() { @is_moved_middle(result) } else { @is_exact_middle(result) }

  // Wherever it falls, it never reaches a place where either group may have a point.
  claim every point: Point {
    (level(@a, @b, point) > @low or level(result.a, result.b, point) < result.c)
      and (level(@a, @b, point) < @high or level(result.a, result.b, point) > result.c)
  }

  claim if @is_in_lowest_terms() { result.is_in_lowest_terms() }

  // A threshold needs no dividing, whenever a whole number lies between the groups.
  claim if @is_in_lowest_terms() and (@a == 0 or @b == 0) and @high - @low > 1 {
    (result.a + result.b).abs() == 1
  }

  sum = @low + @high
  if @a == 0 or @b == 0 {
    // One unit across the strip adds this much to a * x + b * y.
    unit = i128(@a + @b).abs()
    proof odd_multiples_leave_one_unit(sum, unit)
    if sum.floor_mod(2 * unit) == unit and @high - @low > unit {
      return Line { a: @a.sign(), b: @b.sign(), c: sum.floor_div(2 * unit) }
    }
  }

  proof middle_has_no_factor(self)
  if sum % 2 == 0 {
    Line { a: @a, b: @b, c: sum / 2 }
  } else {
    Line { a: 2 * @a, b: 2 * @b, c: sum }
  }
}

// Returns the distance between the strip's edges. It's the only number here that's rounded.
pub fn Strip.width(self) -> F64 { F64(@high - @low) / F64(@a).hypot(F64(@b)) }

// Returns the strip that these points hold, if they are a point of each group, or else a point that
// faces a segment of the other group.
internal fn held_by(first: [Point], second: [Point]) -> Strip? {
  claim if result is some(strip) {
    2 <= first.size + second.size <= 3
      and are_distinct(first)
      and are_distinct(second)
      and strip.is_held_by(first, second)
      and strip.is_in_lowest_terms()
      and strip.as_any().is_pinned_by(first, second)
  }

  (p, q) = (try first.first(), try second.first())
  across = match (first, second) {
    ([_], [_]) => p.to(q)
    ([_], [r, s]) | ([r, s], [_]) => r.to(s).normal_toward(p.to(q))
    else => return none
  }

  if across.is_zero() { return none }
  normal = across.in_lowest_terms()
  (low, high) = (normal.level(p), normal.level(q))
  if low >= high { return none }

  strip = Strip { a: normal.x, b: normal.y, low, high }
  if not strip.is_pinned(first, second) { return none }
  proof pinned_strip_is_widest(strip, first, second)
  strip
}

// Says whether the points are on their own edges, and stop the strip from turning either way. If it
// could turn, it could then be widened.
fn Strip.is_pinned(self, first: [Point], second: [Point]) -> Bool {
  normal = Vector { x: @a, y: @b }
  first.all(p => normal.level(p) == @low)
    and second.all(q => normal.level(q) == @high)
    and first.any(p => second.any(q => normal.cross(p.to(q)) >= 0))
    and first.any(p => second.any(q => normal.cross(p.to(q)) <= 0))
}

// Any strip at all, with no limit on its numbers.
pub spec data AnyStrip { a: Int, b: Int, low: Int, high: Int }

pub spec fn AnyStrip.lies_between(self, first: [Point], second: [Point]) -> Bool {
  @low < @high
    and (every point in first { level(@a, @b, point) <= @low })
    and every point in second { level(@a, @b, point) >= @high }
}

pub spec fn Strip.as_any(self) -> AnyStrip { AnyStrip { a: @a, b: @b, low: @low, high: @high } }

pub spec fn Strip.lies_between(self, first: [Point], second: [Point]) -> Bool {
  @as_any().lies_between(first, second)
}

pub spec fn Strip.is_in_lowest_terms(self) -> Bool { @a.gcd(@b) == 1 }

// How much a * x + b * y grows with one unit across a strip that's upright or level.
spec fn Strip.unit(self) -> Int { max(max(@a, -@a), max(@b, -@b)) }

// The strip is upright or level and over a unit wide, and its middle is an odd number of halves.
pub spec fn Strip.middle_moves(self) -> Bool {
  (@a == 0 or @b == 0) and @high - @low > @unit() and is_odd_multiple(@low + @high, @unit())
}

spec fn is_odd_multiple(n: Int, of: Int) -> Bool { of > 0 and n % of == 0 and n / of % 2 != 0 }

// The line faces as the strip does, and is as far from one edge as from the other.
pub spec fn Strip.is_exact_middle(self, line: Line) -> Bool {
  (line.a == @a and line.b == @b and 2 * line.c == @low + @high)
    or (line.a == 2 * @a and line.b == 2 * @b and line.c == @low + @high)
}

// The line faces as the strip does, is on a whole number, and is half a unit from the exact middle
// on the first group's side.
pub spec fn Strip.is_moved_middle(self, line: Line) -> Bool {
  line.a * @unit() == @a
    and line.b * @unit() == @b
    and 2 * line.c * @unit() == @low + @high - @unit()
}

// A strip's width is (high - low) / sqrt(a^2 + b^2). This compares the squares of two widths.
pub spec fn Strip.is_as_wide_as(self, other: AnyStrip) -> Bool {
  square(@high - @low) * (square(other.a) + square(other.b))
    >= square(other.high - other.low) * (square(@a) + square(@b))
}

spec fn square(n: Int) -> Int { n * n }

pub spec fn Strip.has_no_wider_between(self, first: [Point], second: [Point]) -> Bool {
  every other: AnyStrip {
    if other.lies_between(first, second) { @is_as_wide_as(other) }
  }
}

// The points are on the strip's edges, and leave no room for a wider one.
pub spec fn Strip.is_held_by(self, first: [Point], second: [Point]) -> Bool {
  (every point in first { level(@a, @b, point) == @low })
    and (every point in second { level(@a, @b, point) == @high })
    and @has_no_wider_between(first, second)
}
