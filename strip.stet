// A strip between two parallel lines, and the one that two or three points hold in place.

part proofs/strip, proofs/unique

must only panic explicitly

import ./plane {
  Line, Point, Step, Vector, are_distinct, level, like_steps_agree, max_coordinate, same_sign, step,
}

type Coefficient = Int where -2 * max_coordinate <= it <= 2 * max_coordinate
type Level = i128 where -(1 << 124) <= it <= 1 << 124

// The places where low < a * x + b * y < high. The first group belongs at `low` or below, and the
// second at `high` or above. In a strip that this package finds, `a` and `b` have no common factor.
pub data Strip { a: Coefficient, b: Coefficient, low: Level, high: Level }
  where (a != 0 or b != 0) and low < high

// Returns the line that runs down the middle of the strip.
pub fn Strip.middle(self) -> Line {
  claim every point: Point {
    gap = 2 * level(@a, @b, point) - (@low + @high)
    (level(result.a, result.b, point) < result.c) == (gap < 0)
      and (level(result.a, result.b, point) > result.c) == (gap > 0)
  }

  claim if @is_in_lowest_terms() { result.is_in_lowest_terms() }

  sum = @low + @high
  proof middle_has_no_factor(self)
  if sum % 2 == 0 {
    Line { a: @a, b: @b, c: sum / 2 }
  } else {
    Line { a: 2 * @a, b: 2 * @b, c: sum }
  }
}

// Returns the distance between the strip's edges. It's the only number here that's rounded.
pub fn Strip.width(self) -> F64 { F64(@high - @low) / F64(@a).hypot(F64(@b)) }

// Returns the strip that these points hold, if they are a point of each group, or else a point that
// faces a segment of the other group.
internal fn held_by(first: [Point], second: [Point]) -> Strip? {
  claim if result is some(strip) {
    2 <= first.size + second.size <= 3
      and are_distinct(first)
      and are_distinct(second)
      and strip.is_held_by(first, second)
      and strip.is_in_lowest_terms()
      and strip.as_any().is_pinned_by(first, second)
  }

  (p, q) = (try first.first(), try second.first())
  across = match (first, second) {
    ([_], [_]) => p.to(q)
    ([_], [r, s]) | ([r, s], [_]) => r.to(s).normal_toward(p.to(q))
    else => return none
  }

  if across.is_zero() { return none }
  normal = across.in_lowest_terms()
  (low, high) = (normal.level(p), normal.level(q))
  if low >= high { return none }

  strip = Strip { a: normal.x, b: normal.y, low, high }
  if not strip.is_pinned(first, second) { return none }
  proof pinned_strip_is_widest(strip, first, second)
  strip
}

// Says whether the points are on their own edges, and stop the strip from turning either way. If it
// could turn, it could then be widened.
fn Strip.is_pinned(self, first: [Point], second: [Point]) -> Bool {
  normal = Vector { x: @a, y: @b }
  first.all(p => normal.level(p) == @low)
    and second.all(q => normal.level(q) == @high)
    and first.any(p => second.any(q => normal.cross(p.to(q)) >= 0))
    and first.any(p => second.any(q => normal.cross(p.to(q)) <= 0))
}

// Any strip at all, with no limit on its numbers.
pub spec data AnyStrip { a: Int, b: Int, low: Int, high: Int }

pub spec fn AnyStrip.lies_between(self, first: [Point], second: [Point]) -> Bool {
  @low < @high
    and (every point in first { level(@a, @b, point) <= @low })
    and every point in second { level(@a, @b, point) >= @high }
}

pub spec fn Strip.as_any(self) -> AnyStrip { AnyStrip { a: @a, b: @b, low: @low, high: @high } }

pub spec fn Strip.lies_between(self, first: [Point], second: [Point]) -> Bool {
  @as_any().lies_between(first, second)
}

pub spec fn Strip.is_in_lowest_terms(self) -> Bool { @a.gcd(@b) == 1 }

// A strip's width is (high - low) / sqrt(a^2 + b^2). This compares the squares of two widths.
pub spec fn Strip.is_as_wide_as(self, other: AnyStrip) -> Bool {
  square(@high - @low) * (square(other.a) + square(other.b))
    >= square(other.high - other.low) * (square(@a) + square(@b))
}

spec fn square(n: Int) -> Int { n * n }

pub spec fn Strip.has_no_wider_between(self, first: [Point], second: [Point]) -> Bool {
  every other: AnyStrip {
    if other.lies_between(first, second) { @is_as_wide_as(other) }
  }
}

// The points are on the strip's edges, and leave no room for a wider one.
pub spec fn Strip.is_held_by(self, first: [Point], second: [Point]) -> Bool {
  (every point in first { level(@a, @b, point) == @low })
    and (every point in second { level(@a, @b, point) == @high })
    and @has_no_wider_between(first, second)
}
