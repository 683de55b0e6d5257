// Compares the losses of two lines, where one keeps every point that the other does.

part of loss

internal spec fn no_errors() -> Errors { Errors { first: 0, second: 0, count: 0 } }

internal spec fn Errors.plus(self, other: Errors) -> Errors {
  Errors {
    first: @first + other.first,
    second: @second + other.second,
    count: @count + other.count,
  }
}

internal spec fn Errors.is_within(self, other: Errors) -> Bool {
  @first <= other.first and @second <= other.second and @count <= other.count
}

// No line does better in one of the three numbers, unless it does worse in another. That's so of
// a line that's best for any of our goals.
internal spec fn is_tight(line: AnyLine, first: [Point], second: [Point]) -> Bool {
  every other: AnyLine {
    if errors_of(other, first, second).is_within(errors_of(line, first, second)) {
      errors_of(other, first, second) == errors_of(line, first, second)
    }
  }
}

internal proof fn dividing_is_best(line: AnyLine, first: [Point], second: [Point]) {
  require line.divides(first, second)
  claim errors_of(line, first, second) == no_errors()
  claim every other: AnyLine { no_errors().is_within(errors_of(other, first, second)) }
  claim kept_first(line, first) == first and kept_second(line, second) == second
}

spec fn keeps_as_much(line: AnyLine, other: AnyLine, first: [Point], second: [Point]) -> Bool {
  (every p in first {
    if level(other.a, other.b, p) < other.c { level(line.a, line.b, p) < line.c }
  })
    and every q in second {
      if level(other.a, other.b, q) > other.c { level(line.a, line.b, q) > line.c }
    }
}

// If the count is no smaller, it has kept no point besides.
proof fn same_count_keeps_same(line: AnyLine, other: AnyLine, first: [Point], second: [Point]) {
  require keeps_as_much(line, other, first, second)
  require loss_of(line, first, second).count >= loss_of(other, first, second).count
  claim keeps_as_much(other, line, first, second)

  // The line misplaces no more of either group than the other line does.
  fewer_unless_same(
    first,
    p => level(line.a, line.b, p) >= line.c,
    p => level(other.a, other.b, p) >= other.c,
  )

  // Neither group's count can make up for the other's.
  fewer_unless_same(
    second,
    q => level(line.a, line.b, q) <= line.c,
    q => level(other.a, other.b, q) <= other.c,
  )
}

proof fn fewer_unless_same(points: [Point], rare: fn(Point) -> Bool, common: fn(Point) -> Bool) {
  require every p in points {
    if rare(p) { common(p) }
  }

  claim points.count(rare) <= points.count(common)
  claim if points.count(rare) == points.count(common) {
    every p in points { rare(p) == common(p) }
  }

  if points.size > 0 { fewer_unless_same(points[..points.size - 1], rare, common) }
}

proof fn best_is_not_bettered(line: AnyLine, best: AnyLine, first: [Point], second: [Point]) {
  require is_tight(best, first, second), keeps_as_much(line, best, first, second)
  claim errors_of(line, first, second) == errors_of(best, first, second)
    and keeps_as_much(best, line, first, second)

  same_count_keeps_same(line, best, first, second)
}

internal proof fn keeping_the_best_is_best(
  line: AnyLine,
  best: AnyLine,
  first: [Point],
  second: [Point],
) {
  require is_tight(best, first, second),
    line.divides(kept_first(best, first), kept_second(best, second))
  claim errors_of(line, first, second) == errors_of(best, first, second)
  claim kept_first(line, first) == kept_first(best, first)
  claim kept_second(line, second) == kept_second(best, second)

  best_is_not_bettered(line, best, first, second)
}

// Half a unit to one side, the line would gain a point that's on it, and lose none.
internal proof fn best_touches_no_point(best: AnyLine, first: [Point], second: [Point]) {
  require is_tight(best, first, second)
  claim every point in first + second { level(best.a, best.b, point) != best.c }

  best_is_not_bettered(
    AnyLine { a: 2 * best.a, b: 2 * best.b, c: 2 * best.c + 1 },
    best,
    first,
    second,
  )
  best_is_not_bettered(
    AnyLine { a: 2 * best.a, b: 2 * best.b, c: 2 * best.c - 1 },
    best,
    first,
    second,
  )
}

// This line is so far out that it gives every point to one group.
internal spec fn sparing(group: Group) -> AnyLine {
  AnyLine { a: 1, b: 0, c: if group == :first { 1 << 62 } else { -(1 << 62) } }
}

internal proof fn any_group_can_be_spared(group: Group, first: [Point], second: [Point]) {
  claim errors_of(sparing(group), first, second).share(group) == 0
}
