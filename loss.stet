// Defines what a line loses, and what it is to be a best line. Only claims use this module.

part proofs/loss

import ./plane { AnyLine, Group, Point, level }

// Each group's weight, and the number, of the points that aren't strictly on their own side of a
// line.
pub spec data Errors { first: Int, second: Int, count: Int }

pub spec fn errors_of(line: AnyLine, first: [Point], second: [Point]) -> Errors {
  Errors {
    first: first.sum(p => if level(line.a, line.b, p) >= line.c { p.weight } else { 0 }),
    second: second.sum(q => if level(line.a, line.b, q) <= line.c { q.weight } else { 0 }),
    count: first.count(p => level(line.a, line.b, p) >= line.c)
      + second.count(q => level(line.a, line.b, q) <= line.c),
  }
}

// The same, with the groups' weights added together.
pub spec data Loss { weight: Int, count: Int }

pub spec fn Errors.loss(self) -> Loss { Loss { weight: @first + @second, count: @count } }

pub spec fn loss_of(line: AnyLine, first: [Point], second: [Point]) -> Loss {
  errors_of(line, first, second).loss()
}

// Weight comes first, and the count breaks a tie.
pub spec fn Loss.is_at_most(self, other: Loss) -> Bool {
  @weight < other.weight or (@weight == other.weight and @count <= other.count)
}

pub spec fn is_best(line: AnyLine, first: [Point], second: [Point]) -> Bool {
  every other: AnyLine {
    loss_of(line, first, second).is_at_most(loss_of(other, first, second))
  }
}

pub spec fn Errors.share(self, group: Group) -> Int {
  if group == :first { @first } else { @second }
}

// The other group's weight comes first, then the capped group's, and then the count.
pub spec fn Errors.serves_as_well(self, other: Errors, capped: Group) -> Bool {
  free: Group = if capped == :first { :second } else { :first }
  if @share(free) != other.share(free) { return @share(free) < other.share(free) }
  if @share(capped) != other.share(capped) { return @share(capped) < other.share(capped) }
  @count <= other.count
}

pub spec fn is_best_within(
  line: AnyLine,
  first: [Point],
  second: [Point],
  capped: Group,
  cap: Int,
) -> Bool {
  errors = errors_of(line, first, second)
  errors.share(capped) <= cap and every other: AnyLine {
    if errors_of(other, first, second).share(capped) <= cap {
      errors.serves_as_well(errors_of(other, first, second), capped)
    }
  }
}

// It's smaller for one group, and no larger for the other.
pub spec fn Errors.beats(self, other: Errors) -> Bool {
  (@first < other.first and @second <= other.second)
    or (@second < other.second and @first <= other.first)
}

// To match is to misplace the same weights, in no more points.
pub spec fn Errors.matches_or_beats(self, other: Errors) -> Bool {
  @beats(other) or (@first == other.first and @second == other.second and @count <= other.count)
}

// The points of each group that are strictly on their own side of a line.

pub spec fn kept_first(line: AnyLine, first: [Point]) -> [Point] {
  first.filter(p => level(line.a, line.b, p) < line.c)
}

pub spec fn kept_second(line: AnyLine, second: [Point]) -> [Point] {
  second.filter(q => level(line.a, line.b, q) > line.c)
}
