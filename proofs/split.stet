// Shows that each split shares out the points as some real line does.

part of split

// This is more than any dot product of two vectors between points.
internal spec fn huge() -> Int { 1 << 126 }

// The line that's turned just past the cut's direction, and moved just off its pivot.
internal spec fn Cut.as_line(self) -> AnyLine {
  sign = if @own_is_left { 2 } else { -2 }
  a = sign * (huge() * @direction.y + @direction.x)
  b = sign * (@direction.y - huge() * @direction.x)
  AnyLine { a, b, c: level(a, b, @pivot) + 1 }
}

internal spec fn Cut.agrees_at(self, line: AnyLine, point: Point) -> Bool {
  if @gives_to_own(point) {
    level(line.a, line.b, point) < line.c
  } else {
    level(line.a, line.b, point) > line.c
  }
}

internal proof fn cut_agrees_with_line(cut: Cut, point: Point) {
  require not cut.direction.is_zero()
  claim cut.agrees_at(cut.as_line(), point)

  (line, direction, path) = (cut.as_line(), cut.direction.as_any(), vector(cut.pivot, point))
  lean = huge() * direction.cross(path) - direction.dot(path)
  prove level(line.a, line.b, point) - line.c
    == (if cut.own_is_left { -2 * lean } else { 2 * lean }) - 1
  plane.turning_keeps_signs(direction, path, path)
  prove if not path.is_zero() { path.dot(path) > 0 }
}

spec fn reversed(line: AnyLine) -> AnyLine { AnyLine { a: -line.a, b: -line.b, c: -line.c } }

// Turns a line round, if need be, so that this group's side is the lower one. Twice undoes it.
internal spec fn facing(line: AnyLine, group: Group) -> AnyLine {
  if group == :first { line } else { reversed(line) }
}

internal spec fn Split.has_direction(self) -> Bool {
  cut = @cut else return true
  not cut.direction.is_zero()
}

// With no cut, the line is so far out that every point is the rivals'.
internal spec fn Split.own_line(self) -> AnyLine {
  if @cut is some(cut) { cut.as_line() } else { AnyLine { a: 1, b: 0, c: -huge() } }
}

internal spec fn Split.as_line(self) -> AnyLine { facing(@own_line(), @own) }

internal proof fn split_is_a_line<C: Cost>(split: Split<C>) {
  require split.has_direction()

  spec line = split.as_line()
  claim every point: Point {
    if split.side(point) == :first {
      level(line.a, line.b, point) < line.c
    } else {
      level(line.a, line.b, point) > line.c
    }
  } by {
    if split.cut is some(cut) { cut_agrees_with_line(cut, point) }
  }
}
