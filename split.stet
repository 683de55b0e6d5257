// A way to share out the plane between the groups, which is what the search finds. It's a line that
// has only just turned past some points, and centering.stet makes a `Line` of it.
//
// The group that the search takes its pivots from is called "own", and the other's points are its
// rivals.

part proofs/split

import ./cost { Cost }
import ./loss { kept_first, kept_second }
import ./plane { AnyLine, Group, HalfPlane, Point, Vector, level, vector }

// How one line shares out the plane, and what that costs. With no cut, the rivals get it all.
internal data Split<C: Cost> { own: Group, cut: Cut?, cost: C }

internal fn Split.side(self, point: Point) -> Group {
  if @cut is some(cut) and cut.gives_to_own(point) { @own } else { @own.other() }
}

// Returns a half-plane that has the group's side, and at most a line of other places. There's none
// if one side has the whole plane.
internal fn Split.half_for(self, group: Group) -> HalfPlane? {
  claim if result is some(half) {
    every point: Point { @side(point) != group or half.has(point) }
  }

  cut = try @cut
  left = Vector { x: -cut.direction.y, y: cut.direction.x }
  is_on_left = (group == @own) == cut.own_is_left
  normal = if is_on_left { Vector { x: -left.x, y: -left.y } } else { left }
  HalfPlane { normal, edge: normal.level(cut.pivot) }
}

// The points of each group that some one line has on their own side.
internal data Kept { first: List<Point>, second: List<Point> }

internal fn Split.kept(self, first: [Point], second: [Point]) -> Kept {
  proved require @has_direction()
  claim result.first == kept_first(@as_line(), first)
  claim result.second == kept_second(@as_line(), second)

  proof split_is_a_line(self)
  Kept {
    first: first.filter(point => @side(point) == :first),
    second: second.filter(point => @side(point) == :second),
  }
}

// A line through the pivot that has turned counterclockwise just past a direction, so that no other
// place with whole coordinates is on it. The pivot's own place goes to the own group.
internal data Cut { pivot: Point, direction: Vector, own_is_left: Bool }

internal fn Cut.gives_to_own(self, point: Point) -> Bool {
  path = @pivot.to(point)
  path.is_zero() or is_left(path, @direction) == @own_is_left
}

// Says whether a path ends on the left of a line that has turned just past a direction.
internal fn is_left(path: Vector, direction: Vector) -> Bool {
  turn = direction.cross(path)
  turn > 0 or (turn == 0 and direction.dot(path) < 0)
}
