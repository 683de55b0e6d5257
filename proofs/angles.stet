// Shows that the sort puts the crossings in the order in which the line passes them.

part of angles

// The direction is past east, and no farther than west.
internal spec fn is_in_half_turn(direction: AnyVector) -> Bool {
  direction.y > 0 or (direction.y == 0 and direction.x < 0)
}

internal spec fn are_in_half_turn<C: Cost>(crossings: [Crossing<C>]) -> Bool {
  every crossing in crossings { is_in_half_turn(crossing.direction.as_any()) }
}

// A line that has turned just past the direction has passed this crossing.
internal spec fn Crossing.is_passed_at(self, direction: AnyVector) -> Bool {
  @direction.as_any().cross(direction) >= 0
}

internal spec fn are_by_angle<C: Cost>(crossings: [Crossing<C>]) -> Bool {
  are_in_half_turn(crossings) and every j in 0..crossings.size {
    every i in 0..j { crossings[i].is_passed_at(crossings[j].direction.as_any()) }
  }
}

internal proof fn angles_are_transitive(u: AnyVector, v: AnyVector, w: AnyVector) {
  require is_in_half_turn(u), is_in_half_turn(v), is_in_half_turn(w)
  require u.cross(v) >= 0, v.cross(w) >= 0
  claim u.cross(w) >= 0

  prove u.cross(w) * v.y == u.cross(v) * w.y + v.cross(w) * u.y
}

proof fn angles_are_an_order<C: Cost>(crossings: [Crossing<C>]) {
  require are_in_half_turn(crossings)
  claim is_strict_weak_order(crossings, (a, b) => a.direction.cross(b.direction) > 0)
}

internal spec fn total_change<C: Cost>(crossings: [Crossing<C>]) -> Parts {
  total_where(crossings, _ => true, crossing => crossing.change.parts())
}

internal spec fn change_passed<C: Cost>(crossings: [Crossing<C>], direction: AnyVector) -> Parts {
  total_where(
    crossings,
    crossing => crossing.is_passed_at(direction),
    crossing => crossing.change.parts(),
  )
}

// The direction has passed the crossing before `count`, and not the one at it.
internal spec fn stops_at<C: Cost>(
  crossings: [Crossing<C>],
  count: Int,
  direction: AnyVector,
) -> Bool {
  0 <= count <= crossings.size
    and is_in_half_turn(direction)
    and (count == 0 or crossings[count - 1].is_passed_at(direction))
    and (count == crossings.size or not crossings[count].is_passed_at(direction))
}

internal proof fn passed_come_first<C: Cost>(
  crossings: [Crossing<C>],
  count: Int,
  direction: AnyVector,
) {
  require are_by_angle(crossings), stops_at(crossings, count, direction)
  claim change_passed(crossings, direction) == total_change(crossings[..count])

  prove every i in 0..count { crossings[i].is_passed_at(direction) } by {
    angles_are_transitive(
      crossings[i].direction.as_any(),
      crossings[count - 1].direction.as_any(),
      direction,
    )
  }

  prove every i in count..crossings.size { not crossings[i].is_passed_at(direction) } by {
    angles_are_transitive(
      crossings[count].direction.as_any(),
      crossings[i].direction.as_any(),
      direction,
    )
  }

  prove change_passed(crossings[..count], direction) == total_change(crossings[..count])
}

internal spec fn crossings_bulk<C: Cost>(crossings: [Crossing<C>]) -> Int {
  crossings.sum(crossing => magnitude(crossing.change.parts()))
}

internal proof fn crossing_sums_are_bounded<C: Cost>(crossings: [Crossing<C>], count: Int) {
  require 0 <= count <= crossings.size
  claim magnitude(total_change(crossings[..count])) <= crossings_bulk(crossings)
}
