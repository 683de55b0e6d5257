// Shows that a rotation works out the true cost of every line through its pivot.

part of rotation

// No line through the pivot does better, among those that come before the crossing at `count`.
spec fn beats_all_before<G: Goal>(
  state: Search<G>,
  pivot: Point,
  crossings: [Crossing<G.Cost>],
  count: Int,
) -> Bool {
  every direction: AnyVector {
    if is_in_half_turn(direction)
        and not (0 <= count < crossings.size and crossings[count].is_passed_at(direction)) {
      state.beats(pivot, direction)
    }
  }
}

// The crossings tell what's on the left of the line at each point of the half turn.
spec fn track<C: Cost>(crossings: [Crossing<C>], pivot: Point, places: [Place<C>]) -> Bool {
  are_in_half_turn(crossings) and every direction: AnyVector {
    if is_in_half_turn(direction) {
      change_left(pivot, direction, places)
        == change_left(pivot, east.as_any(), places).plus(change_passed(crossings, direction))
    }
  }
}

proof fn one_more_is_tracked<C: Cost>(
  crossings: [Crossing<C>],
  pivot: Point,
  places: [Place<C>],
  i: Int,
  crossing: Crossing<C>,
) {
  require 0 <= i < places.size, track(crossings, pivot, places[..i])
  require not vector(pivot, places[i].point).is_zero()
  require if is_in_half_turn(vector(pivot, places[i].point)) {
    crossing.direction.as_any() == vector(pivot, places[i].point)
      and crossing.change.parts() == no_cost().minus(places[i].change.parts())
  } else {
    crossing.direction.as_any() == vector(places[i].point, pivot)
      and crossing.change.parts() == places[i].change.parts()
  }

  claim track(crossings + [crossing], pivot, places[..i + 1])

  prove every direction: AnyVector {
    if is_in_half_turn(direction) {
      change_left(pivot, direction, places[..i + 1])
        == change_left(pivot, east.as_any(), places[..i + 1])
          .plus(change_passed(crossings + [crossing], direction))
    }
  }
}

proof fn sorted_still_track<C: Cost>(
  unsorted: [Crossing<C>],
  crossings: [Crossing<C>],
  pivot: Point,
  places: [Place<C>],
) {
  require track(unsorted, pivot, places), is_permutation(crossings, unsorted)
  claim track(crossings, pivot, places)
}

// Between one crossing and the next, the same places are on the left.
proof fn left_is_running_total<C: Cost>(
  crossings: [Crossing<C>],
  count: Int,
  pivot: Point,
  places: [Place<C>],
) {
  require track(crossings, pivot, places), are_by_angle(crossings), 0 <= count <= crossings.size
  claim every direction: AnyVector {
    if stops_at(crossings, count, direction) {
      change_left(pivot, direction, places)
        == change_left(pivot, east.as_any(), places).plus(total_change(crossings[..count]))
    }
  } by {
    passed_come_first(crossings, count, direction)
  }
}

// No line stops between two crossings that are in line with the pivot.
proof fn parallel_cross_together<C: Cost>(crossing: Crossing<C>, next: Crossing<C>) {
  require is_in_half_turn(crossing.direction.as_any()), is_in_half_turn(next.direction.as_any())
  claim every direction: AnyVector {
    if is_in_half_turn(direction)
        and crossing.direction.cross(next.direction) == 0
        and crossing.is_passed_at(direction) {
      next.is_passed_at(direction)
    }
  } by {
    angles_are_transitive(next.direction.as_any(), crossing.direction.as_any(), direction)
  }
}
