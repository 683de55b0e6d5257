// Shows that a rotation works out the true cost of every line through its pivot.

part of sweep

// What `is_left` tests, for a direction of any size.
spec fn ends_left(path: AnyVector, direction: AnyVector) -> Bool {
  direction.cross(path) > 0 or (direction.cross(path) == 0 and direction.dot(path) < 0)
}

spec fn change_at<C: Cost>(pivot: Point, places: [Place<C>]) -> Errors {
  change_where(places, point => vector(pivot, point).is_zero())
}

spec fn change_around<C: Cost>(pivot: Point, places: [Place<C>]) -> Errors {
  change_where(places, point => not vector(pivot, point).is_zero())
}

spec fn change_left<C: Cost>(pivot: Point, direction: AnyVector, places: [Place<C>]) -> Errors {
  change_where(places, point => ends_left(vector(pivot, point), direction))
}

// The sum of the changes of the places that a cut gives to the own group.
spec fn change_by_cut<C: Cost>(
  pivot: Point,
  direction: AnyVector,
  own_is_left: Bool,
  places: [Place<C>],
) -> Errors {
  left = change_left(pivot, direction, places)
  change_at(pivot, places)
    .plus(if own_is_left { left } else { change_around(pivot, places).minus(left) })
}

// The split's cost is what the places add up to.
spec fn adds_up<C: Cost>(split: Split<C>, own: Group, cost_of_none: C, places: [Place<C>]) -> Bool {
  cut = split.cut else return split.own == own and split.cost.parts() == cost_of_none.parts()
  change = change_by_cut(cut.pivot, cut.direction.as_any(), cut.own_is_left, places)
  split.own == own
    and not cut.direction.is_zero()
    and split.cost.parts() == cost_of_none.parts().plus(change)
}

spec fn Search.stands_for(self, own: [Point], rivals: [Point]) -> Bool {
  @cost_of_none.parts() == total_cost(@goal, own, @own)
    and stand_for_points(@places, @goal, @own, own, rivals)
}

spec fn Search.is_sound(self) -> Bool {
  every split in @goal.splits(@found) { adds_up(split, @own, @cost_of_none, @places) }
}

// The search has found a split that's as good as one of this cost.
spec fn Search.matches(self, cost: Errors) -> Bool { has_match(@goal, @goal.splits(@found), cost) }

spec fn Search.improves_on(self, before: Search<G>) -> Bool {
  identical(self, Search { ..before, found: @found }) and @is_sound() and every cost: Errors {
    if before.matches(cost) { @matches(cost) }
  }
}

// The line through the pivot is no better than what's been found, either way round.
spec fn Search.beats(self, pivot: Point, direction: AnyVector) -> Bool {
  @matches(@cost_of_none.parts().plus(change_by_cut(pivot, direction, true, @places)))
    and @matches(@cost_of_none.parts().plus(change_by_cut(pivot, direction, false, @places)))
}

spec fn Search.beats_all_through(self, pivot: Point) -> Bool {
  every direction: AnyVector {
    if is_in_half_turn(direction) { @beats(pivot, direction) }
  }
}

// The same, for the lines that come before the crossing at `count`.
spec fn Search.beats_all_before(
  self,
  pivot: Point,
  crossings: [Crossing<G.Cost>],
  count: Int,
) -> Bool {
  every direction: AnyVector {
    if is_in_half_turn(direction)
        and not (0 <= count < crossings.size and crossings[count].is_passed_at(direction)) {
      @beats(pivot, direction)
    }
  }
}

spec fn Rotation.adds_up(self, cost_of_none: C, places: [Place<C>]) -> Bool {
  @base.parts() == cost_of_none.parts().plus(change_at(@pivot, places))
    and @all_changes.parts() == change_around(@pivot, places)
}

// The crossings tell what's on the left of the line at each point of the half turn.
spec fn track<C: Cost>(crossings: [Crossing<C>], pivot: Point, places: [Place<C>]) -> Bool {
  are_in_half_turn(crossings) and every direction: AnyVector {
    if is_in_half_turn(direction) {
      change_left(pivot, direction, places)
        == change_left(pivot, east.as_any(), places).plus(change_passed(crossings, direction))
    }
  }
}

proof fn one_more_is_tracked<C: Cost>(
  crossings: [Crossing<C>],
  pivot: Point,
  places: [Place<C>],
  i: Int,
  crossing: Crossing<C>,
) {
  require 0 <= i < places.size, track(crossings, pivot, places[..i])
  require not vector(pivot, places[i].point).is_zero()
  require if is_in_half_turn(vector(pivot, places[i].point)) {
    crossing.direction.as_any() == vector(pivot, places[i].point)
      and crossing.change.parts() == no_errors().minus(places[i].change.parts())
  } else {
    crossing.direction.as_any() == vector(places[i].point, pivot)
      and crossing.change.parts() == places[i].change.parts()
  }

  claim track(crossings + [crossing], pivot, places[..i + 1])

  prove every direction: AnyVector {
    if is_in_half_turn(direction) {
      change_left(pivot, direction, places[..i + 1])
        == change_left(pivot, east.as_any(), places[..i + 1])
          .plus(change_passed(crossings + [crossing], direction))
    }
  }
}

proof fn sorted_still_track<C: Cost>(
  unsorted: [Crossing<C>],
  crossings: [Crossing<C>],
  pivot: Point,
  places: [Place<C>],
) {
  require track(unsorted, pivot, places), is_permutation(crossings, unsorted)
  claim track(crossings, pivot, places)
}

// Between one crossing and the next, the same places are on the left.
proof fn left_is_running_total<C: Cost>(
  crossings: [Crossing<C>],
  count: Int,
  pivot: Point,
  places: [Place<C>],
) {
  require track(crossings, pivot, places), are_by_angle(crossings), 0 <= count <= crossings.size
  claim every direction: AnyVector {
    if stops_at(crossings, count, direction) {
      change_left(pivot, direction, places)
        == change_left(pivot, east.as_any(), places).plus(total_change(crossings[..count]))
    }
  } by {
    passed_come_first(crossings, count, direction)
  }
}

// No line stops between two crossings that are in line with the pivot.
proof fn parallel_cross_together<C: Cost>(crossing: Crossing<C>, next: Crossing<C>) {
  require is_in_half_turn(crossing.direction.as_any()), is_in_half_turn(next.direction.as_any())
  claim every direction: AnyVector {
    if is_in_half_turn(direction)
        and crossing.direction.cross(next.direction) == 0
        and crossing.is_passed_at(direction) {
      next.is_passed_at(direction)
    }
  } by {
    angles_are_transitive(next.direction.as_any(), crossing.direction.as_any(), direction)
  }
}
