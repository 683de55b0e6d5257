// Defines what a line through a pivot costs, and what a search has ruled out so far.

part of search

// What `is_left` tests, for a direction of any size.
internal spec fn ends_left(path: AnyVector, direction: AnyVector) -> Bool {
  direction.cross(path) > 0 or (direction.cross(path) == 0 and direction.dot(path) < 0)
}

internal spec fn change_at<C: Cost>(pivot: Point, places: [Place<C>]) -> Parts {
  change_where(places, point => vector(pivot, point).is_zero())
}

internal spec fn change_around<C: Cost>(pivot: Point, places: [Place<C>]) -> Parts {
  change_where(places, point => not vector(pivot, point).is_zero())
}

internal spec fn change_left<C: Cost>(
  pivot: Point,
  direction: AnyVector,
  places: [Place<C>],
) -> Parts {
  change_where(places, point => ends_left(vector(pivot, point), direction))
}

// The sum of the changes of the places that a cut gives to the own group.
internal spec fn change_by_cut<C: Cost>(
  pivot: Point,
  direction: AnyVector,
  own_is_left: Bool,
  places: [Place<C>],
) -> Parts {
  left = change_left(pivot, direction, places)
  change_at(pivot, places)
    .plus(if own_is_left { left } else { change_around(pivot, places).minus(left) })
}

// The split's cost is what the places add up to.
spec fn adds_up<C: Cost>(split: Split<C>, own: Group, cost_of_none: C, places: [Place<C>]) -> Bool {
  cut = split.cut else return split.own == own and split.cost.parts() == cost_of_none.parts()
  change = change_by_cut(cut.pivot, cut.direction.as_any(), cut.own_is_left, places)
  split.own == own
    and not cut.direction.is_zero()
    and split.cost.parts() == cost_of_none.parts().plus(change)
}

internal spec fn Search.stands_for(self, own: [Point], rivals: [Point]) -> Bool {
  @cost_of_none.parts() == total_cost(@goal, own, @own)
    and stand_for_points(@places, @goal, @own, own, rivals)
}

internal spec fn Search.is_sound(self) -> Bool {
  every split in @goal.splits(@found) { adds_up(split, @own, @cost_of_none, @places) }
}

// The search has found a split that's as good as one of this cost.
internal spec fn Search.matches(self, cost: Parts) -> Bool {
  has_match(@goal, @goal.splits(@found), cost)
}

internal spec fn Search.improves_on(self, before: Search<G>) -> Bool {
  identical(self, Search { ..before, found: @found }) and @is_sound() and every cost: Parts {
    if before.matches(cost) { @matches(cost) }
  }
}

// The line through the pivot is no better than what's been found, either way round.
internal spec fn Search.beats(self, pivot: Point, direction: AnyVector) -> Bool {
  @matches(@cost_of_none.parts().plus(change_by_cut(pivot, direction, true, @places)))
    and @matches(@cost_of_none.parts().plus(change_by_cut(pivot, direction, false, @places)))
}

internal spec fn Search.beats_all_through(self, pivot: Point) -> Bool {
  every direction: AnyVector {
    if is_in_half_turn(direction) { @beats(pivot, direction) }
  }
}

internal spec fn PivotCosts.adds_up(self, cost_of_none: C, places: [Place<C>]) -> Bool {
  @base.parts() == cost_of_none.parts().plus(change_at(@pivot, places))
    and @all_changes.parts() == change_around(@pivot, places)
}

internal spec fn Search.has_room(self) -> Bool { leave_room(@places, @cost_of_none) }

internal proof fn place_sums_are_bounded<C: Cost>(
  pivot: Point,
  direction: AnyVector,
  places: [Place<C>],
  count: Int,
) {
  require 0 <= count <= places.size
  claim magnitude(change_at(pivot, places[..count])) <= places_bulk(places)
  claim magnitude(change_around(pivot, places[..count])) <= places_bulk(places)
  claim magnitude(change_left(pivot, direction, places[..count])) <= places_bulk(places)
}
