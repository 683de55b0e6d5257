// Shows that the sums of costs never overflow, if the points' prices leave room for them all.

part of sweep

spec fn Search.has_room(self) -> Bool { leave_room(@places, @cost_of_none) }

proof fn place_sums_are_bounded<C: Cost>(
  pivot: Point,
  direction: AnyVector,
  places: [Place<C>],
  count: Int,
) {
  require 0 <= count <= places.size
  claim magnitude(change_at(pivot, places[..count])) <= places_bulk(places)
  claim magnitude(change_around(pivot, places[..count])) <= places_bulk(places)
  claim magnitude(change_left(pivot, direction, places[..count])) <= places_bulk(places)
}

spec fn can_add_up<C: Cost>(places: [Place<C>]) -> Bool {
  places_bulk(places) < 1 << 125 or every cost: C { cost.may_overflow() }
}

proof fn running_total_is_bounded<C: Cost>(places: [Place<C>], count: Int) {
  require 0 <= count <= places.size
  claim magnitude(change_of(places[..count])) <= places_bulk(places)
}
