// Shows that the sums of costs never overflow, if the points' prices leave room for them all.

part of sweep

spec fn are_small<G: Goal>(goal: G, own: [Point], rivals: [Point]) -> Bool {
  goal.has_usual_prices() and (own.size + rivals.size) * goal.most_cost() < 1 << 125
}

proof fn price_is_bounded<G: Goal>(goal: G, point: Point, group: Group) {
  claim if goal.has_usual_prices() { magnitude(goal.price(point, group)) <= goal.most_cost() }
}

// No sum of some of the changes is farther from 0 than these are.

spec fn entries_bulk<C: Cost>(changes: Map<(Coordinate, Coordinate), C>) -> Int {
  changes.entry_list().sum(entry => magnitude(entry.value.parts()))
}

spec fn places_bulk<C: Cost>(places: [Place<C>]) -> Int {
  places.sum(place => magnitude(place.change.parts()))
}

spec fn Search.has_room(self) -> Bool {
  magnitude(@cost_of_none.parts()) < 1 << 125 and places_bulk(@places) < 1 << 125
}

proof fn place_sums_are_bounded<C: Cost>(
  pivot: Point,
  direction: AnyVector,
  places: [Place<C>],
  count: Int,
) {
  require 0 <= count <= places.size
  claim magnitude(change_at(pivot, places[..count])) <= places_bulk(places)
  claim magnitude(change_around(pivot, places[..count])) <= places_bulk(places)
  claim magnitude(change_left(pivot, direction, places[..count])) <= places_bulk(places)
}

proof fn entry_is_bounded<C: Cost>(changes: Map<(Coordinate, Coordinate), C>, point: Point) {
  claim if changes.get((point.x, point.y)) is some(change) {
    magnitude(change.parts()) <= entries_bulk(changes)
  }
}

spec fn can_add_up<C: Cost>(places: [Place<C>]) -> Bool {
  places_bulk(places) < 1 << 125 or every cost: C { cost.may_overflow() }
}

proof fn running_total_is_bounded<C: Cost>(places: [Place<C>], count: Int) {
  require 0 <= count <= places.size
  claim magnitude(change_of(places[..count])) <= places_bulk(places)
}
