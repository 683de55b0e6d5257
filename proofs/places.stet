// Shows that the places' changes add up to what a line costs, and that their sums can't overflow if
// the points' prices leave room for them all.

part of places

internal spec fn change_where<C: Cost>(places: [Place<C>], counts: fn(Point) -> Bool) -> Parts {
  total_where(places, place => counts(place.point), place => place.change.parts())
}

internal spec fn is_below(line: AnyLine, x: Int, y: Int) -> Bool {
  line.a * x + line.b * y < line.c
}

internal spec fn total_cost<G: Goal>(goal: G, points: [Point], group: Group) -> Parts {
  total_where(points, _ => true, point => goal.price(point, group))
}

// The total cost of the points that are on the own group's side of the line.
internal spec fn cost_below<G: Goal>(
  goal: G,
  line: AnyLine,
  points: [Point],
  group: Group,
) -> Parts {
  total_where(points, point => is_below(line, point.x, point.y), point => goal.price(point, group))
}

internal spec fn change_below<C: Cost>(line: AnyLine, places: [Place<C>]) -> Parts {
  change_where(places, point => is_below(line, point.x, point.y))
}

spec fn entries_below<C: Cost>(line: AnyLine, changes: Map<(Coordinate, Coordinate), C>) -> Parts {
  total_where(
    changes.entry_list(),
    entry => is_below(line, entry.key.0, entry.key.1),
    entry => entry.value.parts(),
  )
}

// The places stand for these points, whichever line splits them.
internal spec fn stand_for_points<G: Goal>(
  places: [Place<G.Cost>],
  goal: G,
  group: Group,
  own: [Point],
  rivals: [Point],
) -> Bool {
  every line: AnyLine {
    change_below(line, places)
      == cost_below(goal, line, rivals, group.other()).minus(cost_below(goal, line, own, group))
  }
}

spec fn has_point_at(points: [Point], x: Int, y: Int) -> Bool {
  any point in points { point.x == x and point.y == y }
}

// Giving these points to the own group lowers some part of the cost.
spec fn gains<C: Cost>(change: C) -> Bool { not no_cost().is_within(change.parts()) }

spec fn gains_only_at<C: Cost>(changes: Map<(Coordinate, Coordinate), C>, own: [Point]) -> Bool {
  every key, change in changes { not gains(change) or has_point_at(own, key.0, key.1) }
}

internal spec fn are_apart<C: Cost>(places: [Place<C>]) -> Bool {
  places.all_distinct(place => (place.point.x, place.point.y))
}

// No place comes twice, and only one that has an own point can be a pivot.
internal spec fn are_merged<C: Cost>(places: [Place<C>], own: [Point]) -> Bool {
  are_apart(places) and every place in places {
    not gains(place.change) or has_point_at(own, place.point.x, place.point.y)
  }
}

internal spec fn Place.is_pivot(self) -> Bool { gains(@change) }

internal proof fn pivots_are_few<C: Cost>(places: [Place<C>], own: [Point]) {
  require are_merged(places, own)
  claim places.filter(place => place.is_pivot()).size <= places_of(own).size

  pigeonhole(
    places.filter(place => place.is_pivot()),
    place => (place.point.x, place.point.y),
    places_of(own).keys(),
  )
}

internal spec fn are_small<G: Goal>(goal: G, own: [Point], rivals: [Point]) -> Bool {
  goal.has_usual_prices() and (own.size + rivals.size) * goal.most_cost() < 1 << 125
}

proof fn price_is_bounded<G: Goal>(goal: G, point: Point, group: Group) {
  claim if goal.has_usual_prices() { magnitude(goal.price(point, group)) <= goal.most_cost() }
}

// No sum of some of the changes is farther from 0 than these are.

spec fn entries_bulk<C: Cost>(changes: Map<(Coordinate, Coordinate), C>) -> Int {
  changes.entry_list().sum(entry => magnitude(entry.value.parts()))
}

internal spec fn places_bulk<C: Cost>(places: [Place<C>]) -> Int {
  places.sum(place => magnitude(place.change.parts()))
}

// No sum that the search makes of these can overflow.
internal spec fn leave_room<C: Cost>(places: [Place<C>], cost_of_none: C) -> Bool {
  magnitude(cost_of_none.parts()) < 1 << 125 and places_bulk(places) < 1 << 125
}

proof fn entry_is_bounded<C: Cost>(changes: Map<(Coordinate, Coordinate), C>, point: Point) {
  claim if changes.get((point.x, point.y)) is some(change) {
    magnitude(change.parts()) <= entries_bulk(changes)
  }
}
