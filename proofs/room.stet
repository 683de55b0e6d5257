// Shows that the sums of costs fit in an i128, for fewer than 2^31 points.

part of sweep

spec fn are_few(own: [Point], rivals: [Point]) -> Bool { own.size + rivals.size < 1 << 31 }

// The most that a point costs, if there are few.
spec fn most_cost() -> Int { 1 << 94 }

proof fn cost_is_bounded(point: Point, scale: Int) {
  require scale > 0
  claim cost_of(point, scale) > 0
  claim if scale <= 1 << 31 { cost_of(point, scale) <= most_cost() }
}

spec fn magnitude(n: Int) -> Int { max(n, -n) }

// No sum of some of the changes is farther from 0 than these are.

spec fn entries_bulk(changes: Map<(Coordinate, Coordinate), Cost>) -> Int {
  changes.entry_list().sum(entry => magnitude(entry.value))
}

spec fn places_bulk(places: [Place]) -> Int { places.sum(place => magnitude(place.change)) }

spec fn crossings_bulk(crossings: [Crossing]) -> Int {
  crossings.sum(crossing => magnitude(crossing.change))
}

spec fn Search.has_room(self) -> Bool {
  0 <= @cost_of_none < 1 << 125 and places_bulk(@places) < 1 << 125
}

proof fn place_sums_are_bounded(pivot: Point, direction: Step, places: [Place], count: Int) {
  require 0 <= count <= places.size
  claim magnitude(change_at(pivot, places[..count])) <= places_bulk(places)
  claim magnitude(change_around(pivot, places[..count])) <= places_bulk(places)
  claim magnitude(change_left(pivot, direction, places[..count])) <= places_bulk(places)
}

proof fn crossing_sums_are_bounded(crossings: [Crossing], count: Int) {
  require 0 <= count <= crossings.size
  claim magnitude(total_change(crossings[..count])) <= crossings_bulk(crossings)
}

proof fn entry_is_bounded(changes: Map<(Coordinate, Coordinate), Cost>, point: Point) {
  claim magnitude(changes.get((point.x, point.y)) else 0) <= entries_bulk(changes)
}
