// Shows that the places' changes add up to what a line costs.

part of sweep

spec fn cost_of(point: Point, scale: Int) -> Int { point.weight * scale + 1 }

spec fn is_below(line: AnyLine, x: Int, y: Int) -> Bool { line.a * x + line.b * y < line.c }

spec fn total_cost(points: [Point], scale: Int) -> Int {
  points.sum(point => cost_of(point, scale))
}

// The total cost of the points that are on the own group's side of the line.
spec fn cost_below(line: AnyLine, points: [Point], scale: Int) -> Int {
  points.sum(point => if is_below(line, point.x, point.y) { cost_of(point, scale) } else { 0 })
}

spec fn change_below(line: AnyLine, places: [Place]) -> Int {
  places.sum(place => if is_below(line, place.point.x, place.point.y) { place.change } else { 0 })
}

spec fn entries_below(line: AnyLine, changes: Map<(Coordinate, Coordinate), Cost>) -> Int {
  changes.entry_list()
    .sum(entry => if is_below(line, entry.key.0, entry.key.1) { entry.value } else { 0 })
}

spec fn scale_for(own: [Point], rivals: [Point]) -> Int { own.size + rivals.size + 1 }

// The places stand for these points, whichever line splits them.
spec fn stand_for(places: [Place], own: [Point], rivals: [Point]) -> Bool {
  scale = scale_for(own, rivals)
  every line: AnyLine {
    change_below(line, places) == cost_below(line, rivals, scale) - cost_below(line, own, scale)
  }
}

spec fn has_point_at(points: [Point], x: Int, y: Int) -> Bool {
  any point in points { point.x == x and point.y == y }
}

spec fn gains_only_at(changes: Map<(Coordinate, Coordinate), Cost>, own: [Point]) -> Bool {
  every key, change in changes { change >= 0 or has_point_at(own, key.0, key.1) }
}

// No place comes twice, and only one that has an own point can be a pivot.
spec fn are_merged(places: [Place], own: [Point]) -> Bool {
  places.all_distinct(place => (place.point.x, place.point.y)) and every place in places {
    place.change >= 0 or has_point_at(own, place.point.x, place.point.y)
  }
}

proof fn pivots_are_few(places: [Place], own: [Point]) {
  require are_merged(places, own)
  claim places.filter(place => place.change < 0).size <= places_of(own).size

  pigeonhole(
    places.filter(place => place.change < 0),
    place => (place.point.x, place.point.y),
    places_of(own).keys(),
  )
}
