// Finds which points a best line keeps on their own side, by rotating a line about each point of
// one group. That group's points are called "own" here, and the other's are its rivals.
//
// Those lines are enough. Take a best line, tilted so that it's parallel to no two points, and
// slide it toward the own group's side. That costs nothing until the line reaches a place where the
// own points outweigh the rivals. If it never does, giving every point to the rivals is as good.

part proofs/angles, proofs/pivots, proofs/places, proofs/room, proofs/rotation, proofs/split

import ./loss { Loss, is_best, kept_first, kept_second, loss_of }
import ./plane { AnyLine, Coordinate, Point, Step, Vector, level, step }

// The points of each group that some one line has on their own side.
internal data Kept { first: List<Point>, second: List<Point> }

internal spec fn Kept.is_by(self, line: AnyLine, first: [Point], second: [Point]) -> Bool {
  is_best(line, first, second)
    and @first == kept_first(line, first)
    and @second == kept_second(line, second)
}

internal spec fn Kept.is_best_of(self, first: [Point], second: [Point]) -> Bool {
  any line: AnyLine { @is_by(line, first, second) }
}

// Returns the points that are kept by a line that misplaces the least weight, and then the fewest
// points.
internal fn best_split(first: [Point], second: [Point]) -> Kept {
  claim result.is_best_of(first, second)

  // The rotations are the slow part, and repeating a point never calls for more of them.
  claim Search.rotate_about.calls.size <= min(places_of(first).size, places_of(second).size)

  // There may be one for each own place, so the group with fewer places takes that part.
  if places_of(first).size <= places_of(second).size { return split_about(first, second) }

  swapped = split_about(second, first)
  proof swapping_keeps_best(swapped, first, second)
  Kept { first: swapped.second, second: swapped.first }
}

fn places_of(points: [Point]) -> Set<(Coordinate, Coordinate)> {
  Set.of(points.map(point => (point.x, point.y)))
}

fn split_about(own: [Point], rivals: [Point]) -> Kept {
  claim result.is_best_of(own, rivals)
  claim Search.rotate_about.calls.size <= places_of(own).size

  var search = Search.new(own, rivals)
  pivots = search.pivots()
  proof pivots_are_few(search.places, own)
  for i, pivot in pivots {
    // The sums can't overflow in any rotation, if they can't in the first.
    invariant if are_few(own, rivals) { search.has_room() }
    invariant every tried in pivots[..i] { search.beats_all_through(tried) }

    search.rotate_about(pivot)
  }

  kept = match search.best {
    some(cut) => Kept {
      first: own.filter(point => cut.gives_to_own(point)),
      second: rivals.filter(point => not cut.gives_to_own(point)),
    }
    none => Kept { first: [], second: rivals }
  }

  proof best_line_keeps(search, own, rivals, kept)
  kept
}

// A line through the pivot that has turned counterclockwise just past a direction, so that no other
// place with whole coordinates is on it. The pivot's own place goes to the own group.
type Cut { pivot: Point, direction: Vector, own_is_left: Bool }

fn Cut.gives_to_own(self, point: Point) -> Bool {
  step = @pivot.to(point)
  step.is_zero() or is_left(step, @direction) == @own_is_left
}

// Says whether a step ends on the left of a line that has turned just past a direction.
fn is_left(step: Vector, direction: Vector) -> Bool {
  turn = direction.cross(step)
  turn > 0 or (turn == 0 and direction.dot(step) < 0)
}

// Each rotation is half a turn that starts here. The other half has the same lines with their sides
// swapped, so each line is tried both ways.
const east = Vector { x: 1, y: 0 }

// A misplaced point costs weight * scale + 1, where scale exceeds the number of points. So one
// number ranks lines by weight, and then by count. Its totals fit for up to 2^31 points of any
// weight.
type Cost = i128

// All the points at one place. `change` is how the cost changes when they're given to the own
// group's side.
type Place { point: Point, change: Cost }

// When the line passes this direction, one place leaves its left side or enters it. The rough angle
// only speeds up the sort, and never decides its result.
type Crossing { direction: Vector, change: Cost, rough_angle: Int }

fn Crossing.new(direction: Vector, change: Cost) -> Crossing {
  // Minus the cotangent grows all through the half turn. A float's bits are in the same order as
  // its value, once those of a negative one are flipped.
  bits = Int.wrap((F64(-direction.x) / F64(direction.y)).bits())
  Crossing { direction, change, rough_angle: if bits < 0 { bits ^ Int.max_value() } else { bits } }
}

// The first sort is a radix sort, and usually leaves the exact one nothing to move. Together they
// take half as long as the exact one alone.
fn sort_by_angle(edit crossings: [Crossing]) {
  proved require are_in_half_turn(crossings)
  claim is_permutation(crossings, old crossings) and are_by_angle(crossings)

  crossings.sort_by_int(crossing => crossing.rough_angle)
  proof angles_are_an_order(crossings)
  crossings.sort_with((a, b) => a.direction.cross(b.direction) > 0)
}

// What stays the same during one rotation. With the own group on the left, a line costs `base` plus
// the changes of the places on its left. `all_changes` is their sum if every place is.
type Rotation { pivot: Point, base: Cost, all_changes: Cost }

type Search {
  places: List<Place>,
  // The cost of giving every point to the rivals' side, which is what `best` means while it's none.
  cost_of_none: Cost,
  best: Cut?,
  best_cost: Cost,
}

fn Search.new(own: [Point], rivals: [Point]) -> Search {
  claim stand_for(result.places, own, rivals)
  claim result.cost_of_none == total_cost(own, scale_for(own, rivals))
  claim result.best is none and result.best_cost == result.cost_of_none
  claim if are_few(own, rivals) { result.has_room() }
  claim are_merged(result.places, own)

  scale = i128(own.size + rivals.size + 1)
  var changes = Map<(Coordinate, Coordinate), Cost>(), cost_of_none: Cost = 0
  for i, point in own {
    invariant every line: AnyLine {
      entries_below(line, changes) == -cost_below(line, own[..i], scale)
    }

    invariant if are_few(own, rivals) {
      0 <= entries_bulk(changes) <= cost_of_none <= i * most_cost()
    }

    invariant gains_only_at(changes, own)

    proof cost_is_bounded(point, scale)
    proof entry_is_bounded(changes, point)
    cost = point.weight * scale + 1
    changes.get_or_insert((point.x, point.y), 0) -= cost
    cost_of_none += cost
  }

  for i, point in rivals {
    invariant every line: AnyLine {
      entries_below(line, changes)
        == cost_below(line, rivals[..i], scale) - cost_below(line, own, scale)
    }

    invariant if are_few(own, rivals) { entries_bulk(changes) <= (own.size + i) * most_cost() }

    invariant gains_only_at(changes, own)

    proof cost_is_bounded(point, scale)
    proof entry_is_bounded(changes, point)
    changes.get_or_insert((point.x, point.y), 0) += point.weight * scale + 1
  }

  places = changes.map(((x, y), change) => Place { point: Point { x, y }, change })
  prove every line: AnyLine { change_below(line, places) == entries_below(line, changes) }
  prove places_bulk(places) == entries_bulk(changes)
  Search { places, cost_of_none, best: none, best_cost: cost_of_none }
}

// Returns the places where the own points outweigh the rivals.
fn Search.pivots(self) -> List<Point> {
  claim every place in @places {
    if place.change < 0 { result.has(place.point) }
  }

  @places.filter(place => place.change < 0).map(place => place.point)
}

fn Search.rotate_about(edit self, pivot: Point) {
  proved require @is_sound()
  claim @improves_on(old self) and @beats_all_through(pivot)

  var rotation = Rotation { pivot, base: @cost_of_none, all_changes: 0 }
  var crossings = List<Crossing>(), on_left: Cost = 0
  for i, place in @places {
    invariant rotation.pivot == pivot and rotation.adds_up(@cost_of_none, @places[..i])
    invariant on_left == change_left(pivot, east.as_step(), @places[..i])
    invariant track(crossings, pivot, @places[..i])
    invariant crossings_bulk(crossings) <= places_bulk(@places[..i])

    proof place_sums_are_bounded(pivot, east.as_step(), @places, i)
    proof place_sums_are_bounded(pivot, east.as_step(), @places, i + 1)
    step = pivot.to(place.point)
    if step.is_zero() {
      rotation.base += place.change
      continue
    }

    spec before = crossings
    rotation.all_changes += place.change
    if is_left(step, east) {
      on_left += place.change
      crossings.push(Crossing(step, -place.change))
    } else {
      crossings.push(Crossing(place.point.to(pivot), place.change))
    }

    proof one_more_is_tracked(before, pivot, @places, i, crossings[before.size])
  }

  @consider(rotation, east, on_left)
  spec unsorted = crossings
  sort_by_angle(edit crossings)
  proof sorted_still_track(unsorted, crossings, pivot, @places)
  proof place_sums_are_bounded(pivot, east.as_step(), @places, @places.size)
  prove crossings_bulk(crossings) <= places_bulk(@places)
  proof left_is_running_total(crossings, 0, pivot, @places)
  for i, crossing in crossings {
    invariant @improves_on(old self) and @beats_all_before(pivot, crossings, i)
    invariant on_left == change_left(pivot, east.as_step(), @places) + total_change(crossings[..i])

    proof crossing_sums_are_bounded(crossings, i + 1)
    on_left += crossing.change

    // Places in line with the pivot cross together.
    if crossings.get(i + 1) is some(next) and crossing.direction.cross(next.direction) == 0 {
      proof parallel_cross_together(crossing, next)
      continue
    }

    proof left_is_running_total(crossings, i + 1, pivot, @places)
    prove stops_at(crossings, i + 1, crossing.direction.as_step())
    @consider(rotation, crossing.direction, on_left)
  }
}

// Tries one line both ways round. `on_left` is the sum of the changes of the places on its left.
fn Search.consider(edit self, rotation: Rotation, direction: Vector, on_left: Cost) {
  proved require @is_sound() and rotation.adds_up(@cost_of_none, @places)
  proved require not direction.is_zero()
    and on_left == change_left(rotation.pivot, direction.as_step(), @places)
  claim @improves_on(old self) and @beats(rotation.pivot, direction.as_step())

  proof place_sums_are_bounded(rotation.pivot, direction.as_step(), @places, @places.size)
  on_right = rotation.all_changes - on_left
  cost = rotation.base + min(on_left, on_right)
  if cost < @best_cost {
    @best = Cut { pivot: rotation.pivot, direction, own_is_left: on_left <= on_right }
    @best_cost = cost
  }
}
