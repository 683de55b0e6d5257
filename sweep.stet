// Finds the lines that are best for some goal, by rotating a line about each point of one group.
// That group's points are called "own" here, and the other's are its rivals.
//
// Those lines are enough. Take any line, tilted so that it's parallel to no two points, and slide
// it toward the own group's side. That raises no part of its cost until it reaches a place where
// the own points outweigh the rivals in some part. If it never does, giving every point to the
// rivals is as good.
//
// If the places are all in one level or upright row, turning a line about one of them changes
// nothing. One line then slides along the row instead.

part proofs/pivots
part proofs/room
part proofs/rotation
part proofs/row
part proofs/sweep

import ./angles {
  Crossing, angles_are_transitive, are_by_angle, are_in_half_turn, change_passed,
  crossing_sums_are_bounded, crossings_bulk, is_in_half_turn, passed_come_first, sort_by_angle,
  stops_at, total_change,
}
import ./cost { Cost, fits, magnitude }
import ./goal { Goal, are_enough, cost_of_line, group_cost, has_match }
import ./loss { Errors, no_errors }
import ./places {
  Place, are_apart, are_merged, are_small, change_below, change_where, cost_below, is_below,
  leave_room, merge, pivots_are_few, places_bulk, places_of, stand_for_points, total_cost,
}
import ./plane { AnyLine, AnyVector, Axis, Group, Point, Vector, level, vector }
import ./split { Cut, Split, cut_agrees_with_line, facing, huge, is_left }

// Offers the goal enough splits that no line does better than all of them.
internal fn search<G: Goal>(goal: G, first: [Point], second: [Point]) -> G.Found {
  claim are_enough(goal, goal.splits(result), first, second)

  // The rotations are the slow part, and repeating a point never calls for more of them.
  claim Search.rotate_about.calls.size <= min(places_of(first).size, places_of(second).size)

  // There may be one for each own place, so the group with fewer places takes that part.
  group: Group = if places_of(first).size <= places_of(second).size { :first } else { :second }
  (own, rivals) = if group == :first { (first, second) } else { (second, first) }

  var state = Search<G>.new(goal, group, own, rivals)
  pivots = state.pivots()

  // Sorting a row takes about as long as three rotations in it.
  if pivots.size > 3 and row_axis(state.places) is some(axis) {
    state.slide_along(axis)
  } else {
    proof pivots_are_few(state.places, own)
    for i, pivot in pivots {
      // The sums can't overflow in any rotation, if they can't in the first.
      invariant if are_small(goal, own, rivals) { state.has_room() }
      invariant every tried in pivots[..i] { state.beats_all_through(tried) }

      state.rotate_about(pivot)
    }
  }

  proof search_is_done(state, own, rivals)
  state.found
}

// Each rotation is half a turn that starts here. The other half has the same lines with their sides
// swapped, so each line is tried both ways.
const east = Vector { x: 1, y: 0 }

// What stays the same during one rotation. With the own group on the left, a line costs `base` plus
// the changes of the places on its left. `all_changes` is their sum if every place is.
type Rotation<C: Cost> { pivot: Point, base: C, all_changes: C }

type Search<G: Goal> {
  goal: G,
  own: Group,
  places: List<Place<G.Cost>>,
  // The cost of giving every point to the rivals' side.
  cost_of_none: G.Cost,
  found: G.Found,
}

fn Search.new(goal: G, group: Group, own: [Point], rivals: [Point]) -> Search<G> {
  claim identical(result.goal, goal) and result.own == group and result.stands_for(own, rivals)
  claim result.is_sound() and result.matches(result.cost_of_none.parts())
  claim if are_small(goal, own, rivals) { result.has_room() }
  claim are_merged(result.places, own)

  (places, cost_of_none) = merge(goal, group, own, rivals)
  found = goal.start(Split { own: group, cut: none, cost: cost_of_none })
  Search { goal, own: group, places, cost_of_none, found }
}

// Returns the places where the own points outweigh the rivals, in some part of the cost.
fn Search.pivots(self) -> List<Point> {
  claim every place in @places {
    if place.is_pivot() { result.has(place.point) }
  }

  @places.filter(place => place.change.has_negative_part()).map(place => place.point)
}

fn Search.rotate_about(edit self, pivot: Point) {
  proved require @is_sound() and (@cost_of_none.may_overflow() or @has_room())
  claim @improves_on(old self) and @beats_all_through(pivot)

  zero: G.Cost = Cost.zero()
  var rotation = Rotation { pivot, base: @cost_of_none, all_changes: zero }
  var crossings = List<Crossing<G.Cost>>(), on_left = zero
  for i, place in @places {
    invariant rotation.pivot == pivot and rotation.adds_up(@cost_of_none, @places[..i])
    invariant on_left.parts() == change_left(pivot, east.as_any(), @places[..i])
    invariant track(crossings, pivot, @places[..i])
    invariant crossings_bulk(crossings) <= places_bulk(@places[..i])

    proof place_sums_are_bounded(pivot, east.as_any(), @places, i)
    proof place_sums_are_bounded(pivot, east.as_any(), @places, i + 1)
    path = pivot.to(place.point)
    if path.is_zero() {
      prove if @has_room() { fits(rotation.base.parts().plus(place.change.parts())) }
      rotation.base = rotation.base.plus(place.change)
      continue
    }

    spec before = crossings
    prove if @has_room() {
      fits(rotation.all_changes.parts().plus(place.change.parts()))
    }

    rotation.all_changes = rotation.all_changes.plus(place.change)
    if is_left(path, east) {
      prove if @has_room() {
        fits(on_left.parts().plus(place.change.parts())) and fits(place.change.parts())
      }

      on_left = on_left.plus(place.change)
      crossings.push(Crossing(path, zero.minus(place.change)))
    } else {
      crossings.push(Crossing(place.point.to(pivot), place.change))
    }

    proof one_more_is_tracked(before, pivot, @places, i, crossings[before.size])
  }

  @consider(rotation, east, on_left)
  spec unsorted = crossings
  sort_by_angle(edit crossings)
  proof sorted_still_track(unsorted, crossings, pivot, @places)
  proof place_sums_are_bounded(pivot, east.as_any(), @places, @places.size)
  prove crossings_bulk(crossings) <= places_bulk(@places)
  proof left_is_running_total(crossings, 0, pivot, @places)
  for i, crossing in crossings {
    invariant @improves_on(old self) and @beats_all_before(pivot, crossings, i)
    invariant on_left.parts()
      == change_left(pivot, east.as_any(), @places).plus(total_change(crossings[..i]))

    proof crossing_sums_are_bounded(crossings, i + 1)
    prove if (old self).has_room() { fits(on_left.parts().plus(crossing.change.parts())) }
    on_left = on_left.plus(crossing.change)

    // Places in line with the pivot cross together.
    if crossings.get(i + 1) is some(next) and crossing.direction.cross(next.direction) == 0 {
      proof parallel_cross_together(crossing, next)
      continue
    }

    proof left_is_running_total(crossings, i + 1, pivot, @places)
    prove stops_at(crossings, i + 1, crossing.direction.as_any())
    @consider(rotation, crossing.direction, on_left)
  }
}

// Returns the axis along which the places differ, if they don't differ along the other.
fn row_axis<C: Cost>(places: [Place<C>]) -> Axis? {
  claim if result is some(axis) { are_in_row(places, axis) }

  start = try places.first()
  if places.all(place => place.point.y == start.point.y) { return :x }
  if places.all(place => place.point.x == start.point.x) { return :y }
  none
}

// A line in this direction has the axis's lower readings on its left.
fn across(axis: Axis) -> Vector {
  if axis == :x { Vector { x: 0, y: 1 } } else { Vector { x: -1, y: 0 } }
}

// Does the work of every rotation in one pass, for places that are in a row.
fn Search.slide_along(edit self, axis: Axis) {
  proved require @is_sound() and (@cost_of_none.may_overflow() or @has_room())
  proved require are_in_row(@places, axis) and are_apart(@places)
  claim @improves_on(old self) and every place in @places {
    if place.is_pivot() { @beats_all_through(place.point) }
  }

  var row = copy @places
  row.sort_by_int(place => axis.reading(place.point))
  proof sorted_row_rises(row, @places, axis)

  total = total_of(row)
  var on_left: G.Cost = Cost.zero()
  for i, place in row {
    invariant @improves_on(old self) and on_left.parts() == change_of(row[..i])
    invariant every tried in row[..i] {
      if tried.is_pivot() { @beats_all_through(tried.point) }
    }

    proof row_splits_at(row, i, place.point, @places, axis)
    proof place_sums_are_bounded(place.point, across(axis).as_any(), @places, @places.size)
    if place.change.has_negative_part() {
      prove if (old self).has_room() {
        fits(@cost_of_none.parts().plus(place.change.parts()))
          and fits(total.parts().minus(place.change.parts()))
      }

      base = @cost_of_none.plus(place.change)
      rotation = Rotation { pivot: place.point, base, all_changes: total.minus(place.change) }
      @consider(rotation, across(axis), on_left)
      proof one_line_does_for_row(self, place, axis)
    }

    proof running_total_is_bounded(row, i + 1)
    prove if (old self).has_room() { fits(on_left.parts().plus(place.change.parts())) }
    on_left = on_left.plus(place.change)
  }
}

fn total_of<C: Cost>(places: [Place<C>]) -> C {
  proved require can_add_up(places)
  claim result.parts() == change_of(places)

  var total: C = Cost.zero()
  for i, place in places {
    invariant total.parts() == change_of(places[..i])

    proof running_total_is_bounded(places, i + 1)
    prove if places_bulk(places) < 1 << 125 { fits(total.parts().plus(place.change.parts())) }
    total = total.plus(place.change)
  }

  total
}

// Tries one line both ways round. `on_left` is the sum of the changes of the places on its left.
fn Search.consider(edit self, rotation: Rotation<G.Cost>, direction: Vector, on_left: G.Cost) {
  proved require @is_sound() and rotation.adds_up(@cost_of_none, @places)
  proved require @cost_of_none.may_overflow() or @has_room()
  proved require not direction.is_zero()
    and on_left.parts() == change_left(rotation.pivot, direction.as_any(), @places)
  claim @improves_on(old self) and @beats(rotation.pivot, direction.as_any())

  proof place_sums_are_bounded(rotation.pivot, direction.as_any(), @places, @places.size)
  spec right = rotation.all_changes.parts().minus(on_left.parts())
  prove if @has_room() {
    fits(right)
      and fits(rotation.base.parts().plus(on_left.parts()))
      and fits(rotation.base.parts().plus(right))
  }

  on_right = rotation.all_changes.minus(on_left)
  cut = Cut { pivot: rotation.pivot, direction, own_is_left: true }
  @offer(cut, rotation.base.plus(on_left))
  @offer(Cut { ..cut, own_is_left: false }, rotation.base.plus(on_right))
}

fn Search.offer(edit self, cut: Cut, cost: G.Cost) {
  proved require @is_sound()
    and adds_up(Split { own: @own, cut, cost }, @own, @cost_of_none, @places)
  claim @improves_on(old self) and @matches(cost.parts())
  claim never panics

  if not @goal.is_matched(edit @found, cost) {
    @goal.offer(edit @found, Split { own: @own, cut, cost })
  }
}
