// Finds the lines that are best for some goal, by rotating a line about each point of one group.
// That group's points are called "own" here, and the other's are its rivals.
//
// Those lines are enough. Take any line, tilted so that it's parallel to no two points, and slide
// it toward the own group's side. That raises no part of its cost until it reaches a place where
// the own points outweigh the rivals in some part. If it never does, giving every point to the
// rivals is as good.
//
// If the places are all in one level or upright row, turning a line about one of them changes
// nothing. One line then slides along the row instead.

part proofs/pivots
part proofs/rotation
part proofs/row
part proofs/sweep

import ./angles {
  Crossing, angles_are_transitive, are_by_angle, are_in_half_turn, change_passed,
  crossing_sums_are_bounded, crossings_bulk, is_in_half_turn, passed_come_first, sort_by_angle,
  stops_at, total_change,
}
import ./cost { Cost, fits, magnitude }
import ./goal { Goal, are_enough, cost_of_line, group_cost }
import ./loss { Errors, no_errors }
import ./places {
  Place, are_apart, are_small, change_below, change_where, cost_below, is_below, pivots_are_few,
  places_bulk, places_of, total_cost,
}
import ./plane { AnyLine, AnyVector, Axis, Group, Point, Vector, level, vector }
import ./search {
  PivotCosts, Search, change_around, change_at, change_by_cut, change_left, ends_left,
  place_sums_are_bounded,
}
import ./split { Cut, cut_agrees_with_line, facing, huge, is_left }

// Offers the goal enough splits that no line does better than all of them.
internal fn search<G: Goal>(goal: G, first: [Point], second: [Point]) -> G.Found {
  claim are_enough(goal, goal.splits(result), first, second)

  // The rotations are the slow part, and repeating a point never calls for more of them.
  claim rotate_about.calls.size <= min(places_of(first).size, places_of(second).size)

  // There may be one for each own place, so the group with fewer places takes that part.
  group: Group = if places_of(first).size <= places_of(second).size { :first } else { :second }
  (own, rivals) = if group == :first { (first, second) } else { (second, first) }

  var state = Search<G>.new(goal, group, own, rivals)
  pivots = state.pivots()

  // Sorting a row takes about as long as three rotations in it.
  if pivots.size > 3 and row_axis(state.places) is some(axis) {
    slide_along(edit state, axis)
  } else {
    proof pivots_are_few(state.places, own)
    for i, pivot in pivots {
      // The sums can't overflow in any rotation, if they can't in the first.
      invariant if are_small(goal, own, rivals) { state.has_room() }
      invariant every tried in pivots[..i] { state.beats_all_through(tried) }

      rotate_about(edit state, pivot)
    }
  }

  proof search_is_done(state, own, rivals)
  state.found
}

// Each rotation is half a turn that starts here. The other half has the same lines with their sides
// swapped, so each line is tried both ways.
const east = Vector { x: 1, y: 0 }

fn rotate_about<G: Goal>(edit state: Search<G>, pivot: Point) {
  proved require state.is_sound() and (state.cost_of_none.may_overflow() or state.has_room())
  claim state.improves_on(old state) and state.beats_all_through(pivot)

  zero: G.Cost = Cost.zero()
  var costs = PivotCosts { pivot, base: state.cost_of_none, all_changes: zero }
  var crossings = List<Crossing<G.Cost>>(), on_left = zero
  for i, place in state.places {
    invariant costs.pivot == pivot and costs.adds_up(state.cost_of_none, state.places[..i])
    invariant on_left.parts() == change_left(pivot, east.as_any(), state.places[..i])
    invariant track(crossings, pivot, state.places[..i])
    invariant crossings_bulk(crossings) <= places_bulk(state.places[..i])

    proof place_sums_are_bounded(pivot, east.as_any(), state.places, i)
    proof place_sums_are_bounded(pivot, east.as_any(), state.places, i + 1)
    path = pivot.to(place.point)
    if path.is_zero() {
      prove if state.has_room() { fits(costs.base.parts().plus(place.change.parts())) }
      costs.base = costs.base.plus(place.change)
      continue
    }

    spec before = crossings
    prove if state.has_room() { fits(costs.all_changes.parts().plus(place.change.parts())) }

    costs.all_changes = costs.all_changes.plus(place.change)
    if is_left(path, east) {
      prove if state.has_room() {
        fits(on_left.parts().plus(place.change.parts())) and fits(place.change.parts())
      }

      on_left = on_left.plus(place.change)
      crossings.push(Crossing(path, zero.minus(place.change)))
    } else {
      crossings.push(Crossing(place.point.to(pivot), place.change))
    }

    proof one_more_is_tracked(before, pivot, state.places, i, crossings[before.size])
  }

  state.consider(costs, east, on_left)
  spec unsorted = crossings
  sort_by_angle(edit crossings)
  proof sorted_still_track(unsorted, crossings, pivot, state.places)
  proof place_sums_are_bounded(pivot, east.as_any(), state.places, state.places.size)
  prove crossings_bulk(crossings) <= places_bulk(state.places)
  proof left_is_running_total(crossings, 0, pivot, state.places)
  for i, crossing in crossings {
    invariant state.improves_on(old state) and beats_all_before(state, pivot, crossings, i)
    invariant on_left.parts()
      == change_left(pivot, east.as_any(), state.places).plus(total_change(crossings[..i]))

    proof crossing_sums_are_bounded(crossings, i + 1)
    prove if (old state).has_room() { fits(on_left.parts().plus(crossing.change.parts())) }
    on_left = on_left.plus(crossing.change)

    // Places in line with the pivot cross together.
    if crossings.get(i + 1) is some(next) and crossing.direction.cross(next.direction) == 0 {
      proof parallel_cross_together(crossing, next)
      continue
    }

    proof left_is_running_total(crossings, i + 1, pivot, state.places)
    prove stops_at(crossings, i + 1, crossing.direction.as_any())
    state.consider(costs, crossing.direction, on_left)
  }
}

// Returns the axis along which the places differ, if they don't differ along the other.
fn row_axis<C: Cost>(places: [Place<C>]) -> Axis? {
  claim if result is some(axis) { are_in_row(places, axis) }

  start = try places.first()
  if places.all(place => place.point.y == start.point.y) { return :x }
  if places.all(place => place.point.x == start.point.x) { return :y }
  none
}

// A line in this direction has the axis's lower readings on its left.
fn across(axis: Axis) -> Vector {
  if axis == :x { Vector { x: 0, y: 1 } } else { Vector { x: -1, y: 0 } }
}

// Does the work of every rotation in one pass, for places that are in a row.
fn slide_along<G: Goal>(edit state: Search<G>, axis: Axis) {
  proved require state.is_sound() and (state.cost_of_none.may_overflow() or state.has_room())
  proved require are_in_row(state.places, axis) and are_apart(state.places)
  claim state.improves_on(old state) and every place in state.places {
    if place.is_pivot() { state.beats_all_through(place.point) }
  }

  var row = copy state.places
  row.sort_by_int(place => axis.reading(place.point))
  proof sorted_row_rises(row, state.places, axis)

  total = total_of(row)
  var on_left: G.Cost = Cost.zero()
  for i, place in row {
    invariant state.improves_on(old state) and on_left.parts() == change_of(row[..i])
    invariant every tried in row[..i] {
      if tried.is_pivot() { state.beats_all_through(tried.point) }
    }

    proof row_splits_at(row, i, place.point, state.places, axis)
    proof place_sums_are_bounded(
      place.point,
      across(axis).as_any(),
      state.places,
      state.places.size,
    )
    if place.change.has_negative_part() {
      prove if (old state).has_room() {
        fits(state.cost_of_none.parts().plus(place.change.parts()))
          and fits(total.parts().minus(place.change.parts()))
      }

      base = state.cost_of_none.plus(place.change)
      costs = PivotCosts { pivot: place.point, base, all_changes: total.minus(place.change) }
      state.consider(costs, across(axis), on_left)
      proof one_line_does_for_row(state, place, axis)
    }

    proof running_total_is_bounded(row, i + 1)
    prove if (old state).has_room() { fits(on_left.parts().plus(place.change.parts())) }
    on_left = on_left.plus(place.change)
  }
}

fn total_of<C: Cost>(places: [Place<C>]) -> C {
  proved require can_add_up(places)
  claim result.parts() == change_of(places)

  var total: C = Cost.zero()
  for i, place in places {
    invariant total.parts() == change_of(places[..i])

    proof running_total_is_bounded(places, i + 1)
    prove if places_bulk(places) < 1 << 125 { fits(total.parts().plus(place.change.parts())) }
    total = total.plus(place.change)
  }

  total
}
