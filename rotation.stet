// Turns a line about one pivot, and keeps a running total of the places on its left. That takes one
// sort of all the places.

part proofs/rotation

import ./angles {
  Crossing, angles_are_transitive, are_by_angle, are_in_half_turn, change_passed,
  crossing_sums_are_bounded, crossings_bulk, is_in_half_turn, passed_come_first, sort_by_angle,
  stops_at, total_change,
}
import ./cost { Cost, fits, no_cost }
import ./goal { Goal }
import ./places { Place, places_bulk }
import ./plane { AnyVector, Point, Vector, vector }
import ./search { PivotCosts, Search, change_left, place_sums_are_bounded }
import ./split { is_left }

// Each rotation is half a turn that starts here. The other half has the same lines with their sides
// swapped, so each line is tried both ways.
const east = Vector { x: 1, y: 0 }

// Tries every line through the pivot.
internal fn rotate_about<G: Goal>(edit state: Search<G>, pivot: Point) {
  proved require state.is_sound() and (state.cost_of_none.may_overflow() or state.has_room())
  claim state.improves_on(old state) and state.beats_all_through(pivot)

  zero: G.Cost = Cost.zero()
  var costs = PivotCosts { pivot, base: state.cost_of_none, all_changes: zero }
  var crossings = List<Crossing<G.Cost>>(), on_left = zero
  for i, place in state.places {
    invariant costs.pivot == pivot and costs.adds_up(state.cost_of_none, state.places[..i])
    invariant on_left.parts() == change_left(pivot, east.as_any(), state.places[..i])
    invariant track(crossings, pivot, state.places[..i])
    invariant crossings_bulk(crossings) <= places_bulk(state.places[..i])

    proof place_sums_are_bounded(pivot, east.as_any(), state.places, i)
    proof place_sums_are_bounded(pivot, east.as_any(), state.places, i + 1)
    path = pivot.to(place.point)
    if path.is_zero() {
      prove if state.has_room() { fits(costs.base.parts().plus(place.change.parts())) }
      costs.base = costs.base.plus(place.change)
      continue
    }

    spec before = crossings
    prove if state.has_room() { fits(costs.all_changes.parts().plus(place.change.parts())) }

    costs.all_changes = costs.all_changes.plus(place.change)
    if is_left(path, east) {
      prove if state.has_room() {
        fits(on_left.parts().plus(place.change.parts())) and fits(place.change.parts())
      }

      on_left = on_left.plus(place.change)
      crossings.push(Crossing(path, zero.minus(place.change)))
    } else {
      crossings.push(Crossing(place.point.to(pivot), place.change))
    }

    proof one_more_is_tracked(before, pivot, state.places, i, crossings[before.size])
  }

  state.consider(costs, east, on_left)
  spec unsorted = crossings
  sort_by_angle(edit crossings)
  proof sorted_still_track(unsorted, crossings, pivot, state.places)
  proof place_sums_are_bounded(pivot, east.as_any(), state.places, state.places.size)
  prove crossings_bulk(crossings) <= places_bulk(state.places)
  proof left_is_running_total(crossings, 0, pivot, state.places)
  for i, crossing in crossings {
    invariant state.improves_on(old state) and beats_all_before(state, pivot, crossings, i)
    invariant on_left.parts()
      == change_left(pivot, east.as_any(), state.places).plus(total_change(crossings[..i]))

    proof crossing_sums_are_bounded(crossings, i + 1)
    prove if (old state).has_room() { fits(on_left.parts().plus(crossing.change.parts())) }
    on_left = on_left.plus(crossing.change)

    // Places in line with the pivot cross together.
    if crossings.get(i + 1) is some(next) and crossing.direction.cross(next.direction) == 0 {
      proof parallel_cross_together(crossing, next)
      continue
    }

    proof left_is_running_total(crossings, i + 1, pivot, state.places)
    prove stops_at(crossings, i + 1, crossing.direction.as_any())
    state.consider(costs, crossing.direction, on_left)
  }
}
