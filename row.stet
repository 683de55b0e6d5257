// Slides one line along places that are all in a level or upright row. Every line through one of
// them has the lower ones on one side and the higher on the other, so none needs turning.

part proofs/row

import ./angles { is_in_half_turn }
import ./cost { Cost, Parts, fits, magnitude }
import ./goal { Goal }
import ./places { Place, are_apart, change_where, places_bulk }
import ./plane { AnyVector, Axis, Point, Vector, vector }
import ./search {
  PivotCosts, Search, change_around, change_at, change_left, ends_left, place_sums_are_bounded,
}

// Returns the axis that the places lie along, or none if they aren't in a level or upright row.
//
// This decides how to search, so it has to tell a row from a cloud. `Axis.of_readings` decides
// which way a line faces, so it always has to answer, and gives a cloud :x. They agree on any row.
internal fn row_axis<C: Cost>(places: [Place<C>]) -> Axis? {
  claim if result is some(axis) { are_in_row(places, axis) }

  start = try places.first()
  if places.all(place => place.point.y == start.point.y) { return :x }
  if places.all(place => place.point.x == start.point.x) { return :y }
  none
}

// Does the work of every rotation in one pass, for places that are in a row.
internal fn slide_along<G: Goal>(edit state: Search<G>, axis: Axis) {
  proved require state.is_sound() and (state.cost_of_none.may_overflow() or state.has_room())
  proved require are_in_row(state.places, axis) and are_apart(state.places)
  claim state.improves_on(old state) and every place in state.places {
    if place.is_pivot() { state.beats_all_through(place.point) }
  }

  var row = copy state.places
  row.sort_by_int(place => axis.reading(place.point))
  proof sorted_row_rises(row, state.places, axis)

  total = total_of(row)
  var on_left: G.Cost = Cost.zero()
  for i, place in row {
    invariant state.improves_on(old state) and on_left.parts() == change_of(row[..i])
    invariant every tried in row[..i] {
      if tried.is_pivot() { state.beats_all_through(tried.point) }
    }

    proof row_splits_at(row, i, place.point, state.places, axis)
    proof place_sums_are_bounded(
      place.point,
      across(axis).as_any(),
      state.places,
      state.places.size,
    )
    if place.change.has_negative_part() {
      prove if (old state).has_room() {
        fits(state.cost_of_none.parts().plus(place.change.parts()))
          and fits(total.parts().minus(place.change.parts()))
      }

      base = state.cost_of_none.plus(place.change)
      costs = PivotCosts { pivot: place.point, base, all_changes: total.minus(place.change) }
      state.consider(costs, across(axis), on_left)
      proof one_line_does_for_row(state, place, axis)
    }

    proof running_total_is_bounded(row, i + 1)
    prove if (old state).has_room() { fits(on_left.parts().plus(place.change.parts())) }
    on_left = on_left.plus(place.change)
  }
}

// A line in this direction has the axis's lower readings on its left.
fn across(axis: Axis) -> Vector {
  if axis == :x { Vector { x: 0, y: 1 } } else { Vector { x: -1, y: 0 } }
}

fn total_of<C: Cost>(places: [Place<C>]) -> C {
  proved require can_add_up(places)
  claim result.parts() == change_of(places)

  var total: C = Cost.zero()
  for i, place in places {
    invariant total.parts() == change_of(places[..i])

    proof running_total_is_bounded(places, i + 1)

    // The best border's sum may overflow, but not for places whose costs are this small.
    prove if places_bulk(places) < 1 << 125 { fits(total.parts().plus(place.change.parts())) }
    total = total.plus(place.change)
  }

  total
}
