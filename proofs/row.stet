// Shows that sliding a line along a row of places tries all that rotating one about each would.

part of row

spec fn are_in_row<C: Cost>(places: [Place<C>], axis: Axis) -> Bool {
  every one in places {
    every other in places {
      if axis == :x { one.point.y == other.point.y } else { one.point.x == other.point.x }
    }
  }
}

spec fn change_of<C: Cost>(places: [Place<C>]) -> Parts { change_where(places, _ => true) }

spec fn rise_along<C: Cost>(row: [Place<C>], axis: Axis) -> Bool {
  are_in_row(row, axis) and every j in 0..row.size {
    every i in 0..j { axis.reading(row[i].point) < axis.reading(row[j].point) }
  }
}

proof fn sorted_row_rises<C: Cost>(row: [Place<C>], places: [Place<C>], axis: Axis) {
  require is_permutation(row, places), are_in_row(places, axis), are_apart(places)
  require every j in 0..row.size {
    every i in 0..j { axis.reading(row[i].point) <= axis.reading(row[j].point) }
  }

  claim rise_along(row, axis) and places_bulk(row) == places_bulk(places)
}

proof fn row_splits_at<C: Cost>(
  row: [Place<C>],
  i: Int,
  pivot: Point,
  places: [Place<C>],
  axis: Axis,
) {
  require is_permutation(row, places), rise_along(row, axis)
  require 0 <= i < row.size, pivot == row[i].point
  claim change_at(pivot, places) == row[i].change.parts()
  claim change_around(pivot, places) == change_of(row).minus(row[i].change.parts())
  claim change_left(pivot, across(axis).as_any(), places) == change_of(row[..i])

  prove every j in 0..row.size {
    vector(pivot, row[j].point).is_zero() == (j == i)
      and ends_left(vector(pivot, row[j].point), across(axis).as_any()) == (j < i)
  }

  counts_a_run(row, i, i + 1, point => vector(pivot, point).is_zero())
  counts_a_run(row, 0, i, point => ends_left(vector(pivot, point), across(axis).as_any()))
  prove change_around(pivot, row) == change_of(row).minus(change_at(pivot, row))
}

proof fn counts_a_run<C: Cost>(row: [Place<C>], start: Int, end: Int, counts: fn(Point) -> Bool) {
  require 0 <= start <= end <= row.size
  require every j in 0..row.size { counts(row[j].point) == (start <= j < end) }
  claim change_where(row, counts) == change_of(row[start..end])

  if row.size > 0 {
    last = row.size - 1
    counts_a_run(row[..last], min(start, last), min(end, last), counts)
  }
}

// Every line through one of the places has the lower ones on one side, and the higher on the other.
proof fn one_line_does_for_row<G: Goal>(state: Search<G>, pivot: Place<G.Cost>, axis: Axis) {
  require are_in_row(state.places, axis), state.places.has(pivot)
  require state.beats(pivot.point, across(axis).as_any())
  claim state.beats_all_through(pivot.point)

  prove every direction: AnyVector {
    if is_in_half_turn(direction) { state.beats(pivot.point, direction) }
  } by {
    sides_stay_or_swap(state.places, pivot, axis, direction)
  }
}

proof fn sides_stay_or_swap<C: Cost>(
  places: [Place<C>],
  pivot: Place<C>,
  axis: Axis,
  direction: AnyVector,
) {
  require are_in_row(places, axis), places.has(pivot), is_in_half_turn(direction)

  spec left = change_left(pivot.point, direction, places)
  spec lower = change_left(pivot.point, across(axis).as_any(), places)
  claim left == lower or left == change_around(pivot.point, places).minus(lower)

  if (if axis == :x { direction.y > 0 } else { direction.x <= 0 }) {
    prove every place in places {
      ends_left(vector(pivot.point, place.point), direction)
        == ends_left(vector(pivot.point, place.point), across(axis).as_any())
    }

    prove left == lower
  } else {
    prove every place in places {
      ends_left(vector(pivot.point, place.point), direction)
        == (not vector(pivot.point, place.point).is_zero()
          and not ends_left(vector(pivot.point, place.point), across(axis).as_any()))
    }

    prove left == change_around(pivot.point, places).minus(lower)
  }
}

spec fn can_add_up<C: Cost>(places: [Place<C>]) -> Bool {
  places_bulk(places) < 1 << 125 or every cost: C { cost.may_overflow() }
}

proof fn running_total_is_bounded<C: Cost>(places: [Place<C>], count: Int) {
  require 0 <= count <= places.size
  claim magnitude(change_of(places[..count])) <= places_bulk(places)
}
