// Shows that the lines through the pivots are enough, as the top of sweep.stet argues.

part of sweep

spec fn goes_to_own(path: AnyVector, direction: AnyVector, own_is_left: Bool) -> Bool {
  path.is_zero() or ends_left(path, direction) == own_is_left
}

proof fn cut_is_one_sum<C: Cost>(
  pivot: Point,
  direction: AnyVector,
  own_is_left: Bool,
  places: [Place<C>],
) {
  claim change_by_cut(pivot, direction, own_is_left, places)
    == change_where(places, point => goes_to_own(vector(pivot, point), direction, own_is_left))
}

// Turns a line too little to move any point across it, but so that no two places are level.
spec fn tilted(line: AnyLine) -> AnyLine {
  AnyLine {
    a: huge() * line.a + (1 << 63),
    b: huge() * line.b + 1,
    c: huge() * line.c - huge() / 2,
  }
}

spec fn has_no_ties(line: AnyLine) -> Bool {
  line.b != 0 and every p: Point {
    every q: Point {
      if level(line.a, line.b, p) == level(line.a, line.b, q) { vector(p, q).is_zero() }
    }
  }
}

proof fn tilting_breaks_ties<C: Cost>(line: AnyLine, places: [Place<C>]) {
  claim has_no_ties(tilted(line))
  claim change_below(tilted(line), places) == change_below(line, places)

  prove every p: Point {
    level(tilted(line).a, tilted(line).b, p)
      == huge() * level(line.a, line.b, p) + (1 << 63) * p.x + p.y
  }
}

spec fn is_pivot_below<C: Cost>(place: Place<C>, line: AnyLine) -> Bool {
  place.is_pivot() and is_below(line, place.point.x, place.point.y)
}

// The first pivot that the line reaches as it slides toward the own group's side.
spec fn nearest_pivot<C: Cost>(line: AnyLine, places: [Place<C>]) -> Place<C>? {
  claim match result {
    some(pivot) => places.has(pivot) and is_pivot_below(pivot, line) and every place in places {
      if is_pivot_below(place, line) {
        level(line.a, line.b, place.point) <= level(line.a, line.b, pivot.point)
      }
    }
    none => every place in places { not is_pivot_below(place, line) }
  }

  last = places.last() else return none
  earlier = nearest_pivot(line, places[..places.size - 1])
  if not is_pivot_below(last, line) { return earlier }
  pivot = earlier else return last
  if level(line.a, line.b, last.point) > level(line.a, line.b, pivot.point) { last } else { pivot }
}

spec fn has_tried_all<G: Goal>(state: Search<G>) -> Bool {
  state.matches(state.cost_of_none.parts()) and every place in state.places {
    if place.is_pivot() { state.beats_all_through(place.point) }
  }
}

proof fn match_serves_for_worse<G: Goal>(state: Search<G>, cost: Parts, worse: Parts) {
  require state.matches(cost), cost.is_within(worse)
  claim state.matches(worse)
}

// Leaving out places that aren't pivots raises no part of the sum.
proof fn leaving_out_losses<C: Cost>(
  places: [Place<C>],
  fewer: fn(Point) -> Bool,
  more: fn(Point) -> Bool,
) {
  require every place in places {
    fewer(place.point) == more(place.point) or (more(place.point) and not place.is_pivot())
  }

  claim change_where(places, fewer).is_within(change_where(places, more))

  if places.size > 0 { leaving_out_losses(places[..places.size - 1], fewer, more) }
}

proof fn sliding_reaches_a_cut<G: Goal>(state: Search<G>, line: AnyLine) {
  require has_tried_all(state), has_no_ties(line)
  claim state.matches(state.cost_of_none.parts().plus(change_below(line, state.places)))

  if nearest_pivot(line, state.places) is some(pivot) {
    own_is_left = is_in_half_turn(AnyVector { x: -line.b, y: line.a })
    direction = if own_is_left {
      AnyVector { x: -line.b, y: line.a }
    } else {
      AnyVector { x: line.b, y: -line.a }
    }

    // The places that the line passed on its way were no pivots, so none of them lowered the cost.
    prove every place in state.places {
      goes_to_own(vector(pivot.point, place.point), direction, own_is_left)
        == (level(line.a, line.b, place.point) <= level(line.a, line.b, pivot.point))
    }

    cut_is_one_sum(pivot.point, direction, own_is_left, state.places)
    prove state.beats(pivot.point, direction)
    leaving_out_losses(
      state.places,
      point => goes_to_own(vector(pivot.point, point), direction, own_is_left),
      point => is_below(line, point.x, point.y),
    )
    prove change_by_cut(pivot.point, direction, own_is_left, state.places)
      .is_within(change_below(line, state.places))
    match_serves_for_worse(
      state,
      state.cost_of_none.parts()
        .plus(change_by_cut(pivot.point, direction, own_is_left, state.places)),
      state.cost_of_none.parts().plus(change_below(line, state.places)),
    )
  } else {
    prove no_cost().is_within(change_below(line, state.places))
    match_serves_for_worse(
      state,
      state.cost_of_none.parts(),
      state.cost_of_none.parts().plus(change_below(line, state.places)),
    )
  }
}

proof fn no_line_costs_less<G: Goal>(state: Search<G>) {
  require has_tried_all(state)
  claim every line: AnyLine {
    state.matches(state.cost_of_none.parts().plus(change_below(line, state.places)))
  } by {
    tilting_breaks_ties(line, state.places)
    sliding_reaches_a_cut(state, tilted(line))
  }
}

proof fn cut_is_a_line<C: Cost>(cut: Cut, places: [Place<C>]) {
  require not cut.direction.is_zero()
  claim every point: Point { cut.agrees_at(cut.as_line(), point) }

  claim change_below(cut.as_line(), places)
    == change_by_cut(cut.pivot, cut.direction.as_any(), cut.own_is_left, places)

  cut_is_one_sum(cut.pivot, cut.direction.as_any(), cut.own_is_left, places)
  prove every place in places {
    is_below(cut.as_line(), place.point.x, place.point.y)
      == goes_to_own(vector(cut.pivot, place.point), cut.direction.as_any(), cut.own_is_left)
  } by {
    cut_agrees_with_line(cut, place.point)
  }
}
