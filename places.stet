// Merges the points that share a place, so that repeats cost the search nothing.

part proofs/places

import ./cost { Cost, Parts, fits, magnitude, no_cost, total_where }
import ./goal { Goal }
import ./plane { AnyLine, Coordinate, Group, Point }

internal fn places_of(points: [Point]) -> Set<(Coordinate, Coordinate)> {
  claim every point in points { result.has((point.x, point.y)) }
  claim every place in result { has_point_at(points, place.0, place.1) }

  var places = Set<(Coordinate, Coordinate)>()
  for point in points { places.add((point.x, point.y)) }
  places
}

// All the points at one place. `change` is how the cost changes when they're given to the own
// group's side.
internal data Place<C: Cost> { point: Point, change: C }

// Returns the places of both groups, and the cost of giving every point to the rivals' side.
// `group` says which group the own points are.
internal fn merge<G: Goal>(
  goal: G,
  group: Group,
  own: [Point],
  rivals: [Point],
) -> (List<Place<G.Cost>>, G.Cost) {
  claim result.1.parts() == total_cost(goal, own, group)
  claim stand_for_points(result.0, goal, group, own, rivals) and are_merged(result.0, own)
  claim if are_small(goal, own, rivals) { leave_room(result.0, result.1) }

  zero: G.Cost = Cost.zero()
  var changes = Map<(Coordinate, Coordinate), G.Cost>(), cost_of_none = zero
  for i, point in own {
    invariant cost_of_none.parts() == total_cost(goal, own[..i], group)
    invariant every line: AnyLine {
      entries_below(line, changes) == no_cost().minus(cost_below(goal, line, own[..i], group))
    }

    invariant if are_small(goal, own, rivals) {
      entries_bulk(changes) <= i * goal.most_cost()
        and magnitude(cost_of_none.parts()) <= i * goal.most_cost()
    }

    invariant gains_only_at(changes, own)

    proof entry_is_bounded(changes, point)
    proof price_is_bounded(goal, point, group)
    cost = goal.cost_of(point, group)
    edit change = changes.get_or_insert((point.x, point.y), zero)
    prove if are_small(goal, own, rivals) {
      fits(change.parts().minus(cost.parts())) and fits(cost_of_none.parts().plus(cost.parts()))
    }

    change = change.minus(cost)
    cost_of_none = cost_of_none.plus(cost)
  }

  for i, point in rivals {
    invariant every line: AnyLine {
      entries_below(line, changes) == cost_below(goal, line, rivals[..i], group.other())
        .minus(cost_below(goal, line, own, group))
    }

    invariant if are_small(goal, own, rivals) {
      entries_bulk(changes) <= (own.size + i) * goal.most_cost()
    }

    invariant gains_only_at(changes, own)

    proof entry_is_bounded(changes, point)
    proof price_is_bounded(goal, point, group.other())
    cost = goal.cost_of(point, group.other())
    edit change = changes.get_or_insert((point.x, point.y), zero)
    prove if are_small(goal, own, rivals) { fits(change.parts().plus(cost.parts())) }
    change = change.plus(cost)
  }

  places = changes.map(((x, y), change) => Place { point: Point { x, y }, change })
  prove every line: AnyLine { change_below(line, places) == entries_below(line, changes) }
  prove places_bulk(places) == entries_bulk(changes)
  (places, cost_of_none)
}
