// A search that's under way: its places, and the splits that its goal has kept so far. The rotation
// and the slide both hand their lines to it.

part proofs/search

import ./angles { is_in_half_turn }
import ./cost { Cost, Parts, fits, magnitude }
import ./goal { Goal, has_match }
import ./places {
  Place, are_merged, are_small, change_where, leave_room, merge, places_bulk, stand_for_points,
  total_cost,
}
import ./plane { AnyVector, Group, Point, Vector, vector }
import ./split { Cut, Split }

internal type Search<G: Goal> {
  internal readonly goal: G,
  internal readonly own: Group,
  internal readonly places: List<Place<G.Cost>>,
  // The cost of giving every point to the rivals' side.
  internal readonly cost_of_none: G.Cost,
  internal readonly found: G.Found,
}

internal fn Search.new(goal: G, group: Group, own: [Point], rivals: [Point]) -> Search<G> {
  claim identical(result.goal, goal) and result.own == group and result.stands_for(own, rivals)
  claim result.is_sound() and result.matches(result.cost_of_none.parts())
  claim if are_small(goal, own, rivals) { result.has_room() }
  claim are_merged(result.places, own)

  (places, cost_of_none) = merge(goal, group, own, rivals)
  found = goal.start(Split { own: group, cut: none, cost: cost_of_none })
  Search { goal, own: group, places, cost_of_none, found }
}

// Returns the places where the own points outweigh the rivals, in some part of the cost.
internal fn Search.pivots(self) -> List<Point> {
  claim every place in @places {
    if place.is_pivot() { result.has(place.point) }
  }

  @places.filter(place => place.change.has_negative_part()).map(place => place.point)
}

// What all the lines through one pivot have in common. With the own group on the left, a line costs
// `base` plus the changes of the places on its left. `all_changes` is their sum if every place is.
internal data PivotCosts<C: Cost> { pivot: Point, base: C, all_changes: C }

// Tries one line both ways round. `on_left` is the sum of the changes of the places on its left.
internal fn Search.consider(
  edit self,
  costs: PivotCosts<G.Cost>,
  direction: Vector,
  on_left: G.Cost,
) {
  proved require @is_sound() and costs.adds_up(@cost_of_none, @places)
  proved require @cost_of_none.may_overflow() or @has_room()
  proved require not direction.is_zero()
    and on_left.parts() == change_left(costs.pivot, direction.as_any(), @places)
  claim @improves_on(old self) and @beats(costs.pivot, direction.as_any())

  proof place_sums_are_bounded(costs.pivot, direction.as_any(), @places, @places.size)
  spec right = costs.all_changes.parts().minus(on_left.parts())
  prove if @has_room() {
    fits(right)
      and fits(costs.base.parts().plus(on_left.parts()))
      and fits(costs.base.parts().plus(right))
  }

  on_right = costs.all_changes.minus(on_left)
  cut = Cut { pivot: costs.pivot, direction, own_is_left: true }
  @offer(cut, costs.base.plus(on_left))
  @offer(Cut { ..cut, own_is_left: false }, costs.base.plus(on_right))
}

fn Search.offer(edit self, cut: Cut, cost: G.Cost) {
  proved require @is_sound()
    and adds_up(Split { own: @own, cut, cost }, @own, @cost_of_none, @places)
  claim @improves_on(old self) and @matches(cost.parts())
  claim never panics

  if not @goal.is_matched(edit @found, cost) {
    @goal.offer(edit @found, Split { own: @own, cut, cost })
  }
}
