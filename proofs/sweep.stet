// Shows that a split costs what a real line does, whichever group is the own one.

part of sweep

spec fn misses_every_point(line: AnyLine) -> Bool {
  every point: Point { level(line.a, line.b, point) != line.c }
}

spec fn cost_for<G: Goal>(
  goal: G,
  line: AnyLine,
  group: Group,
  own: [Point],
  rivals: [Point],
) -> Parts {
  if group == :first {
    cost_of_line(goal, line, own, rivals)
  } else {
    cost_of_line(goal, line, rivals, own)
  }
}

proof fn own_cost_is_the_rest<G: Goal>(goal: G, line: AnyLine, own: [Point], group: Group) {
  claim group_cost(goal, facing(line, group), own, group)
    == total_cost(goal, own, group).minus(cost_below(goal, line, own, group))

  if own.size > 0 { own_cost_is_the_rest(goal, line, own[..own.size - 1], group) }
}

// The search gives a point that's on a line to the rivals, where a border would misplace it.
proof fn rivals_cost_is_bounded<G: Goal>(goal: G, line: AnyLine, rivals: [Point], own: Group) {
  spec counted = cost_below(goal, line, rivals, own.other())
  spec cost = group_cost(goal, facing(line, own), rivals, own.other())
  claim counted.is_within(cost)
  claim if misses_every_point(line) { counted == cost }

  if rivals.size > 0 {
    rivals_cost_is_bounded(goal, line, rivals[..rivals.size - 1], own)
  }
}

proof fn changes_bound_cost<G: Goal>(
  state: Search<G>,
  line: AnyLine,
  own: [Point],
  rivals: [Point],
) {
  require state.stands_for(own, rivals)

  spec counted = state.cost_of_none.parts().plus(change_below(line, state.places))
  spec cost = cost_for(state.goal, facing(line, state.own), state.own, own, rivals)
  claim counted.is_within(cost)
  claim if misses_every_point(line) { counted == cost }

  own_cost_is_the_rest(state.goal, line, own, state.own)
  rivals_cost_is_bounded(state.goal, line, rivals, state.own)
}

proof fn search_is_done<G: Goal>(state: Search<G>, own: [Point], rivals: [Point]) {
  require state.is_sound(), has_tried_all(state), state.stands_for(own, rivals)
  claim every split in state.goal.splits(state.found) {
    split.has_direction()
      and split.cost.parts() == cost_for(state.goal, split.as_line(), state.own, own, rivals)
  } by {
    if split.cut is some(cut) { cut_is_a_line(cut, state.places) }
    changes_bound_cost(state, split.own_line(), own, rivals)
  }

  claim every line: AnyLine {
    state.matches(cost_for(state.goal, line, state.own, own, rivals))
  } by {
    no_line_costs_less(state)
    changes_bound_cost(state, facing(line, state.own), own, rivals)
  }
}
