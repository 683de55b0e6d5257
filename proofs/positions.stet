// Shows that the subsets leave out no choice of points.

part of positions

// The list is some of the positions, with none twice.
spec fn is_choice_of(chosen: [Size], positions: [Size]) -> Bool {
  (every position in chosen { positions.has(position) }) and every j in 0..chosen.size {
    every i in 0..j { chosen[i] != chosen[j] }
  }
}

spec fn has_reordered(lists: [List<Size>], chosen: [Size]) -> Bool {
  any list in lists { is_permutation(list, chosen) }
}

spec fn has_every_choice(lists: [List<Size>], positions: [Size]) -> Bool {
  every chosen: List<Size> {
    if is_choice_of(chosen, positions) { has_reordered(lists, chosen) }
  }
}

proof fn doubling_adds_choices(
  before: [List<Size>],
  after: [List<Size>],
  positions: [Size],
  next: Size,
) {
  require has_every_choice(before, positions)
  require after.size == 2 * before.size
  require every i, list in before { after[i] == list and after[before.size + i] == list + [next] }
  claim has_every_choice(after, positions + [next])

  prove every chosen: List<Size> {
    if is_choice_of(chosen, positions + [next]) { has_reordered(after, chosen) }
  } by {
    if chosen.find(next) is some(at) {
      prove is_choice_of(chosen.without(at), positions)
      prove every i, list in before {
        if is_permutation(list, chosen.without(at)) {
          is_permutation(after[before.size + i], chosen)
        }
      }
    }
  }
}

// The points are some of the group's, at different places.
internal spec fn are_chosen_from(chosen: [Point], group: [Point]) -> Bool {
  are_distinct(chosen) and every point in chosen { group.has(point) }
}

internal spec fn Positions.picks(
  self,
  some_first: [Point],
  some_second: [Point],
  first: [Point],
  second: [Point],
) -> Bool {
  @are_within(first, second)
    and is_permutation(picked(first, @first), some_first)
    and is_permutation(picked(second, @second), some_second)
}

spec fn positions_of(chosen: [Point], points: [Point], positions: [Size]) -> [Size] {
  require are_in(positions, points), are_chosen_from(chosen, picked(points, positions))
  claim picked(points, result) == chosen

  chosen.map(point => positions.first_where(position => points[position] == point) else 0)
}

internal proof fn some_subset_picks(
  subsets: [Positions],
  few: Positions,
  some_first: [Point],
  some_second: [Point],
  first: [Point],
  second: [Point],
) {
  require few.are_within(first, second), are_all_subsets(subsets, few)
  require some_first.size <= 4, are_chosen_from(some_first, picked(first, few.first))
  require some_second.size <= 4, are_chosen_from(some_second, picked(second, few.second))
  claim any subset in subsets { subset.picks(some_first, some_second, first, second) }

  chosen = Positions {
    first: positions_of(some_first, first, few.first),
    second: positions_of(some_second, second, few.second),
  }

  prove is_choice_of(chosen.first, few.first) and is_choice_of(chosen.second, few.second)
  prove any subset in subsets { subset.reorders(chosen) }
  prove every subset in subsets {
    if subset.reorders(chosen) { subset.picks(some_first, some_second, first, second) }
  } by {
    permutation_map(subset.first, chosen.first, position => first.get(position)
      else Point { x: 0, y: 0 })
    permutation_map(subset.second, chosen.second, position => second.get(position)
      else Point { x: 0, y: 0 })
  }
}

spec fn Positions.reorders(self, other: Positions) -> Bool {
  is_permutation(@first, other.first) and is_permutation(@second, other.second)
}

internal spec fn are_all_subsets(subsets: [Positions], whole: Positions) -> Bool {
  (every subset in subsets {
    are_among(subset.first, whole.first) and are_among(subset.second, whole.second)
  })
    and every chosen: Positions {
      if is_choice_of(chosen.first, whole.first) and is_choice_of(chosen.second, whole.second) {
        any subset in subsets { subset.reorders(chosen) }
      }
    }
}

internal spec fn are_among(some_positions: [Size], positions: [Size]) -> Bool {
  every position in some_positions { positions.has(position) }
}

internal spec fn never_fall(positions: [Size]) -> Bool {
  every i in 1..positions.size { positions[i - 1] <= positions[i] }
}

// A position can't come twice if its point doesn't.
internal proof fn distinct_are_in_order(subset: Positions, first: [Point], second: [Point]) {
  require subset.are_within(first, second), never_fall(subset.first), never_fall(subset.second)
  claim if are_distinct(picked(first, subset.first))
      and are_distinct(picked(second, subset.second)) {
    subset.are_in_order()
  }
}
