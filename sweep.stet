// Finds the lines that are best for some goal, by trying those through each pivot. The pivots are
// places of one group, whose points are called "own" here. The other group's are its rivals.
//
// Those lines are enough. Take any line, tilted so that it's parallel to no two points, and slide
// it toward the own group's side. That raises no part of its cost until it reaches a place where
// the own points outweigh the rivals in some part. If it never does, giving every point to the
// rivals is as good.
//
// rotation.stet tries the lines through one pivot. If the places are in a level or upright row,
// row.stet does the same for all the pivots at once.

part proofs/pivots, proofs/sweep

import ./angles { is_in_half_turn }
import ./cost { Cost, Parts, no_cost }
import ./goal { Goal, are_enough, cost_of_line, group_cost }
import ./places {
  Place, are_small, change_below, change_where, cost_below, is_below, pivots_are_few, places_of,
  total_cost,
}
import ./plane { AnyLine, AnyVector, Group, Point, level, vector }
import ./rotation { rotate_about }
import ./row { row_axis, slide_along }
import ./search { Search, change_by_cut, ends_left }
import ./split { Cut, cut_agrees_with_line, facing, huge }

// Offers the goal enough splits that no line does better than all of them.
internal fn find_splits<G: Goal>(goal: G, first: [Point], second: [Point]) -> G.Found {
  claim are_enough(goal, goal.splits(result), first, second)

  // The rotations are the slow part, and repeating a point never calls for more of them.
  claim rotate_about.calls.size <= min(places_of(first).size, places_of(second).size)

  // There may be one for each own place, so the group with fewer places takes that part.
  group: Group = if places_of(first).size <= places_of(second).size { :first } else { :second }
  (own, rivals) = if group == :first { (first, second) } else { (second, first) }

  var state = Search<G>.new(goal, group, own, rivals)
  pivots = state.pivots()

  // Sorting a row takes about as long as three rotations in it.
  if pivots.size > 3 and row_axis(state.places) is some(axis) {
    slide_along(edit state, axis)
  } else {
    proof pivots_are_few(state.places, own)
    for i, pivot in pivots {
      // The sums can't overflow in any rotation, if they can't in the first.
      invariant if are_small(goal, own, rivals) { state.has_room() }
      invariant every tried in pivots[..i] { state.beats_all_through(tried) }

      rotate_about(edit state, pivot)
    }
  }

  proof search_is_done(state, own, rivals)
  state.found
}
