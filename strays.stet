// Finds the best border between groups that only a few strays keep from being separated.
//
// More points can't make a line lose less. So a line that's best for a sample of the points, and
// misplaces none of the others, is best for them all. We start with an empty sample, and keep
// adding the points that its best line gets most wrong. Some dozens are usually enough.

part proofs/strays

import ./border { Border }
import ./centering
import ./gap { is_centered }
import ./least_loss
import ./loss { errors_of, is_best, loss_of }
import ./places { places_of }
import ./plane { AnyLine, Group, Line, Point }

// Ordinary overlap shows up as more strays than this within a few rounds, so little time is lost.
const most_strays = 5

// This search may give up, so its budget is the full search's work divided by this.
const budget_divisor = 16

// With a budget for fewer rounds than this, it would too often give up with the time wasted.
const fewest_rounds = 30

// Times are estimated in units of work. One unit is what a rotation spends on one place.

// A round's pass over the points only compares each with a line, so it does this many in a unit.
const points_per_unit = 16

// Any round takes about this many units to set up its search and center its line.
const round_overhead = 500

// Returns a best line, or none if there seem to be too many strays for this search to pay.
internal fn best_line(first: [Point], second: [Point]) -> Line? {
  claim if result is some(line) {
    is_best(line.as_any(), first, second) and is_centered(line, first, second)
  }

  claim terminates
  claim never panics

  var budget = try affordable_work(first, second)
  var firsts = Sample.of(first), seconds = Sample.of(second)
  loop {
    invariant firsts.is_from(first) and seconds.is_from(second)
    invariant budget >= 0
    decreases budget

    budget -= rotation_work(firsts.chosen.size, seconds.chosen.size) + round_work(first, second)
    if budget < 0 { return none }

    line = least_loss.overflow_free_line(firsts.chosen, seconds.chosen)
    misplaced = Border.along(line, firsts.chosen, seconds.chosen).misplaced
    if misplaced.count() > most_strays { return none }

    has_first_grown = firsts.choose_worst(line, :first)
    has_second_grown = seconds.choose_worst(line, :second)
    if not has_first_grown and not has_second_grown {
      proof best_for_sample_is_best(line.as_any(), firsts, seconds, first, second)

      // The line is only midway between the sample's points, and others may be nearer to it.
      return centering.of_line(line, first, second)
    }
  }
}

// Returns this search's budget, or none if that's too small for it to be worth starting.
fn affordable_work(first: [Point], second: [Point]) -> i128? {
  // The full search goes by places. Counting those takes time, and there are no more than points.
  least = fewest_rounds * round_work(first, second)
  if rotation_work(first.size, second.size) / budget_divisor < least { return none }

  share = rotation_work(places_of(first).size, places_of(second).size) / budget_divisor
  if share < least { none } else { share }
}

// The full search rotates a line about each place of the smaller group, past all the places.
fn rotation_work(first: Size, second: Size) -> i128 { i128(min(first, second)) * (first + second) }

// What a round takes besides its rotations.
fn round_work(first: [Point], second: [Point]) -> i128 {
  round_overhead + (first.size + second.size) / points_per_unit
}

// One group's points, each in one of the two lists.
type Sample { chosen: List<Point>, others: List<Point> }

fn Sample.of(points: [Point]) -> Sample { Sample { chosen: [], others: copy points } }

// Moves over the point that's farthest on the wrong side of the line. Returns false if the line
// misplaces none of the others.
fn Sample.choose_worst(edit self, line: Line, group: Group) -> Bool {
  claim is_permutation(@chosen + @others, (old @chosen) + (old @others))
  claim result or (identical(self, old self) and @others_are_kept(line.as_any(), group))
  claim never panics

  worst = match group {
    :first => @others.find_max_by(point => line.level(point))
    :second => @others.find_min_by(point => line.level(point))
  }

  position = worst else return false
  if line.side(@others[position]) == group.side() { return false }
  @chosen.push(@others.swap_remove(position))
  true
}
