// The trade-off's goal: every pair of misplaced weights that no line beats.

part proofs/staircase

import ./centering { Centering }
import ./gap { is_centered, is_midline }
import ./loss { Errors, errors_of, is_tight }
import ./plane { AnyLine, Group, Line, Point, covers }
import ./sweep { Goal, Split, are_enough, has_match }
import ./tally { Tally }

// A line, with the weight that it misplaces of each group, and the number of those points.
pub data Step { first_weight: i128, second_weight: i128, count: Int, line: Line }

pub spec fn Step.errors(self) -> Errors {
  Errors { first: @first_weight, second: @second_weight, count: @count }
}

// Each step's line is centered, and misplaces what the step says.
pub spec fn are_true(steps: [Step], first: [Point], second: [Point]) -> Bool {
  every step in steps {
    step.errors() == errors_of(step.line.as_any(), first, second)
      and is_centered(step.line, first, second)
  }
}

pub spec fn are_in_order(steps: [Step]) -> Bool {
  every j in 0..steps.size {
    every i in 0..j {
      steps[i].first_weight < steps[j].first_weight
        and steps[i].second_weight > steps[j].second_weight
    }
  }
}

pub spec fn cover_every_line(steps: [Step], first: [Point], second: [Point]) -> Bool {
  every line: AnyLine {
    any step in steps {
      step.errors().matches_or_beats(errors_of(line, first, second))
    }
  }
}

// Returns the steps in rising order of the first group's weight.
internal fn steps(first: [Point], second: [Point]) -> List<Step> {
  claim are_true(result, first, second)
    and are_in_order(result)
    and cover_every_line(result, first, second)
  claim never panics

  var found = sweep.search(Unbeaten {}, first, second)
  spec unsettled = found
  found.settle()
  proof settled_are_enough(unsettled, found, first, second)

  lines = Centering(first, second, found.settled.size)
  var listed = List<Step>()
  for i, split in found.settled {
    // Each step so far has the numbers of its split, and its line bears them out.
    invariant stand_for(listed, found.settled[..i]) and are_true(listed, first, second)

    line = lines.line(split)
    proof gap.midline_ignores_repeats(
      line,
      split.as_line(),
      lines.first,
      lines.second,
      first,
      second,
    )
    proof settled_is_tight(found.settled, i, first, second)
    proof gap.midline_errs_alike(line, split.as_line(), first, second)
    cost = split.cost
    listed.push(Step {
      first_weight: cost.first,
      second_weight: cost.second,
      count: cost.count,
      line,
    })
  }

  proof steps_cover_as_splits_do(listed, found.settled, first, second)
  listed
}

// Each settled split misplaces more of the first group than the one before, and less of the second.
// New ones wait to be merged in a batch, since inserting each would move thousands of others.
type Staircase {
  settled: List<Split<Tally>>,
  waiting: List<Split<Tally>>,
  // Where to look first, for this cost and for the next. The sweep tries each line both ways round,
  // so a cost is close to the one before the last. They halve the time, and decide nothing.
  hints: (Size, Size) = (0, 0),
}

fn Staircase.settle(edit self) {
  claim @waiting.is_empty() and form_stairs(@settled)
  claim sum_up(@settled, (old @settled) + (old @waiting))
  claim never panics

  var splits = @settled + @waiting
  splits.sort_by(split => (split.cost.first, split.cost.second, split.cost.count))
  @settled = unbeaten_among(splits)
  @waiting.clear()
}

fn unbeaten_among(splits: [Split<Tally>]) -> List<Split<Tally>> {
  proved require are_sorted(splits)
  claim form_stairs(result) and sum_up(result, splits)

  var kept = List<Split<Tally>>()
  for i, split in splits {
    invariant form_stairs(kept) and sum_up(kept, splits[..i])

    if kept.last() is some(last) and last.cost.second <= split.cost.second { continue }
    kept.push(split)
  }

  kept
}

// Returns the position of a settled split that's as good as this cost, if there is one.
fn Staircase.find_match(self, cost: Tally, hint: Size) -> Size {
  for at in [hint, hint - 1, hint + 1] {
    if @settled.get(at) is some(split) and is_as_good(split.cost, cost) { return at }
  }

  // Those that are as good form a run, whose middle is likeliest to do for the next cost too.
  start = @settled.partition_point(split => split.cost.second > cost.second)
  end = @settled.partition_point(split => split.cost.first <= cost.first)
  (start + end) / 2
}

type Unbeaten {}

Unbeaten is Goal {
  Cost = Tally
  Found = Staircase

  spec fn price(self, point: Point, group: Group) -> Errors { Tally.of_point(point, group).parts() }
  spec fn is_as_good(self, cost: Errors, other: Errors) -> Bool { cost.matches_or_beats(other) }
  spec fn splits(self, found: Staircase) -> [Split<Tally>] { found.settled + found.waiting }

  fn cost_of(self, point: Point, group: Group) -> Tally { Tally.of_point(point, group) }
  fn start(self, split: Split<Tally>) -> Staircase { Staircase { settled: [split], waiting: [] } }

  fn is_matched(self, edit found: Staircase, cost: Tally) -> Bool {
    at = found.find_match(cost, found.hints.0)
    found.hints = (found.hints.1, at)
    found.settled.get(at) is some(split) and is_as_good(split.cost, cost)
  }

  fn offer(self, edit found: Staircase, split: Split<Tally>) {
    found.waiting.push(split)
    if found.waiting.size >= found.settled.size { found.settle() }
  }
}

fn is_as_good(cost: Tally, other: Tally) -> Bool {
  cost.first <= other.first
    and cost.second <= other.second
    and (cost.first < other.first or cost.second < other.second or cost.count <= other.count)
}
