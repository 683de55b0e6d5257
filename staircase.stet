// The trade-off's goal: every pair of misplaced weights that no line beats.

part proofs/staircase

import ./centering
import ./cost { Parts }
import ./gap { is_centered }
import ./goal { Goal, Pricing, are_enough, has_match }
import ./hints { Hints }
import ./loss { Errors, errors_of, is_tight }
import ./plane { AnyLine, Group, Line, Point }
import ./split { Split }
import ./sweep
import ./tally { Tally, as_errors, as_parts }

// A line, with the weight that it misplaces of each group, and the number of those points.
pub data Step { first_weight: i128, second_weight: i128, count: Int, line: Line }

pub spec fn Step.errors(self) -> Errors {
  Errors { first: @first_weight, second: @second_weight, count: @count }
}

// Each step's line is centered, and misplaces what the step says.
pub spec fn are_true(steps: [Step], first: [Point], second: [Point]) -> Bool {
  every step in steps {
    step.errors() == errors_of(step.line.as_any(), first, second)
      and is_centered(step.line, first, second)
  }
}

pub spec fn are_in_order(steps: [Step]) -> Bool {
  every j in 0..steps.size {
    every i in 0..j {
      steps[i].first_weight < steps[j].first_weight
        and steps[i].second_weight > steps[j].second_weight
    }
  }
}

pub spec fn cover_every_line(steps: [Step], first: [Point], second: [Point]) -> Bool {
  every line: AnyLine {
    any step in steps {
      step.errors().matches_or_beats(errors_of(line, first, second))
    }
  }
}

// Returns the steps in rising order of the first group's weight.
internal fn steps(first: [Point], second: [Point]) -> List<Step> {
  claim are_true(result, first, second)
    and are_in_order(result)
    and cover_every_line(result, first, second)
  claim never panics

  var found = sweep.find_splits(Unbeaten {}, first, second)
  spec unsettled = found
  found.settle()
  proof settled_are_enough(unsettled, found, first, second)

  batch = centering.Batch(first, second, found.settled.size)
  var listed = List<Step>()
  for i, split in found.settled {
    // Each step so far has the numbers of its split, and its line bears them out.
    invariant stand_for(listed, found.settled[..i]) and are_true(listed, first, second)

    line = batch.line(split)
    proof gap.midline_ignores_repeats(
      line,
      split.as_line(),
      batch.first,
      batch.second,
      first,
      second,
    )
    proof settled_is_tight(found.settled, i, first, second)
    proof gap.midline_errs_alike(line, split.as_line(), first, second)
    cost = split.cost
    listed.push(Step {
      first_weight: cost.first,
      second_weight: cost.second,
      count: cost.count,
      line,
    })
  }

  proof steps_cover_as_splits_do(listed, found.settled, first, second)
  listed
}

// Each settled split misplaces more of the first group than the one before, and less of the second.
// New ones wait to be merged in a batch, since inserting each would move thousands of others.
type Staircase { settled: List<Split<Tally>>, waiting: List<Split<Tally>>, hints: Hints }

fn Staircase.settle(edit self) {
  claim @waiting.is_empty() and form_stairs(@settled)
  claim sum_up(@settled, (old @settled) + (old @waiting))
  claim never panics

  var splits = @settled + @waiting
  splits.sort_by(split => (split.cost.first, split.cost.second, split.cost.count))
  @settled = unbeaten_among(splits)
  @waiting.clear()
  @hints = Hints(@settled.map(split => split.cost))
}

fn unbeaten_among(splits: [Split<Tally>]) -> List<Split<Tally>> {
  proved require are_sorted(splits)
  claim form_stairs(result) and sum_up(result, splits)

  var kept = List<Split<Tally>>()
  for i, split in splits {
    invariant form_stairs(kept) and sum_up(kept, splits[..i])

    if kept.last() is some(last) and last.cost.second <= split.cost.second { continue }
    kept.push(split)
  }

  kept
}

// Returns the position of the last settled split that misplaces no more of the first group than
// this cost does, which is the likeliest to match it. It looks ever farther out from the hint.
fn Staircase.find_match(self, cost: Tally, hint: Size) -> Size {
  claim never panics

  var low = min(hint, @settled.size), high = low
  while low > 0 and @settled[low - 1].cost.first > cost.first {
    low = max(low - widening(high - low), 0)
  }

  while high < @settled.size and @settled[high].cost.first <= cost.first {
    high = min(high + widening(high - low), @settled.size)
  }

  max(low + @settled[low..high].partition_point(split => split.cost.first <= cost.first) - 1, 0)
}

// A hint is usually close, so the range that's searched starts small. It then grows fourfold each
// time, so that a bad hint takes few tries.
const first_width = 2
const growth = 4

// Returns how many positions to add to a range of this width, if the match is outside it.
fn widening(width: Size) -> Int { (growth - 1) * width + first_width }

fn Staircase.matches_at(self, position: Size, cost: Tally) -> Bool {
  @settled.get(position) is some(split) and is_as_good(split.cost, cost)
}

type Unbeaten {}

Unbeaten is Pricing, Goal {
  Cost = Tally
  Found = Staircase

  spec fn price(self, point: Point, group: Group) -> Parts { Tally.of_point(point, group).parts() }

  spec fn is_as_good(self, cost: Parts, other: Parts) -> Bool {
    as_errors(cost).matches_or_beats(as_errors(other))
  }

  spec fn splits(self, found: Staircase) -> [Split<Tally>] { found.settled + found.waiting }

  fn cost_of(self, point: Point, group: Group) -> Tally { Tally.of_point(point, group) }

  fn start(self, split: Split<Tally>) -> Staircase {
    Staircase { settled: [split], waiting: [], hints: Hints([split.cost]) }
  }

  fn is_matched(self, edit found: Staircase, cost: Tally) -> Bool {
    hint = found.hints.position(cost)
    if found.matches_at(hint, cost) { return true }

    position = found.find_match(cost, hint)
    found.hints.remember(cost, position)
    found.matches_at(position, cost)
  }

  fn offer(self, edit found: Staircase, split: Split<Tally>) {
    found.waiting.push(split)
    if found.waiting.size >= found.settled.size { found.settle() }
  }
}

fn is_as_good(cost: Tally, other: Tally) -> Bool {
  cost.first <= other.first
    and cost.second <= other.second
    and (cost.first < other.first or cost.second < other.second or cost.count <= other.count)
}
