// The trade-off's goal: every pair of misplaced weights that no line beats.

import ./loss { Errors }
import ./plane { Group, Line, Point, covers }
import ./sweep { Goal, Split }
import ./tally { Tally }

// A line, with the weight that it misplaces of each group, and the number of those points.
pub data Step { first_weight: i128, second_weight: i128, count: Int, line: Line }

pub spec fn Step.errors(self) -> Errors {
  Errors { first: @first_weight, second: @second_weight, count: @count }
}

// Returns the steps in rising order of the first group's weight.
internal fn steps(first: [Point], second: [Point]) -> List<Step> {
  var found = sweep.search(Unbeaten {}, first, second)
  found.settle()

  // Each step's line takes passes over the points, and repeats make no difference to it.
  (first_places, second_places) = (without_repeats(first), without_repeats(second))
  found.settled.map(split => Step {
    first_weight: split.cost.first,
    second_weight: split.cost.second,
    count: split.cost.count,
    line: split.line(first_places, second_places),
  })
}

fn without_repeats(points: [Point]) -> List<Point> {
  claim covers(result, points) and covers(points, result)

  sweep.places_of(points).keys().map(((x, y)) => Point { x, y })
}

// Each settled split misplaces more of the first group than the one before, and less of the second.
// New ones wait to be merged in a batch, since inserting each would move thousands of others.
type Staircase {
  settled: List<Split<Tally>>,
  waiting: List<Split<Tally>>,
  // Where to look first, for this cost and for the next. The sweep tries each line both ways round,
  // so a cost is close to the one before the last. They halve the time, and decide nothing.
  hints: (Int, Int) = (0, 0),
}

fn Staircase.settle(edit self) {
  @waiting = @settled + @waiting
  @waiting.sort_by(split => (split.cost.first, split.cost.second, split.cost.count))
  @settled.clear()
  for split in @waiting {
    if @settled.last() is some(last) and last.cost.second <= split.cost.second { continue }
    @settled.push(split)
  }

  @waiting.clear()
}

// Returns the position of a settled split that's as good as this cost, if there is one.
fn Staircase.find_match(self, cost: Tally, hint: Int) -> Int {
  for at in [hint, hint - 1, hint + 1] {
    if @settled.get(at) is some(split) and is_as_good(split.cost, cost) { return at }
  }

  // Those that are as good form a run, whose middle is likeliest to do for the next cost too.
  start = @settled.partition_point(split => split.cost.second > cost.second)
  end = @settled.partition_point(split => split.cost.first <= cost.first)
  (start + end) / 2
}

type Unbeaten {}

Unbeaten is Goal {
  Cost = Tally
  Found = Staircase

  spec fn price(self, point: Point, group: Group) -> Errors { Tally.of_point(point, group).parts() }
  spec fn is_as_good(self, cost: Errors, other: Errors) -> Bool { cost.matches_or_beats(other) }
  spec fn splits(self, found: Staircase) -> [Split<Tally>] { found.settled + found.waiting }

  fn cost_of(self, point: Point, group: Group) -> Tally { Tally.of_point(point, group) }
  fn start(self, split: Split<Tally>) -> Staircase { Staircase { settled: [split], waiting: [] } }

  fn is_matched(self, edit found: Staircase, cost: Tally) -> Bool {
    at = found.find_match(cost, found.hints.0)
    found.hints = (found.hints.1, at)
    found.settled.get(at) is some(split) and is_as_good(split.cost, cost)
  }

  fn offer(self, edit found: Staircase, split: Split<Tally>) {
    found.waiting.push(split)
    if found.waiting.size >= found.settled.size { found.settle() }
  }
}

fn is_as_good(cost: Tally, other: Tally) -> Bool {
  cost.first <= other.first
    and cost.second <= other.second
    and (cost.first < other.first or cost.second < other.second or cost.count <= other.count)
}
