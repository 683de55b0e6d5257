// The best border's goal again, for a small sample of the points. Tallies are slower to sort than
// cheapest.stet's single numbers, but can't overflow, so callers have no limit on size to prove.

import ./centering
import ./goal { Goal, are_enough, cost_of_line }
import ./loss { Errors, is_best, loss_of }
import ./plane { AnyLine, Group, Line, Point }
import ./split { Split }
import ./sweep
import ./tally { Tally }

// Both groups' weights go into a tally's first part.
type Lightest {}

Lightest is Goal {
  Cost = Tally
  Found = Split<Tally>

  spec fn price(self, point: Point, _group: Group) -> Errors {
    Tally.of_point(point, :first).parts()
  }

  spec fn is_as_good(self, cost: Errors, other: Errors) -> Bool {
    cost.first < other.first or (cost.first == other.first and cost.count <= other.count)
  }

  spec fn splits(self, found: Split<Tally>) -> [Split<Tally>] { [found] }

  fn cost_of(self, point: Point, _group: Group) -> Tally { Tally.of_point(point, :first) }
  fn start(self, split: Split<Tally>) -> Split<Tally> { split }

  fn is_matched(self, edit found: Split<Tally>, cost: Tally) -> Bool {
    not is_lighter(cost, found.cost)
  }

  fn offer(self, edit found: Split<Tally>, split: Split<Tally>) {
    if is_lighter(split.cost, found.cost) { found = split }
  }
}

fn is_lighter(cost: Tally, other: Tally) -> Bool {
  (cost.first, cost.count) < (other.first, other.count)
}

internal fn best_line(first: [Point], second: [Point]) -> Line {
  claim is_best(result.as_any(), first, second)
  claim never panics

  split = sweep.find_splits(Lightest {}, first, second)
  proof lightest_is_best(split, first, second)
  centering.of_split(split, first, second)
}

proof fn lightest_is_best(split: Split<Tally>, first: [Point], second: [Point]) {
  require are_enough(Lightest {}, [split], first, second)
  claim is_best(split.as_line(), first, second)

  prove every line: AnyLine {
    cost_of_line(Lightest {}, line, first, second).first == loss_of(line, first, second).weight
      and cost_of_line(Lightest {}, line, first, second).count == loss_of(line, first, second).count
  }
}
