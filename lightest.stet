// The best border's goal again, for a small sample of the points. Tallies are slower to sort than
// cheapest.stet's single numbers, but can't overflow, so callers have no limit on size to prove.

import ./centering
import ./goal { Pricing, cost_of_line }
import ./loss { Errors, is_best, loss_of }
import ./plane { AnyLine, Group, Line, Point }
import ./ranking { Ranking, wins }
import ./split { Split }
import ./tally { Tally }

// Both groups' weights go into a tally's first part.
type Lightest {}

Lightest is Pricing, Ranking {
  Cost = Tally

  spec fn price(self, point: Point, _group: Group) -> Errors {
    Tally.of_point(point, :first).parts()
  }

  spec fn is_as_good(self, cost: Errors, other: Errors) -> Bool {
    cost.first < other.first or (cost.first == other.first and cost.count <= other.count)
  }

  fn cost_of(self, point: Point, _group: Group) -> Tally { Tally.of_point(point, :first) }

  fn prefers(self, cost: Tally, other: Tally) -> Bool {
    (cost.first, cost.count) < (other.first, other.count)
  }
}

internal fn best_line(first: [Point], second: [Point]) -> Line {
  claim is_best(result.as_any(), first, second)
  claim never panics

  split = ranking.best_split(Lightest {}, first, second)
  proof lightest_is_best(split, first, second)
  centering.of_split(split, first, second)
}

proof fn lightest_is_best(split: Split<Tally>, first: [Point], second: [Point]) {
  require wins(Lightest {}, split.as_line(), first, second)
  claim is_best(split.as_line(), first, second)

  prove every line: AnyLine {
    cost_of_line(Lightest {}, line, first, second).first == loss_of(line, first, second).weight
      and cost_of_line(Lightest {}, line, first, second).count == loss_of(line, first, second).count
  }
}
