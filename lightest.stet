// The best border's goal again, for a small sample of the points. Totals are slower to sort than
// cheapest.stet's single numbers, but can't overflow, so callers have no limit on size to prove.

import ./centering
import ./cost { Parts }
import ./goal { Pricing, cost_of_line }
import ./loss { is_best, loss_of }
import ./plane { AnyLine, Group, Line, Point }
import ./ranking { Ranking, wins }
import ./split { Split }
import ./total { Total }

type Lightest {}

Lightest is Pricing, Ranking {
  Cost = Total

  spec fn price(self, point: Point, _group: Group) -> Parts {
    Parts { main: point.weight, extra: 0, count: 1 }
  }

  spec fn is_as_good(self, cost: Parts, other: Parts) -> Bool {
    cost.main < other.main or (cost.main == other.main and cost.count <= other.count)
  }

  fn cost_of(self, point: Point, _group: Group) -> Total {
    Total { weight: point.weight, count: 1 }
  }

  fn prefers(self, cost: Total, other: Total) -> Bool {
    (cost.weight, cost.count) < (other.weight, other.count)
  }
}

internal fn best_line(first: [Point], second: [Point]) -> Line {
  claim is_best(result.as_any(), first, second)
  claim never panics

  split = ranking.best_split(Lightest {}, first, second)
  proof lightest_is_best(split, first, second)
  centering.of_split(split, first, second)
}

proof fn lightest_is_best(split: Split<Total>, first: [Point], second: [Point]) {
  require wins(Lightest {}, split.as_line(), first, second)
  claim is_best(split.as_line(), first, second)

  prove every line: AnyLine {
    cost_of_line(Lightest {}, line, first, second).main == loss_of(line, first, second).weight
      and cost_of_line(Lightest {}, line, first, second).count == loss_of(line, first, second).count
  }
}
