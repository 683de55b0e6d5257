// The best border's goal: the least weight in all, and then the fewest points.

part proofs/cheapest

import ./centering
import ./cost { Parts }
import ./gap { is_centered }
import ./goal { Pricing, cost_of_line }
import ./loss { Loss, is_best, loss_of }
import ./plane { AnyLine, Group, Line, Point, level }
import ./ranking { Ranking, wins }
import ./split { Split }

// A misplaced point costs weight * scale + 1, where scale exceeds the number of points. So one
// number ranks lines by weight, and then by count. Its totals fit for up to 2^31 points of any
// weight.
type Cheapest { scale: Int } where scale > 0

Cheapest is Pricing, Ranking {
  Cost = i128

  spec fn price(self, point: Point, _group: Group) -> Parts {
    Parts { main: point.weight * @scale + 1, extra: 0, count: 0 }
  }

  spec fn has_usual_prices(self) -> Bool { @scale <= 1 << 31 }
  spec fn most_cost(self) -> Int { 1 << 94 }
  spec fn is_as_good(self, cost: Parts, other: Parts) -> Bool { cost.main <= other.main }

  fn cost_of(self, point: Point, _group: Group) -> i128 { i128(point.weight) * @scale + 1 }

  fn prefers(self, cost: i128, other: i128) -> Bool { cost < other }
}

internal fn best_line(first: [Point], second: [Point]) -> Line {
  claim is_best(result.as_any(), first, second) and is_centered(result, first, second)

  centering.of_split(best_split(first, second), first, second)
}

// Returns the split that misplaces the least weight, and then the fewest points.
internal fn best_split(first: [Point], second: [Point]) -> Split<i128> {
  claim result.has_direction() and is_best(result.as_line(), first, second)

  goal = Cheapest { scale: first.size + second.size + 1 }
  best = ranking.best_split(goal, first, second)
  proof cheapest_is_best(goal, best, first, second)
  best
}
