// The best border's goal: the least weight in all, and then the fewest points.
//
// Two rankings put lines in that same order. `Fast` packs a cost into one number, which is quicker
// to sort and add, so the full search uses it. `OverflowFree` is for the strays' small sample. It
// needs no limit on the number of points, which an importer's proof of `never panics` can't follow
// into the sample's loop.

part proofs/least_loss

import ./centering
import ./cost { Parts }
import ./gap { is_centered }
import ./goal { Pricing, cost_of_line }
import ./loss { Loss, is_best, loss_of }
import ./plane { AnyLine, Group, Line, Point, level }
import ./ranking { Ranking, wins }
import ./split { Split }
import ./total { Total }

// A misplaced point costs weight * scale + 1, where scale exceeds the number of points. So one
// number ranks lines by weight, and then by count. Its totals fit for up to 2^31 points of any
// weight.
type Fast { scale: Int } where scale > 0

Fast is Pricing, Ranking {
  Cost = i128

  spec fn price(self, point: Point, _group: Group) -> Parts {
    Parts { main: point.weight * @scale + 1, extra: 0, count: 0 }
  }

  spec fn has_usual_prices(self) -> Bool { @scale <= 1 << 31 }
  spec fn most_cost(self) -> Int { 1 << 94 }
  spec fn is_as_good(self, cost: Parts, other: Parts) -> Bool { cost.main <= other.main }

  fn cost_of(self, point: Point, _group: Group) -> i128 { i128(point.weight) * @scale + 1 }

  fn prefers(self, cost: i128, other: i128) -> Bool { cost < other }
}

internal fn fast_line(first: [Point], second: [Point]) -> Line {
  claim is_best(result.as_any(), first, second) and is_centered(result, first, second)

  centering.of_split(fast_split(first, second), first, second)
}

internal fn fast_split(first: [Point], second: [Point]) -> Split<i128> {
  claim result.has_direction() and is_best(result.as_line(), first, second)

  goal = Fast { scale: first.size + second.size + 1 }
  best = ranking.best_split(goal, first, second)
  proof fast_winner_is_best(goal, best, first, second)
  best
}

// A misplaced point costs its weight and a count of 1, which are added up apart.
type OverflowFree {}

OverflowFree is Pricing, Ranking {
  Cost = Total

  spec fn price(self, point: Point, _group: Group) -> Parts {
    Parts { main: point.weight, extra: 0, count: 1 }
  }

  spec fn is_as_good(self, cost: Parts, other: Parts) -> Bool {
    cost.main < other.main or (cost.main == other.main and cost.count <= other.count)
  }

  fn cost_of(self, point: Point, _group: Group) -> Total {
    Total { weight: point.weight, count: 1 }
  }

  fn prefers(self, cost: Total, other: Total) -> Bool {
    (cost.weight, cost.count) < (other.weight, other.count)
  }
}

internal fn overflow_free_line(first: [Point], second: [Point]) -> Line {
  claim is_best(result.as_any(), first, second)
  claim never panics

  split = ranking.best_split(OverflowFree {}, first, second)
  proof overflow_free_winner_is_best(split, first, second)
  centering.of_split(split, first, second)
}
