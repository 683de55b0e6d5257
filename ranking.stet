// The goal of a search that wants just one split, which is the best by some ranking.

import ./cost { Parts }
import ./goal { Goal, Pricing, are_enough, cost_of_line }
import ./plane { AnyLine, Group, Point }
import ./split { Split }
import ./sweep

internal trait Ranking: Pricing {
  // Says whether the cost is strictly better than the other.
  prefers(self, cost: Self.Cost, other: Self.Cost) -> Bool
    claim result == not @is_as_good(other.parts(), cost.parts())
    // So nothing is lost by keeping it in the other's place.
    claim if result {
      @is_as_good(cost.parts(), cost.parts()) and every worse: Parts {
        if @is_as_good(other.parts(), worse) { @is_as_good(cost.parts(), worse) }
      }
    }
}

// Returns the best split. Of several that are equally good, it's the one that's found first.
internal fn best_split<R: Ranking>(ranking: R, first: [Point], second: [Point]) -> Split<R.Cost> {
  claim result.has_direction() and wins(ranking, result.as_line(), first, second)

  best = sweep.find_splits(KeepBest { ranking }, first, second)
  proof kept_one_wins(ranking, best, first, second)
  best
}

// The line is as good as any other.
internal spec fn wins<R: Ranking>(
  ranking: R,
  line: AnyLine,
  first: [Point],
  second: [Point],
) -> Bool {
  every other: AnyLine {
    ranking.is_as_good(
      cost_of_line(ranking, line, first, second),
      cost_of_line(ranking, other, first, second),
    )
  }
}

type KeepBest<R: Ranking> { ranking: R }

KeepBest<R: Ranking> is Pricing {
  Cost = R.Cost

  spec fn price(self, point: Point, group: Group) -> Parts { @ranking.price(point, group) }
  spec fn has_usual_prices(self) -> Bool { @ranking.has_usual_prices() }
  spec fn most_cost(self) -> Int { @ranking.most_cost() }
  spec fn is_as_good(self, cost: Parts, other: Parts) -> Bool { @ranking.is_as_good(cost, other) }

  fn cost_of(self, point: Point, group: Group) -> R.Cost { @ranking.cost_of(point, group) }
}

KeepBest<R: Ranking> is Goal {
  Found = Split<R.Cost>

  spec fn splits(self, found: Split<R.Cost>) -> [Split<R.Cost>] { [found] }

  fn start(self, split: Split<R.Cost>) -> Split<R.Cost> { split }

  fn is_matched(self, edit found: Split<R.Cost>, cost: R.Cost) -> Bool {
    not @ranking.prefers(cost, found.cost)
  }

  fn offer(self, edit found: Split<R.Cost>, split: Split<R.Cost>) {
    if @ranking.prefers(split.cost, found.cost) { found = split }
  }
}

proof fn kept_one_wins<R: Ranking>(
  ranking: R,
  best: Split<R.Cost>,
  first: [Point],
  second: [Point],
) {
  require are_enough(KeepBest { ranking }, [best], first, second)
  claim wins(ranking, best.as_line(), first, second)

  prove every line: AnyLine {
    cost_of_line(KeepBest { ranking }, line, first, second)
      == cost_of_line(ranking, line, first, second)
  }
}
