// What the search has to be told, and what it promises in return.

import ./cost { Cost, Parts, no_cost, total_where }
import ./plane { AnyLine, Group, Point, level }
import ./split { Split }

// Says what a misplaced point costs, and which costs are as good as others.
internal trait Pricing: Plain + Copy + Owned {
  type Cost: Cost

  spec price(self, point: Point, group: Group) -> Parts
    claim no_cost().is_within(result)

  // While the prices are usual, this limits them. The default has room for a weight and a count.
  spec has_usual_prices(self) -> Bool { true }
  spec most_cost(self) -> Int { 1 << 65 }

  spec is_as_good(self, cost: Parts, other: Parts) -> Bool

  cost_of(self, point: Point, group: Group) -> Self.Cost
    claim result.parts() == @price(point, group)
}

// Says which of the splits that it's offered are worth keeping. ranking.stet has the goal that
// keeps one, and staircase.stet the one that keeps all that are unbeaten.
internal trait Goal: Pricing {
  type Found: Copy + Owned

  spec splits(self, found: Self.Found) -> [Split<Self.Cost>]

  start(self, split: Split<Self.Cost>) -> Self.Found
    claim @splits(result) == [split]

  // Is true only if a split that's been kept is as good as one of this cost. Nearly every line
  // stops here, which saves making its Split.
  is_matched(self, edit found: Self.Found, cost: Self.Cost) -> Bool
    claim @splits(found) == @splits(old found)
    claim if result { has_match(self, @splits(found), cost.parts()) }

  offer(self, edit found: Self.Found, split: Split<Self.Cost>)
    claim every kept in @splits(found) { identical(kept, split) or @splits(old found).has(kept) }
    claim has_match(self, @splits(found), split.cost.parts())
    claim every cost: Parts {
      if has_match(self, @splits(old found), cost) { has_match(self, @splits(found), cost) }
    }
}

// Each split costs what it says, and every line is matched by one of them.
internal spec fn are_enough<G: Goal>(
  goal: G,
  splits: [Split<G.Cost>],
  first: [Point],
  second: [Point],
) -> Bool {
  (every split in splits {
    split.has_direction()
      and split.cost.parts() == cost_of_line(goal, split.as_line(), first, second)
  })
    and every line: AnyLine {
      has_match(goal, splits, cost_of_line(goal, line, first, second))
    }
}

internal spec fn has_match<G: Goal>(goal: G, splits: [Split<G.Cost>], cost: Parts) -> Bool {
  any split in splits { goal.is_as_good(split.cost.parts(), cost) }
}

internal spec fn cost_of_line<P: Pricing>(
  pricing: P,
  line: AnyLine,
  first: [Point],
  second: [Point],
) -> Parts {
  group_cost(pricing, line, first, :first).plus(group_cost(pricing, line, second, :second))
}

internal spec fn group_cost<P: Pricing>(
  pricing: P,
  line: AnyLine,
  points: [Point],
  group: Group,
) -> Parts {
  total_where(points, point => misplaces(line, point, group), point => pricing.price(point, group))
}

spec fn misplaces(line: AnyLine, point: Point, group: Group) -> Bool {
  if group == :first {
    level(line.a, line.b, point) >= line.c
  } else {
    level(line.a, line.b, point) <= line.c
  }
}
