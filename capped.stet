// A capped border's goal: to stay within the cap, and then misplace the least of the other group.

import ./centering
import ./cost { Parts }
import ./gap { is_centered }
import ./goal { Pricing }
import ./loss { is_best_within, is_tight }
import ./plane { Group, Line, Point }
import ./ranking { Ranking, wins }
import ./split { Split }
import ./tally { Tally, as_errors }

// The most of one group's weight that a line may misplace. Any total of weights fits.
pub type Cap = i128 where it >= 0

type Capped { group: Group, cap: Cap }

Capped is Pricing, Ranking {
  Cost = Tally

  spec fn price(self, point: Point, group: Group) -> Parts { Tally.of_point(point, group).parts() }

  spec fn is_as_good(self, cost: Parts, other: Parts) -> Bool {
    (errors, others) = (as_errors(cost), as_errors(other))
    others.share(@group) > @cap
      or (errors.share(@group) <= @cap and errors.serves_as_well(others, @group))
  }

  fn cost_of(self, point: Point, group: Group) -> Tally { Tally.of_point(point, group) }

  fn prefers(self, cost: Tally, other: Tally) -> Bool {
    @allows(cost) and (not @allows(other) or @rank(cost) < @rank(other))
  }
}

fn Capped.allows(self, cost: Tally) -> Bool { cost.share(@group) <= @cap }

fn Capped.rank(self, cost: Tally) -> (i128, i128, Int) {
  (cost.share(@group.other()), cost.share(@group), cost.count)
}

// Returns the best line that misplaces at most the cap of this group's weight.
internal fn best_line(first: [Point], second: [Point], group: Group, cap: Cap) -> Line {
  claim is_best_within(result.as_any(), first, second, group, cap)
  claim is_centered(result, first, second)
  claim never panics

  split = ranking.best_split(Capped { group, cap }, first, second)
  proof winner_is_best(Capped { group, cap }, split, first, second)
  centering.of_split(split, first, second)
}

proof fn winner_is_best(goal: Capped, split: Split<Tally>, first: [Point], second: [Point]) {
  require wins(goal, split.as_line(), first, second)
  claim is_best_within(split.as_line(), first, second, goal.group, goal.cap)
  claim is_tight(split.as_line(), first, second)

  tally.tallies_are_errors(goal, first, second)
  loss.any_group_can_be_spared(goal.group, first, second)
}
