# Notes

## Open questions about the spec
- **May the four-times rule leave out things that are measured twice, if their weights are nearly
  equal?** The ticket's case 7 keeps the rule, at about three times. With 900 + a draw mod 100 for
  its weights, it has 186,513 steps, and the trade-off takes 7 to 10 times as long as the best
  border, where it took 48. Finding those steps' lines alone takes three times as long. The rule
  isn't met there today, and README.md says so.
- **Do nearly clean groups with other weights count as "the inputs of 2"?** I took it that they do.
  Their best border is often as quick as with weights of 1, while a capped border and the trade-off
  take as long as ever, so the four-times rule leaves them out too.

## Rules that must always hold
1. A line that's said to separate my groups has every point strictly on its own side, with no
   rounding.
2. No empty strip between my groups is wider than the one I'm given, and the points that are said
   to hold it do.
3. I'm refused only if no line can separate my groups, and I'm shown at most four of my points
   whose hulls meet.
4. The misplaced list is exactly the points that the returned line fails, and the reported weight is
   their total. Each group's share is the total for its own points.
5. No other line leaves less weight misplaced than the best border.
6. If both of my groups have points, and there are fewer than 2^31 in all, I get an answer. The call
   doesn't panic or run forever.
7. A capped border never exceeds my cap, and no line within my cap misplaces less of the other group.
8. Every step's line misplaces just what the step says, no line beats a step, and every line is
   matched or beaten by some step.
9. Below 2^31 points, the trade-off and the capped border always answer, even if a group is empty.
10. Putting a line on a whole number never turns it, and never takes it more than half a unit from
    the exact middle of its strip.
11. A line that moves goes toward the first group's side, for negative coordinates too.
12. If all my points have the same x, and not all the same y, every line that's chosen for me is
    level.

## Other rules
- An upright or level line that would fall halfway between two whole numbers moves to the one on the
  first group's side, and is in lowest terms. That goes for a strip's separating line, the best
  border, a capped border and each step, unless the strip is only one unit wide. Then it stays, even
  beside a point of weight 0. A line of my own never moves.
- The separating line of a strip that I build myself moves in the same way, even if the strip isn't
  in lowest terms. It stays if the strip is one unit wide or less.
- If a group is empty, no strip is widest and there's no overlap to show. The calls that return one
  or the other fail, and say which group it was. The other calls still answer.
- When many points touch a strip, its holders are two or three that pin it by themselves.
- For the best border, weight comes first, and then the fewest points.
- A line may leave every point on one side, if no line does better, as with one light point inside
  a heavy ring.
- A coordinate may be up to 2^61 - 1 either way, which is the most for which a line's `a` and `b`
  fit in an Int.
- No input is refused for its number of points, but a call with 2^31 or more is allowed to panic.
- The trade-off has one step for each pair of weights that some line gives and no line beats, in
  rising order of the first group's. Of the lines that give a step's pair, its own misplaces the
  fewest points.
- A capped border may misplace exactly the cap. It misplaces the least of the other group, then the
  least of the capped group, and then the fewest points.
- A cap may be larger than its group's total weight. A negative one is refused, as a negative weight
  is.
- The lines of steps and of capped borders are centered as the best border's is, and touch no point.
- With 100,000 points of weight 1, where a line need misplace no more than five, the best border
  takes a few seconds at most, also through `separate`.
- With 100,000 points that all have the same x, or all the same y, the best border, a capped border
  and the trade-off each take a few seconds at most, whatever the weights.
- On two overlapping clouds of 5,000 points each, the trade-off and a capped border each take at
  most about four times as long as the best border. That doesn't cover groups that share most of
  their places, that have all the same x or all the same y, or whose best border misplaces no more
  than five points. The first open question has a case where it isn't met.
- A point that lies on a line is on neither side, so it counts as misplaced.
- Hulls that only touch count as overlapping.
- Weights have no effect on the strip or on the overlap. A point of weight 0 still has to be on its
  own side, and is listed if it isn't.
- A point that's given twice counts twice.
- If several answers are equally good, the same input always gets the same one, but the same points
  in another order may not. The widest strip itself never depends on the order.
