# Notes

## Rules that must always hold
1. A line that's said to separate my groups has every point strictly on its own side, with no
   rounding.
2. No empty strip between my groups is wider than the one I'm given, and the points that are said
   to hold it do.
3. I'm told that my groups overlap only if no line can separate them, and I'm shown at most four of
   my points whose hulls meet.
4. What's said of a line is true. A border lists exactly the points that its line fails, its weight
   is their total, and each group's share is the total for its own points. A step's line misplaces
   just what the step says.
5. No other line leaves less weight misplaced than the best border.
6. A capped border never exceeds my cap, and no line within my cap misplaces less of the other
   group.
7. No line beats a step, and every line is matched or beaten by some step.
8. With fewer than 2^31 points in all, I get an answer, and no call panics or runs forever. Only
   `separate` and `widest_strip` need both groups to have points.
9. Putting a line on a whole number never turns it. It moves the line at most half a unit from the
   exact middle of its strip, and toward the first group's side, for negative coordinates too.
10. If all my points have the same x, and not all the same y, every line that's chosen for me is
    level.

## Other rules
- Hulls that only touch count as overlapping.
- A point of weight 0 still has to be on its own side, and is listed if it isn't. No line moves onto
  one.
- A point that's given twice counts twice.
- No input is refused for its number of points.
- If several answers are equally good, the same input always gets the same one, but the same points
  in another order may not.
- A strip that I build myself needn't be in lowest terms. Its middle line moves off a half all the
  same, and is then in lowest terms. It stays if the strip is one unit wide or less.
- With 100,000 points of weight 1, where a line need misplace no more than five, the best border
  takes a few seconds at most, also through `separate`.
- With 100,000 points that all have the same x, or all the same y, the best border, a capped border
  and the trade-off each take a few seconds at most, whatever the weights.
