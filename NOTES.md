# Notes

## Open questions about the spec
- **What if a group is empty?** No strip is widest then, and there's no overlap to show. The calls
  that return one or the other fail, and say which group it was. `best_border` still answers.
- **Which points "hold" a strip, when many touch it?** We return two or three that pin it by
  themselves, and not all that touch it.
- **Fewest points, or least weight?** The spec says both. Weight comes first, and of the lines with
  the least weight we take one that misplaces the fewest points.
- **May the best line leave every point on one side?** Yes, if no line does better, as with one
  light point inside a heavy ring.
- **How large may a coordinate be?** The spec gives no limit. We take up to 2^61 - 1 either way,
  since that's the most for which a line's `a` and `b` fit in an Int.
- **How many points may there be?** The spec gives no limit, and we refuse none for their number.
  That a border never panics is promised below 2^31 points. From about 2^32 points (96 GiB) of the
  largest weight, its sums overflow, and the call panics. Is that acceptable? The alternative is to
  add up weights and counts separately, which would lift the limit, but means reworking the
  rotation's inner loop and its proofs.

## Rules that must always hold
1. A line that's said to separate my groups has every point strictly on its own side, with no
   rounding.
2. No empty strip between my groups is wider than the one I'm given, and the points that are said
   to hold it do.
3. I'm refused only if no line can separate my groups, and I'm shown at most four of my points
   whose hulls meet.
4. The misplaced list is exactly the points that the returned line fails, and the reported weight is
   their total.
5. No other line leaves less weight misplaced.
6. If both of my groups have points, and there are fewer than 2^31 in all, I get an answer. The call
   doesn't panic or run forever.

## Other rules
- A point that lies on a line is on neither side, so it counts as misplaced.
- Hulls that only touch count as overlapping.
- Weights have no effect on the strip or on the overlap. A point of weight 0 still has to be on its
  own side, and is listed if it isn't.
- A point that's given twice counts twice.
- If several answers are equally good, the same input always gets the same one, but the same points
  in another order may not. The widest strip itself never depends on the order.
