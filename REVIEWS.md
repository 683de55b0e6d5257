# Reviews

## 2027-01-09, at 28cccfb
**No bug found.** Four cases that README.md or NOTES.md allows could still hurt a user.

### For the owner to decide
The times are from an optimized build, on a machine where a border among 10,000 points takes about
1.5 s, and not the README's one second.

1. **Should one stray point cost minutes?** Give the first group 50,000 scattered points left of
   x = 0, and the second 50,000 right of it. `best_border` takes 6 ms. Add one point to the first
   group in the middle of the second, and it takes over four minutes to return the same line, with
   weight 1. `separate` makes that call too. That's the m·n log n that the README gives, but nearly
   clean data is a likely input, and `widest_strip` names the stray in its witness within 1 ms.
2. **Should a threshold on a single reading cost as much as a border in the plane?** With 50,000
   overlapping readings in each group, nearly all distinct and all at y = 0, `best_border` takes 60
   to 80 s. Sorting and counting them in Python finds the same least weight in 0.2 s. The last
   ticket says that this is how you use the package.
3. **Is the trade-off quick enough where the groups share their places?** With the same 2,000
   weighted points in both groups, it takes 86 s for 924,667 steps, and a capped border takes 0.2 s.
   Rounded readings get there too. With 500,000 points a group, both drawn from one bell curve with
   a deviation of 15 in x and y, it takes 33 s for 68,417 steps, and the best border takes 1.8 s.
4. **Is it all right that a single reading doesn't always get a whole-number threshold?** Code that
   takes `b * c` as the threshold on y gets a wrong number in two cases, with no warning.
   - First (0, 0) and (0, 10), with second (0, 5) and (0, 10), has a first step of x = 1. It keeps
     only one group, so it's upright although the readings are in y, and `b * c` is 0.
   - A strip that's one unit wide keeps its half, so readings of 3 and 4 give 7. That's the open
     question in NOTES.md.

### What was tried
All of it went through new programs that import the package.
- 100,000 random inputs of up to 7 points a group, against a separate exact model in Python. It
  checked the strip, its width and holders, the witness, the best border, a cap on each group, every
  step, and where each line falls. The inputs had empty groups, repeats, ties, collinear and nearly
  collinear points, coordinates at both limits, and weights of 0 and 2^63 − 1. All agreed.
- The largest numbers in a strip, a line and a cap of one's own, strips that aren't in lowest terms,
  and numbers just outside the ranges of `Coordinate`, `Weight` and `Cap`.
- Times for clouds, rings, a checkerboard, timestamps, sorted readings, skewed weights, a rare group
  among 200,000 points, and two circles of a million points. On overlapping clouds of 5,000 points
  that don't share most of their places, a cap or the trade-off took at most 3.5 times as long as
  the best border.
- Both of the README's examples print what it shows, an importer's `stet release` passes, and so
  does slow/importer.sh.

Not tried: 2^31 points or more, which wouldn't fit in memory.
