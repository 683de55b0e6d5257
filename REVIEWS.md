# Reviews

## 2027-01-09, second review, at fc95b9c
**One minor bug, in speed. No wrong answer was found.** The four cases in the review below are still
the owner's to decide.

### Bug: the trade-off takes 11 times as long as the best border, on clouds that share no place
**Input.** Start with s = 1, and draw each number by s = s · 48271 mod (2^31 − 1). The first group
has 5,000 points, each made from three draws: x = s mod 10^7, y = s mod 10^7, and
weight = 1 + s mod 1000. So it begins with (48271, 2605794; 887). The second group is the same
points with the same weights, each moved to x + 1. No place is in both groups.

**The right answer.** `trade_off` should take at most about four times as long as `best_border`,
which here is about 8 s. NOTES.md promises that for two overlapping clouds of 5,000 points each, and
leaves out only "groups that share most of their places".

**What it did.** In a release build, `best_border` took 1.5 to 2 s and `trade_off` took 16 to 22 s,
for 57,222 steps. The ratio was about 11 in each of four runs. A capped border kept the rule, at 1.4.
Every hundredth step was checked, and its line misplaces what it says. The package was as slow
before the last ticket.

A user could get there by measuring the same weighted things twice, as with a before and an after:

| The second group is | Steps | Times as long as the best border |
|-|-|-|
| the first, moved by 1 in x | 57,222 | 11 |
| the first, each point moved at random by up to 3 in x and y | 46,407 | 11 |
| the first, moved by 100 in x | 13,878 | 4.4 |
| the first, moved by 1,000 in x | 8,523 | 3.6 |
| the first, moved by 1 in x, with all weights 1 in both | 3,941 | 2.2 |
| the next 5,000 points drawn | 5,011 | 2.3 |

This is close to the exception that the owner accepted, and the owner might prefer to widen that.
As NOTES.md and README.md are written, neither warns of it.

### What was tried
All of it went through new programs that import the package, and looked where the last review didn't.
- **Larger groups.** 6,000 random inputs of 8 to 45 points, against a new exact model in Python, for
  the best border, a cap on each group and every step. They had angles too close for a float,
  timestamps, powers of two, the corners of the range, and weights from 0 to 2^63 − 1. All agreed,
  and every strip's width was right to 3 parts in 10^16.
- **Before and after the last ticket.** On those inputs, the package at 3ac8258 gives the same strips,
  holders, weights and misplaced lists. 1,075 lines moved, each by half a unit toward the first
  group. Each line that stayed on a half had a strip one unit wide.
- **Other builds.** Optimized, development, JavaScript and Wasm builds give identical answers on those
  inputs, and so does a second run. On 2,000 points, Wasm takes about twice as long as native code,
  and JavaScript 6 to 12 times.
- **Input meant to be slow.** 300,000 places in patterns that might collide in a map, strips between
  nearly touching circles, thin ellipses and parabolas, and nearly parallel directions for the sort.
  None was slow. Clouds with huge or mostly zero weights, staggered grids and evenly spread samples
  kept the four-times rule.
- **As a caller.** Points, lines, strips, borders and steps survive a trip through JSON, which refuses
  a coordinate, weight, line or strip that breaks its rule. Sixteen capped borders in tasks match
  the same calls made one at a time.

Not tried: a page in a browser, and 2^31 points or more.

## 2027-01-09, at 28cccfb
**No bug found.** Four cases that README.md or NOTES.md allows could still hurt a user.

### For the owner to decide
The times are from an optimized build, on a machine where a border among 10,000 points takes about
1.5 s, and not the README's one second.

1. **Should one stray point cost minutes?** Give the first group 50,000 scattered points left of
   x = 0, and the second 50,000 right of it. `best_border` takes 6 ms. Add one point to the first
   group in the middle of the second, and it takes over four minutes to return the same line, with
   weight 1. `separate` makes that call too. That's the m·n log n that the README gives, but nearly
   clean data is a likely input, and `widest_strip` names the stray in its witness within 1 ms.
2. **Should a threshold on a single reading cost as much as a border in the plane?** With 50,000
   overlapping readings in each group, nearly all distinct and all at y = 0, `best_border` takes 60
   to 80 s. Sorting and counting them in Python finds the same least weight in 0.2 s. The last
   ticket says that this is how you use the package.
3. **Is the trade-off quick enough where the groups share their places?** With the same 2,000
   weighted points in both groups, it takes 86 s for 924,667 steps, and a capped border takes 0.2 s.
   Rounded readings get there too. With 500,000 points a group, both drawn from one bell curve with
   a deviation of 15 in x and y, it takes 33 s for 68,417 steps, and the best border takes 1.8 s.
4. **Is it all right that a single reading doesn't always get a whole-number threshold?** Code that
   takes `b * c` as the threshold on y gets a wrong number in two cases, with no warning.
   - First (0, 0) and (0, 10), with second (0, 5) and (0, 10), has a first step of x = 1. It keeps
     only one group, so it's upright although the readings are in y, and `b * c` is 0.
   - A strip that's one unit wide keeps its half, so readings of 3 and 4 give 7. That's the open
     question in NOTES.md.

### What was tried
All of it went through new programs that import the package.
- 100,000 random inputs of up to 7 points a group, against a separate exact model in Python. It
  checked the strip, its width and holders, the witness, the best border, a cap on each group, every
  step, and where each line falls. The inputs had empty groups, repeats, ties, collinear and nearly
  collinear points, coordinates at both limits, and weights of 0 and 2^63 − 1. All agreed.
- The largest numbers in a strip, a line and a cap of one's own, strips that aren't in lowest terms,
  and numbers just outside the ranges of `Coordinate`, `Weight` and `Cap`.
- Times for clouds, rings, a checkerboard, timestamps, sorted readings, skewed weights, a rare group
  among 200,000 points, and two circles of a million points. On overlapping clouds of 5,000 points
  that don't share most of their places, a cap or the trade-off took at most 3.5 times as long as
  the best border.
- Both of the README's examples print what it shows, an importer's `stet release` passes, and so
  does slow/importer.sh.

Not tried: 2^31 points or more, which wouldn't fit in memory.
