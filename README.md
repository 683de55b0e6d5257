# borderline
This Stet package draws a straight border between two groups of points in the plane, for a chart, a
territory map or a threshold. If a line can separate the groups, it finds the widest empty strip
between them. If none can, it shows at most four points that are the reason, and finds the line that
leaves the least weight on the wrong side. It can also cap one group's errors, or show how they
trade against the other's. It works in exact integers, so touching, collinear and repeated points
get the right answer.

## Getting started
Make a program, and add this package to it:

```sh
stet new borders tool empty
cd borders
stet add PATH/TO/THIS/FOLDER local/borderline
```

**The first `stet add` can take two and a half minutes,** because Stet goes through the package's
proofs on your machine. On four cores with nothing cached, it has taken from 1 minute 11 seconds to
2 minutes 19 seconds.

The main job is `separate`. Put this in src/main.stet, and run it with `stet run`:

```stet
import local/borderline { Point }

fn main() {
  red = [Point { x: 0, y: 0 }, Point { x: 0, y: 4 }, Point { x: 9, y: 2 }]
  blue = [Point { x: 6, y: 2, weight: 3 }, Point { x: 8, y: 0 }]  // A weight is 1 if it's left out.

  match borderline.separate(red, blue) {
    :apart(strip, holders) => {
      Console.print("{strip.width()} apart, held by red {holders.first} and blue {holders.second}")
    }
    :overlapping(witness, border) => {
      Console.print("red {witness.first} and blue {witness.second} overlap")
      Console.print("{border.line} misplaces red {border.misplaced.first}, of weight {border.weight}")
    }
  }
}
```
```text
red [0, 1, 2] and blue [0] overlap
Line { a: 1, b: 0, c: 3 } misplaces red [2], of weight 1
```

The numbers in brackets are positions in your two lists, from 0. Here the blue point at (6, 2) is
inside the red triangle, so no line separates the groups. The best border is x = 3, which misplaces
only the red point at (9, 2).

demo/main.stet is a longer program, which draws its borders.

## The calls
Each of the first five takes the first group and the second as lists of `Point`. A point is
*misplaced* if it isn't strictly on its own group's side of a line.

| Call | What it does |
|-|-|
| `separate(first, second)` | It returns `:apart(strip, holders)` or `:overlapping(witness, border)`. It fails with `EmptyGroup` if a group has no points. |
| `widest_strip(first, second)` | It does the same, but leaves out the border, which is the slow part. |
| `best_border(first, second)` | It returns the `Border` with the least misplaced weight, and then the fewest points. The line may lie outside all the points, if that's best. A group may be empty. |
| `capped_border(first, second, group, cap)` | It returns a `Border` that misplaces at most `cap` of the weight of `group`, which is `:first` or `:second`. Within that it misplaces the least of the other group, then the least of that one, and then the fewest points. A group may be empty. |
| `trade_off(first, second)` | It returns a `Step` for each pair of misplaced weights that some line gives and no line beats, in rising order of the first group's. One pair beats another if it's smaller for one group and no larger for the other. A group may be empty. |
| `Border.along(line, first, second)` | It returns the `Border` for a line of your own. |
| `strip.middle()`, `strip.width()` | They return the separating `Line`, and the width as a float. |
| `line.side(point)` | It returns `:first`, `:on_line` or `:second`. |
| `line.separates(first, second)` | It says whether every point is strictly on its own side. |

- A `Line { a, b, c }` is a·x + b·y = c. The first group's side is where a·x + b·y < c.
- A `Strip { a, b, low, high }` has the first group at a·x + b·y ≤ low, and the second at ≥ high.
- A `Border { line, misplaced, weight, first_weight, second_weight }` has a line, the points that it
  misplaces, their total weight and each group's share of that.
- A `Step { first_weight, second_weight, count, line }` has the weight that its line misplaces of
  each group, and the number of those points. `Border.along(step.line, first, second)` lists them.
- `holders`, `witness` and `misplaced` are `Positions { first, second }`, which index your two
  lists. The holders are the two or three points that hold a strip in place, and the witness is the
  few points that show an overlap.
- A coordinate is within ±(2^61 − 1), and a weight is an Int that isn't negative. Making a `Point`
  with any other number panics, so read outside data through `Coordinate.of(n)` and `Weight.of(n)`,
  which return none for one that's out of range.
- A cap is an i128 that isn't negative, and may exceed its group's total. A negative one panics, and
  `Cap.of(n)` returns none for it.

## Trading one group's errors for the other's
The best border adds both groups' errors together, so it may give up most of a rare group.
`trade_off` shows what each extra catch would cost, and `capped_border` catches all that it can
within a limit.

```stet
import local/borderline { Point }

fn reading(x: Int, weight: Int) -> Point { Point { x, y: 0, weight } }

fn main() {
  ordinary = [reading(0, 9), reading(4, 2), reading(8, 3)]
  rare = [reading(2, 4), reading(6, 2), reading(10, 9)]

  for step in borderline.trade_off(ordinary, rare) {
    Console.print("{step.first_weight} false alarms, {step.second_weight} missed: {step.line}")
  }

  // At most 4 of the first group's weight may be misplaced.
  border = borderline.capped_border(ordinary, rare, :first, 4)
  Console.print("{border.line} misses rare {border.misplaced.second}")
}
```
```text
0 false alarms, 6 missed: Line { a: 1, b: 0, c: 9 }
3 false alarms, 4 missed: Line { a: 1, b: 0, c: 5 }
5 false alarms, 0 missed: Line { a: 1, b: 0, c: 1 }
Line { a: 1, b: 0, c: 5 } misses rare [0]
```

No weighting of one group against the other would make the middle line the best border.

## Where a line falls
A line runs down the middle of the widest strip between the points that it keeps. If it's upright or
level, and that would put it halfway between two whole numbers, it moves half a unit toward the
first group's side. That goes for `strip.middle()`, the best border, a capped border and each step.

| First group | Second group | The line | Its `a`, `b` and `c` |
|-|-|-|-|
| x = 0 | x = 7 | x = 3 | 1, 0, 3 |
| x = 7 | x = 0 | x = 4 | −1, 0, −4 |
| y = −9 | y = −4 | y = −7 | 0, 1, −7 |
| x = 3 | x = 4 | x = 3.5 | 2, 0, 7 |

**A line stays on the half if its strip is only one unit wide,** as in the last row. No whole number
lies between the groups there, and a point on the line would be misplaced. Such a line has 2 or −2
for `a` or `b`. Every other upright or level line that the package finds has 1 or −1, so its
threshold is x = `a * c`, or y = `b * c`.

Slanted lines don't move, and nor does the strip itself, or a line that you give `Border.along`.

A line that keeps only one group has no strip. It lies one unit past all the points, with the first
group's side toward the lower numbers. It's level if all the points of both groups have the same x,
and not all the same y. Otherwise it's upright.

**If all your points are at one place, the line is upright,** even if you meant them as readings in
y, since nothing shows which way you meant. So it is with no points at all. `b * c` is then 0, so
check that `b` isn't 0 before you take a threshold on y, or put your readings in x.

## Speed
These times are for an optimized build, which `stet build` makes and `stet run` doesn't.

A strip or an overlap takes some passes over the points, and about 50 ms for two million. A border
between groups that overlap takes about m·n log n time, for n distinct places, where the group with
fewer places has m. If each has half, that's a second for 10,000, and two and a half minutes for
100,000. Repeats cost little: a million points at 2,500 places take a tenth of a second.

Two kinds of input are much quicker:
- **Nearly clean groups.** If the points weigh 1, and a line need misplace no more than five, the
  best border takes about 10 ms for 100,000 points, also through `separate`. With other weights
  it's often as quick. From six misplaced points on, it takes the full time above. So do a capped
  border and the trade-off, however few the strays.
- **A single reading.** If all the points have the same x, or all the same y, the best border and a
  capped border take about 15 ms for 100,000, whatever the weights. The trade-off takes 0.2 s for
  12,000 steps, and 0.7 s for 50,000. A slanted row gets no such help.

On two overlapping clouds of 5,000 points each, a capped border and the trade-off each take at most
about four times as long as the best border. A capped border usually takes about 1.5 times as long.
The trade-off takes about twice as long for some thousands of steps, and three times for the 57,000
that come of measuring the same weighted things twice.

**That four-times rule leaves out these inputs,** on which they can take much longer than that:
- Nearly clean groups are left out, whatever their weights, and so is a single reading.
- Where the groups share most of their places, the best border can skip work that a capped border
  and the trade-off can't, and there can be up to about n² steps.
- Where the same things are measured twice and their weights are nearly equal, millions of lines are
  nearly as good as a step. With weights from 500 to 999 the trade-off takes about 4 times as long,
  and from 900 to 999, with 187,000 steps, 7 to 10 times. From 990 to 999 it's 12 to 15 times.

## What's proved
These hold for every input. "No line" and "no strip" cover all that have whole-number coefficients,
however large.

This is proved of a strip or an overlap:
- Every point is on its own edge of the returned strip or beyond it, and strictly on its own side of
  the strip's middle line.
- No empty strip between the groups is wider. The two or three holders lie on its edges, and by
  themselves leave no room for a wider one.
- A witness has at most four of your points, their hulls meet, and no line separates the groups.
- The holders and the witness are listed in increasing order, with no position twice.
- The strip's `a` and `b` have no common factor, and nor have its middle line's `a`, `b` and `c`.
- The middle line is parallel to the strip. If the strip is upright or level, more than one unit
  wide and centered on a half, the line is on the whole number half a unit toward the first group's
  side. Every other strip's line is its exact middle.
- `widest_strip` gives the same strip, or again finds an overlap, if you reorder the points, repeat
  them or change their weights. The holders and the witness may differ.

This is proved of a border:
- Every border, even one along your own line, lists exactly the points that aren't strictly on their
  own side, each once. Its weight is their total, and each group's share is the total for its own
  points.
- No line misplaces less weight than the border from `best_border` or `separate`, or the same weight
  in fewer points. If some line separates the groups, `best_border`'s does.
- The best border's line touches no point, and is in lowest terms. It's the middle line, as above,
  of the widest strip between the points that it gets right. If those are all of one group, it's one
  unit outside them, and is upright unless the next rule makes it level.
- If all the points have the same x, and not all the same y, the best border's line is level. So is
  the line of a capped border, of each step, and of the widest strip's middle.

This is proved of a capped border and the trade-off:
- A capped border never exceeds the cap. Of all the lines within the cap, it misplaces the least of
  the other group, then the least of the capped group, and then the fewest points.
- Every step's line misplaces just what the step says. No line beats a step, or gives its weights
  with fewer points, and every line is matched or beaten by some step.
- The first group's weight rises from 0 through the steps, and the second's falls to 0.
- A capped border's weights and number of points are those of a step.
- The line of a capped border or a step is placed as the best border's is, and touches no point.

It's also proved that you get an answer:
- `separate`, `widest_strip` and `best_border` always end. The first two fail exactly when a group
  is empty, and name that group, or the first if both are.
- `widest_strip` never panics. Nor do `separate` and `best_border`, given fewer than 2^31 points in
  all.
- `capped_border` and `trade_off` always end, and never panic.

The claims are in borderline.stet, border.stet, strip.stet and proved.stet, and their reasons are in
proofs/.

## Where the proofs stop
- With 2^31 points or more, the best border's sums of weights are checked for overflow as it runs,
  so very heavy points could make it panic. An answer that it does return is still the best.
- The proofs take it that memory doesn't run out, and that Stet's own sorts, lists and maps keep
  their claims.
- They say that a call ends, and not how soon. The times above are only measured.

## What's only tested
- The value of `strip.width()`, which is rounded, is only tested.
- So are the ranges that are given above for coordinates, weights and caps.
- So are the times. test/speed.sh checks those for strays, for a single reading and for things that
  are measured twice.
- That your own claims can rely on ours is tested by slow/importer.sh, in a new program. If they do,
  your program proves our lemmas again, which adds a minute or more to its first proof. A
  `claim never panics` on the best border needs `stet prove --thorough`.

The tests also compare strips, borders and steps with a brute-force model on small grids, which
would show a mistake in what the claims say.

## Working on the package
The calls are in borderline.stet. A file in proofs/ has the reasons for a module's claims, and names
that module at its top.

| To read about | Start at | Then see |
|-|-|-|
| Points, lines and answers | plane.stet | border.stet, positions.stet, loss.stet |
| The widest strip, or an overlap | gap.stet | strip.stet, overlap.stet |
| The search for lines between groups that overlap | sweep.stet | places.stet, search.stet, rotation.stet, angles.stet, row.stet, split.stet |
| What a search is looking for | goal.stet | ranking.stet, cost.stet, tally.stet, total.stet |
| The best border | least_loss.stet | strays.stet |
| A capped border | capped.stet | ranking.stet |
| The trade-off | staircase.stet | hints.stet |
| How a chosen split becomes your line | centering.stet | cells.stet |

- tests/ has the tests of the calls, with a file for each call or rule. A module's own tests are
  beside it, and model.tests is the brute-force model.
- speed/ has every program that times a call on large inputs, and the scripts in test/ run them.
- A change has to pass `stet prove --thorough`, and then `stet test --thorough --scripts`.
- Those leave out slow/importer.sh, which takes up to three minutes on four cores with nothing
  cached. Run it from the top folder after any change to a claim or to proofs/.
