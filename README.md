# borderline
Separates two groups of points in the plane by the widest empty strip. If no line can separate them,
it shows at most four points that are the reason, and finds the line that leaves the least weight on
the wrong side. It works in exact integers, so touching, collinear and repeated points get the right
answer.

Add it to a Stet project with `stet add PATH/TO/THIS/FOLDER local/borderline`, and then:

```stet
import local/borderline { Point }

fn main() {
  red = [Point { x: 0, y: 0 }, Point { x: 0, y: 4 }, Point { x: 9, y: 2 }]
  blue = [Point { x: 6, y: 2, weight: 3 }, Point { x: 8, y: 0 }]  // A weight is 1 if it's left out.

  match borderline.separate(red, blue) {
    :apart(strip, holders) => {
      Console.print("{strip.width()} apart, held by red {holders.first} and blue {holders.second}")
    }
    :overlapping(witness, border) => {
      Console.print("red {witness.first} and blue {witness.second} overlap")
      Console.print("{border.line} misplaces red {border.misplaced.first}, of weight {border.weight}")
    }
  }
}
```
```text
red [0, 1, 2] and blue [0] overlap
Line { a: 1, b: 0, c: 3 } misplaces red [2], of weight 1
```

demo/main.stet is a longer program, which draws its borders.

| Call | What it returns |
|-|-|
| `separate(first, second)` | `:apart(strip, holders)` or `:overlapping(witness, border)`. It fails with `EmptyGroup` if a group has no points. |
| `widest_strip(first, second)` | The same without the border, which is the slow part. |
| `best_border(first, second)` | The `Border` with the least misplaced weight, and then the fewest points. It's centered between the points that it keeps, or lies outside them all if that's best. A group may be empty. |
| `Border.along(line, first, second)` | The `Border` for a line of your own. |
| `strip.middle()`, `strip.width()` | The separating `Line`, and the width as a float. |
| `line.side(point)`, `line.separates(first, second)` | `:first`, `:on_line` or `:second`, and whether every point is on its own side. |

- A `Line { a, b, c }` is a·x + b·y = c. The first group's side is where a·x + b·y < c.
- A `Strip { a, b, low, high }` has the first group at a·x + b·y ≤ low, and the second at ≥ high.
- A `Border { line, misplaced, weight, first_weight, second_weight }` has a line, the points that it
  misplaces, their total weight and each group's share of that.
- `holders`, `witness` and `misplaced` are `Positions { first, second }`: indexes into your two lists.
- A coordinate is within ±(2^61 − 1), and a weight is an Int that isn't negative. Making a `Point`
  with any other number panics, so read outside data through `Coordinate.of(n)` and `Weight.of(n)`,
  which return none for one that's out of range.

## Speed
A strip or an overlap takes some passes over the points, and about 50 ms for two million. A border
between groups that overlap takes about m·n log n steps, for n distinct places, where the group with
fewer places has m. If each has half, that's a second for 10,000, and two and a half minutes for
100,000. Repeats cost little: a million points at 2,500 places take a tenth of a second.

## What's proved
These hold for every input. "No line" and "no strip" cover all that have whole-number coefficients,
however large.

Of a strip or an overlap:
- Every point is on its own edge of the returned strip or beyond it, and strictly on its own side of
  the strip's middle line.
- No empty strip between the groups is wider. The two or three holders lie on its edges, and by
  themselves leave no room for a wider one.
- A witness has at most four of your points, their hulls meet, and no line separates the groups.
- The holders and the witness are listed in increasing order, with no position twice.
- The strip's `a` and `b` have no common factor, and nor have its middle line's `a`, `b` and `c`.
- `widest_strip` gives the same strip, or again finds an overlap, if you reorder the points, repeat
  them or change their weights. The holders and the witness may differ.

Of a border:
- It lists exactly the points that aren't strictly on their own side of its line, each once, and its
  weight is their total. That goes for `Border.along` too.
- No line misplaces less weight than the border from `best_border` or `separate`, or the same weight
  in fewer points. If some line separates the groups, `best_border`'s does.
- No point is on that border. It's the middle of the widest strip between the points that it keeps.
  If it keeps points of only one group, it's upright and one step outside them.

That you get an answer:
- `separate`, `widest_strip` and `best_border` always end. The first two fail exactly when a group
  is empty, and name that group, or the first if both are.
- `widest_strip` never panics. Nor do `separate` and `best_border`, given fewer than 2^31 points in
  all.

The claims are in borderline.stet and proved.stet, and their reasons are in proofs/.

## Where the proofs stop
- With 2^31 points or more, the rotating line's sums of weights are checked for overflow as it runs,
  so very heavy points could make it panic. An answer that it does return is still the best.
- The proofs take it that memory doesn't run out, and that Stet's own sorts, lists and maps keep
  their claims.
- They say that a call ends, and not how soon. The times above are only measured.

## What's only tested
- The value of `strip.width()`, which is rounded.
- That coordinates and weights have the ranges that are given above.
- That your own claims can rely on these. Your program proves our lemmas again, which can take a
  minute the first time, and `claim never panics` on a border needs `stet prove --thorough`.
  test/importer.sh does that in a new program, so run it after any change to proofs/.

The tests also compare strips and borders with a brute-force model on small grids, which would show
a mistake in what the claims say.
