# borderline
Separates two groups of points in the plane by the widest empty strip. If no line can separate them,
it shows at most four points that are the reason, and finds the line that leaves the least weight on
the wrong side. It works in exact integers, so touching, collinear and repeated points get the right
answer.

Add it to a Stet project with `stet add PATH/TO/THIS/FOLDER local/borderline`, and then:

```stet
import local/borderline { Point }

fn main() {
  red = [Point { x: 0, y: 0 }, Point { x: 0, y: 4 }, Point { x: 9, y: 2 }]
  blue = [Point { x: 6, y: 2, weight: 3 }, Point { x: 8, y: 0 }]  // A weight is 1 if it's left out.

  match borderline.separate(red, blue) {
    :apart(strip, holders) => {
      Console.print("{strip.width()} apart, held by red {holders.first} and blue {holders.second}")
    }
    :overlapping(witness, border) => {
      Console.print("red {witness.first} and blue {witness.second} overlap")
      Console.print("{border.line} misplaces red {border.misplaced.first}, of weight {border.weight}")
    }
  }
}
```
```text
red [0, 1, 2] and blue [0] overlap
Line { a: 1, b: 0, c: 3 } misplaces red [2], of weight 1
```

demo/main.stet is a longer program, which draws its borders.

| Call | What it returns |
|-|-|
| `separate(first, second)` | `:apart(strip, holders)` or `:overlapping(witness, border)`. It fails with `EmptyGroup` if a group has no points. |
| `widest_strip(first, second)` | The same without the border, which is the slow part. |
| `best_border(first, second)` | The `Border` with the least misplaced weight, and then the fewest points. It's centered between the points that it keeps, or lies outside them all if that's best. A group may be empty. |
| `Border.along(line, first, second)` | The `Border` for a line of your own. |
| `strip.middle()`, `strip.width()` | The separating `Line`, and the width as a float. |
| `line.side(point)`, `line.separates(first, second)` | `:first`, `:on_line` or `:second`, and whether every point is on its own side. |

- A `Line { a, b, c }` is a·x + b·y = c. The first group's side is where a·x + b·y < c.
- A `Strip { a, b, low, high }` has the first group at a·x + b·y ≤ low, and the second at ≥ high.
- A `Border { line, misplaced, weight }` has a line, the points that it misplaces and their total.
- `holders`, `witness` and `misplaced` are `Positions { first, second }`: indexes into your two lists.
- A coordinate is within ±(2^61 − 1), and a weight is an Int that isn't negative. Making a `Point`
  with any other number panics, so read outside data through `Coordinate.of(n)` and `Weight.of(n)`,
  which return none for one that's out of range.

## Speed
A strip or an overlap takes some passes over the points, and about 50 ms for two million. A border
between groups that overlap takes about n² log n steps, for n distinct places: a second for 10,000,
and two and a half minutes for 100,000. A million points at 2,500 places take a tenth of a
second.

## What's proved
These are proved of every answer. The search tests its candidates exactly on every call, and the
proofs show what follows from passing those tests.
- Every point is on its own edge of the returned strip or beyond it, and strictly on its own side of
  the strip's middle line.
- No empty strip between the groups is wider. The two or three holders lie on its edges, and by
  themselves leave no room for a wider one.
- A witness has at most four of your points, their hulls meet, and no line separates the groups.
- A border lists exactly the points that aren't strictly on their own side of its line, each once,
  and its weight is their total. If some line separates the groups, `best_border`'s does.
- `separate` and `widest_strip` fail exactly when a group is empty.

## What's only tested
- That no line misplaces less than the border for overlapping groups, and that no point is on that
  border. It's compared with a brute-force model on small grids, and on those grids stretched
  across the whole range.
- That the search always reaches an answer, and doesn't loop or panic.
- That a border is centered, and the value of `strip.width()`.

The rotating line's sums of weights are checked for overflow as it runs. They can't overflow with
fewer than 2^31 points.
