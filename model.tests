// A slow model of the spec, for points on a small grid. It tries every direction that can matter
// there, and shares no code with the package.

import random
import ./plane { Point }
import ./tests/helpers { at }

// Returns every point of a square grid.
pub fn grid(size: Int) -> List<Point> { List.filled_by(size * size, i => at(i % size, i / size)) }

// The order of the points along a direction only changes when it's at right angles to the vector
// between two of them. The sum of two neighboring such directions lies between them, so twice the
// longest vector is far enough to look.
fn directions(points: [Point]) -> List<(Int, Int)> {
  var reach = 1
  for p in points {
    for q in points { reach = max(reach, 2 * max(p.x - q.x, p.y - q.y)) }
  }

  var found = List<(Int, Int)>()
  for a in -reach..=reach {
    for b in -reach..=reach {
      if a.gcd(b) == 1 { found.push((a, b)) }
    }
  }

  found
}

pub fn can_separate(first: [Point], second: [Point]) -> Bool {
  directions(first + second).any(((a, b)) => {
    first.all(p => second.all(q => a * p.x + b * p.y < a * q.x + b * q.y))
  })
}

// Returns the square of the widest strip's width, as a numerator and a denominator.
pub fn widest_squared(first: [Point], second: [Point]) -> (Int, Int) {
  var best = (0, 1)
  for (a, b) in directions(first + second) {
    gaps = first.flat_map(p => second.map(q => a * (q.x - p.x) + b * (q.y - p.y)))
    gap = gaps.min() else panic("a group is empty")
    norm = a * a + b * b
    if gap > 0 and gap * gap * best.1 > best.0 * norm { best = (gap * gap, norm) }
  }

  best
}

// Returns up to `most` points, and at least one, in a square whose lowest corner is (left, 0).
pub fn scatter(edit rng: random.Rng, most: Int, size: Int, left: Int = 0) -> List<Point> {
  List.filled_by(
    1 + rng.below(most),
    _ => at(left + rng.below(size), rng.below(size), rng.below(4)),
  )
}

// Returns the least weight that a line can misplace, and then the fewest points.
pub fn least_misplaced(first: [Point], second: [Point]) -> (Int, Int) {
  var best = (second.sum(q => q.weight), second.size)
  for (a, b) in directions(first + second) {
    for next_to_line in first + second {
      // The line is half a unit below this point.
      edge = a * next_to_line.x + b * next_to_line.y
      wrong =
        first.filter(p => a * p.x + b * p.y >= edge) + second.filter(q => a * q.x + b * q.y < edge)
      best = min(best, (wrong.sum(point => point.weight), wrong.size))
    }
  }

  best
}

// Returns each (first's weight, second's weight, number of points) that some line misplaces,
// including the lines that pass through points.
pub fn outcomes(first: [Point], second: [Point]) -> List<(Int, Int, Int)> {
  var found = Set<(Int, Int, Int)>()
  for (a, b) in directions(first + second) {
    for near in first + second + [at(0, 0)] {
      for half_units in -1..=1 {
        edge = 2 * (a * near.x + b * near.y) + half_units
        wrong_first = first.filter(p => 2 * (a * p.x + b * p.y) >= edge)
        wrong_second = second.filter(q => 2 * (a * q.x + b * q.y) <= edge)
        count = wrong_first.size + wrong_second.size
        found.add((wrong_first.sum(p => p.weight), wrong_second.sum(q => q.weight), count))
      }
    }
  }

  found.keys()
}

// Returns the outcomes whose pair of weights no other beats, each with the fewest points, in order.
pub fn unbeaten(first: [Point], second: [Point]) -> List<(Int, Int, Int)> {
  possible = outcomes(first, second)
  possible
    .filter(o => not possible.any(p => (p.0 < o.0 and p.1 <= o.1) or (p.1 < o.1 and p.0 <= o.0)))
    .filter(o => not possible.any(p => p.0 == o.0 and p.1 == o.1 and p.2 < o.2))
    .sorted()
}

// Returns the points that are strictly on their own side of a * x + b * y = c.
pub fn kept_by(
  a: Int,
  b: Int,
  c: i128,
  first: [Point],
  second: [Point],
) -> (List<Point>, List<Point>) {
  (first.filter(p => a * p.x + b * p.y < c), second.filter(q => a * q.x + b * q.y > c))
}
