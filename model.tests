// A slow model of the spec, for points on a small grid. It tries every direction that can matter
// there, and shares no code with the package.

import ./plane { Point }

pub fn at(x: Int, y: Int, weight: Int = 1) -> Point { Point { x, y, weight } }

// Returns every point of a square grid.
pub fn grid(size: Int) -> List<Point> { List.filled_by(size * size, i => at(i % size, i / size)) }

// The order of the points along a direction only changes when it's at right angles to the step
// between two of them. The sum of two neighboring such directions lies between them, so twice the
// longest step is far enough to look.
fn directions(points: [Point]) -> List<(Int, Int)> {
  var reach = 1
  for p in points {
    for q in points { reach = max(reach, 2 * max(p.x - q.x, p.y - q.y)) }
  }

  var found = List<(Int, Int)>()
  for a in -reach..=reach {
    for b in -reach..=reach {
      if a.gcd(b) == 1 { found.push((a, b)) }
    }
  }

  found
}

pub fn can_separate(first: [Point], second: [Point]) -> Bool {
  directions(first + second).any(((a, b)) => {
    first.all(p => second.all(q => a * p.x + b * p.y < a * q.x + b * q.y))
  })
}
