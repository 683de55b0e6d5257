// Refers to some of the caller's points.

import ./plane { Point }

// Positions in the first group's list and in the second's, each in increasing order.
pub data Positions { first: List<Size>, second: List<Size> }

// Returns how many points there are in all.
pub fn Positions.count(self) -> Int { @first.size + @second.size }

// Returns every way to choose some of these positions, the smallest choices first.
internal fn Positions.subsets(self) -> List<Positions> {
  var found = List<Positions>()
  for first in sublists(@first) {
    for second in sublists(@second) { found.push(Positions { first, second }) }
  }

  found.sort_by_int(subset => subset.count())
  found
}

fn sublists(positions: [Size]) -> List<List<Size>> {
  var found: List<List<Size>> = [[]]
  for position in positions.sorted() { found.append(found.map(shorter => shorter + [position])) }
  found
}

internal fn pick(points: [Point], positions: [Size]) -> List<Point> {
  claim are_in(positions, points) and result == picked(points, positions)

  positions.map(position => points[position])
}

pub spec fn are_in(positions: [Size], points: [Point]) -> Bool {
  every position in positions { position < points.size }
}

pub spec fn Positions.are_within(self, first: [Point], second: [Point]) -> Bool {
  are_in(@first, first) and are_in(@second, second)
}

pub spec fn picked(points: [Point], positions: [Size]) -> [Point] {
  require are_in(positions, points)

  positions.map(position => points[position])
}
