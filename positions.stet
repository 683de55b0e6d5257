// Refers to some of the caller's points.

part proofs/positions

import ./plane { Point, are_distinct }

// Positions in the first group's list and in the second's, each in increasing order.
pub data Positions { first: List<Size>, second: List<Size> }

// Returns how many points there are in all.
pub fn Positions.count(self) -> Int { @first.size + @second.size }

// Returns every way to choose some of these positions, the smallest choices first.
internal fn Positions.subsets(self) -> List<Positions> {
  claim are_all_subsets(result, self)
  claim every subset in result { never_fall(subset.first) and never_fall(subset.second) }

  (firsts, seconds) = (sublists(@first), sublists(@second))
  var found = firsts.flat_map(first => seconds.map(second => Positions { first, second }))
  prove every first in firsts {
    every second in seconds { found.has(Positions { first, second }) }
  }

  prove are_all_subsets(found, self)
  found.sort_by_int(subset => subset.count())
  found
}

fn sublists(positions: [Size]) -> List<List<Size>> {
  claim every list in result { are_among(list, positions) }
  claim has_every_choice(result, positions)
  claim every list in result { never_fall(list) }

  in_order = positions.sorted()
  var found: List<List<Size>> = [[]]
  for i, position in in_order {
    invariant every list in found { never_fall(list) and are_among(list, in_order[..i]) }

    spec before = found
    found.append(found.map(shorter => shorter + [position]))
    proof doubling_adds_choices(before, found, in_order[..i], position)
  }

  found
}

internal fn pick(points: [Point], positions: [Size]) -> List<Point> {
  claim are_in(positions, points) and result == picked(points, positions)

  positions.map(position => points[position])
}

pub spec fn are_in(positions: [Size], points: [Point]) -> Bool {
  every position in positions { position < points.size }
}

pub spec fn Positions.are_within(self, first: [Point], second: [Point]) -> Bool {
  are_in(@first, first) and are_in(@second, second)
}

// Each list is in increasing order, so no position comes twice.
pub spec fn Positions.are_in_order(self) -> Bool {
  (every i in 1..@first.size { @first[i - 1] < @first[i] })
    and every j in 1..@second.size { @second[j - 1] < @second[j] }
}

pub spec fn picked(points: [Point], positions: [Size]) -> [Point] {
  require are_in(positions, points)

  positions.map(position => points[position])
}
