// Sorts the places that a rotating line will cross, in the order that it reaches them.

part proofs/angles

import ./cost { Cost, Parts, magnitude, total_where }
import ./plane { AnyVector, Vector }

// When the line passes this direction, one place leaves its left side or enters it. The rough angle
// only speeds up the sort, and never decides its result.
internal data Crossing<C: Cost> { direction: Vector, change: C, rough_angle: Int }

internal fn Crossing.new(direction: Vector, change: C) -> Crossing<C> {
  // Minus the cotangent grows all through the half turn. A float's bits are in the same order as
  // its value, once those of a negative one are flipped.
  bits = Int.wrap((F64(-direction.x) / F64(direction.y)).bits())
  Crossing { direction, change, rough_angle: if bits < 0 { bits ^ Int.max_value() } else { bits } }
}

// The first sort is a radix sort, and usually leaves the exact one nothing to move. Together they
// take half as long as the exact one alone.
internal fn sort_by_angle<C: Cost>(edit crossings: [Crossing<C>]) {
  proved require are_in_half_turn(crossings)
  claim is_permutation(crossings, old crossings) and are_by_angle(crossings)
  claim never panics

  crossings.sort_by_int(crossing => crossing.rough_angle)
  proof angles_are_an_order(crossings)
  crossings.sort_with((a, b) => a.direction.cross(b.direction) > 0)
}
