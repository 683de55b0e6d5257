// What the rotating line adds up for the points that it misplaces.

import ./loss { Errors, no_errors }

// The cost of misplacing some points, or a change in it. It has up to three parts, which are added
// up separately.
internal trait Cost: Plain + Copy + Owned {
  spec parts(self) -> Errors

  zero() -> Self
    claim result.parts() == no_errors()

  plus(self, other: Self) -> Self
    claim result.parts() == @parts().plus(other.parts())

  minus(self, other: Self) -> Self
    claim result.parts() == @parts().minus(other.parts())

  has_negative_part(self) -> Bool
    claim result == not no_errors().is_within(@parts())
}

// One number is the quickest to sort and add, where it's enough.
pub i128 is Cost {
  spec fn parts(self) -> Errors { Errors { first: self, second: 0, count: 0 } }
  fn zero() -> i128 { 0 }
  fn plus(self, other: i128) -> i128 { self + other }
  fn minus(self, other: i128) -> i128 { self - other }
  fn has_negative_part(self) -> Bool { self < 0 }
}
