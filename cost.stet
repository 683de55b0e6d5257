// What the rotating line adds up for the points that it misplaces.

import ./loss { Errors, no_errors }

// The cost of misplacing some points, or a change in it. It has up to three parts, which are added
// up separately.
internal trait Cost: Plain + Copy + Owned {
  spec parts(self) -> Errors

  // If this is false, whoever adds or subtracts has to prove that the result fits.
  spec may_overflow(self) -> Bool

  zero() -> Self
    claim result.parts() == no_errors()

  plus(self, other: Self) -> Self
    proved require @may_overflow() or fits(@parts().plus(other.parts()))
    claim result.parts() == @parts().plus(other.parts())

  minus(self, other: Self) -> Self
    proved require @may_overflow() or fits(@parts().minus(other.parts()))
    claim result.parts() == @parts().minus(other.parts())

  has_negative_part(self) -> Bool
    claim result == not no_errors().is_within(@parts())
}

// One number is the quickest to sort and add, where it's enough. The best border's could overflow
// from 2^31 points on, and is checked as it runs.
pub i128 is Cost {
  spec fn parts(self) -> Errors { Errors { first: self, second: 0, count: 0 } }
  spec fn may_overflow(self) -> Bool { true }
  fn zero() -> i128 { 0 }
  fn plus(self, other: i128) -> i128 { self + other }
  fn minus(self, other: i128) -> i128 { self - other }
  fn has_negative_part(self) -> Bool { self < 0 }
}

// Each part is in the range of its type.
internal spec fn fits(errors: Errors) -> Bool {
  -(1 << 127) < errors.first < 1 << 127
    and -(1 << 127) < errors.second < 1 << 127
    and -(1 << 63) < errors.count < 1 << 63
}

internal spec fn total_where<T: Exact>(
  items: [T],
  counts: fn(T) -> Bool,
  of: fn(T) -> Errors,
) -> Errors {
  Errors {
    first: items.sum(item => if counts(item) { of(item).first } else { 0 }),
    second: items.sum(item => if counts(item) { of(item).second } else { 0 }),
    count: items.sum(item => if counts(item) { of(item).count } else { 0 }),
  }
}

// The count is scaled up, since it has half as many bits as the other parts.
internal spec fn magnitude(errors: Errors) -> Int {
  max(errors.first, -errors.first)
    + max(errors.second, -errors.second)
    + max(errors.count, -errors.count) * (1 << 64)
}
