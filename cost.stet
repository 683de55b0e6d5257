// What the search adds up for the points that it misplaces.

// The cost of misplacing some points, or a change in it. It has up to three parts, which are added
// up separately.
internal trait Cost: Plain + Copy + Owned {
  spec parts(self) -> Parts

  // If this is false, whoever adds or subtracts has to prove that the result fits.
  spec may_overflow(self) -> Bool

  zero() -> Self
    claim result.parts() == no_cost()

  plus(self, other: Self) -> Self
    proved require @may_overflow() or fits(@parts().plus(other.parts()))
    claim result.parts() == @parts().plus(other.parts())

  minus(self, other: Self) -> Self
    proved require @may_overflow() or fits(@parts().minus(other.parts()))
    claim result.parts() == @parts().minus(other.parts())

  has_negative_part(self) -> Bool
    claim result == not no_cost().is_within(@parts())
}

// One number is the quickest to sort and add, where it's enough. The best border's could overflow
// from 2^31 points on, and is checked as it runs.
pub i128 is Cost {
  spec fn parts(self) -> Parts { Parts { main: self, extra: 0, count: 0 } }
  spec fn may_overflow(self) -> Bool { true }
  fn zero() -> i128 { 0 }
  fn plus(self, other: i128) -> i128 { self + other }
  fn minus(self, other: i128) -> i128 { self - other }
  fn has_negative_part(self) -> Bool { self < 0 }
}

// A cost as the proofs see it. `main` and `extra` have 128 bits in the code, and `count` has 64.
// Each kind of cost says what it keeps in them, and leaves the rest 0.
internal spec data Parts { main: Int, extra: Int, count: Int }

internal spec fn no_cost() -> Parts { Parts { main: 0, extra: 0, count: 0 } }

internal spec fn Parts.plus(self, other: Parts) -> Parts {
  Parts { main: @main + other.main, extra: @extra + other.extra, count: @count + other.count }
}

internal spec fn Parts.minus(self, other: Parts) -> Parts {
  Parts { main: @main - other.main, extra: @extra - other.extra, count: @count - other.count }
}

internal spec fn Parts.is_within(self, other: Parts) -> Bool {
  @main <= other.main and @extra <= other.extra and @count <= other.count
}

// Each part is in the range of its type.
internal spec fn fits(parts: Parts) -> Bool {
  -(1 << 127) < parts.main < 1 << 127
    and -(1 << 127) < parts.extra < 1 << 127
    and -(1 << 63) < parts.count < 1 << 63
}

internal spec fn total_where<T: Exact>(
  items: [T],
  counts: fn(T) -> Bool,
  of: fn(T) -> Parts,
) -> Parts {
  Parts {
    main: items.sum(item => if counts(item) { of(item).main } else { 0 }),
    extra: items.sum(item => if counts(item) { of(item).extra } else { 0 }),
    count: items.sum(item => if counts(item) { of(item).count } else { 0 }),
  }
}

// The count is scaled up, since it has half as many bits as the other parts.
internal spec fn magnitude(parts: Parts) -> Int {
  max(parts.main, -parts.main)
    + max(parts.extra, -parts.extra)
    + max(parts.count, -parts.count) * (1 << 64)
}
