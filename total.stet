// A cost that adds both groups' weights together.

import ./cost { Cost, Parts }

// The misplaced weight and the number of misplaced points, or a change in those.
internal data Total { weight: i128, count: Int }

pub Total is Cost {
  spec fn parts(self) -> Parts { Parts { main: @weight, extra: 0, count: @count } }
  spec fn may_overflow(self) -> Bool { false }
  fn zero() -> Total { Total { weight: 0, count: 0 } }

  fn plus(self, other: Total) -> Total {
    claim never panics

    Total { weight: @weight + other.weight, count: @count + other.count }
  }

  fn minus(self, other: Total) -> Total {
    claim never panics

    Total { weight: @weight - other.weight, count: @count - other.count }
  }

  fn has_negative_part(self) -> Bool { @weight < 0 or @count < 0 }
}
