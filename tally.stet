// A cost that keeps each group's weight apart.

import ./cost { Cost }
import ./goal { Pricing, cost_of_line }
import ./loss { Errors, errors_of }
import ./plane { AnyLine, Group, Point }

// Each group's misplaced weight and the number of misplaced points, or a change in those.
internal data Tally { first: i128, second: i128, count: Int }

pub Tally is Cost {
  spec fn parts(self) -> Errors { Errors { first: @first, second: @second, count: @count } }
  spec fn may_overflow(self) -> Bool { false }
  fn zero() -> Tally { Tally { first: 0, second: 0, count: 0 } }

  fn plus(self, other: Tally) -> Tally {
    claim never panics

    Tally {
      first: @first + other.first,
      second: @second + other.second,
      count: @count + other.count,
    }
  }

  fn minus(self, other: Tally) -> Tally {
    claim never panics

    Tally {
      first: @first - other.first,
      second: @second - other.second,
      count: @count - other.count,
    }
  }

  fn has_negative_part(self) -> Bool { @first < 0 or @second < 0 or @count < 0 }
}

// Returns what it costs to misplace one point of a group.
internal fn Tally.of_point(point: Point, group: Group) -> Tally {
  match group {
    :first => Tally { first: point.weight, second: 0, count: 1 }
    :second => Tally { first: 0, second: point.weight, count: 1 }
  }
}

internal fn Tally.share(self, group: Group) -> i128 {
  if group == :first { @first } else { @second }
}

internal proof fn tallies_are_errors<P: Pricing>(pricing: P, first: [Point], second: [Point]) {
  require every point: Point {
    every group: Group {
      pricing.price(point, group) == Tally.of_point(point, group).parts()
    }
  }

  claim every line: AnyLine {
    cost_of_line(pricing, line, first, second) == errors_of(line, first, second)
  }
}
