// A cost that keeps each group's weight apart.

import ./cost { Cost, Parts }
import ./goal { Pricing, cost_of_line }
import ./loss { Errors, errors_of }
import ./plane { AnyLine, Group, Point }

// Each group's misplaced weight and the number of misplaced points, or a change in those.
internal data Tally { first: i128, second: i128, count: Int }

pub Tally is Cost {
  spec fn parts(self) -> Parts { Parts { main: @first, extra: @second, count: @count } }
  spec fn may_overflow(self) -> Bool { false }
  fn zero() -> Tally { Tally { first: 0, second: 0, count: 0 } }

  fn plus(self, other: Tally) -> Tally {
    claim never panics

    Tally {
      first: @first + other.first,
      second: @second + other.second,
      count: @count + other.count,
    }
  }

  fn minus(self, other: Tally) -> Tally {
    claim never panics

    Tally {
      first: @first - other.first,
      second: @second - other.second,
      count: @count - other.count,
    }
  }

  fn has_negative_part(self) -> Bool { @first < 0 or @second < 0 or @count < 0 }
}

// Returns what it costs to misplace one point of a group.
internal fn Tally.of_point(point: Point, group: Group) -> Tally {
  match group {
    :first => Tally { first: point.weight, second: 0, count: 1 }
    :second => Tally { first: 0, second: point.weight, count: 1 }
  }
}

internal fn Tally.share(self, group: Group) -> i128 {
  if group == :first { @first } else { @second }
}

// A tally's parts are a line's errors under other names.

internal spec fn as_errors(parts: Parts) -> Errors {
  Errors { first: parts.main, second: parts.extra, count: parts.count }
}

internal spec fn as_parts(errors: Errors) -> Parts {
  Parts { main: errors.first, extra: errors.second, count: errors.count }
}

internal proof fn tallies_are_errors<P: Pricing>(pricing: P, first: [Point], second: [Point]) {
  require every point: Point {
    every group: Group {
      pricing.price(point, group) == Tally.of_point(point, group).parts()
    }
  }

  claim every line: AnyLine {
    cost_of_line(pricing, line, first, second) == as_parts(errors_of(line, first, second))
  }
}
