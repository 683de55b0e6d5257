// Tests which points `capped_border` gives up.

import borderline { Cap, Group, Line, Positions, capped_border }
import random
import ../model { outcomes, scatter }
import ./common { alternating, expect_centered, interleaved, stretched, upright }
import ./helpers { at, shares }

test "a cap on either group may be met exactly" {
  (first, second) = alternating()
  for (cap, x) in [(0, 9), (2, 9), (3, 5), (4, 5), (5, 1), (100, 1)] {
    expect capped_border(first, second, :first, cap).line == upright(x)
  }

  for (cap, x) in [(3, 1), (4, 5), (6, 9)] {
    expect capped_border(first, second, :second, cap).line == upright(x)
  }

  border = capped_border(first, second, :first, each(3, 4))
  expect border.misplaced == Positions { first: [2], second: [0] }
  expect (border.first_weight, border.second_weight, border.weight) == (3, 4, 7)
}

test "a cap picks one of a thousand equally light lines" {
  (first, second) = interleaved()
  border = capped_border(first, second, :first, 50)
  expect border.line == Line { a: -1, b: 0, c: -201 } and shares(border) == (50, 949, 999)
}

test "every cap gives the same line if nothing has to be misplaced" {
  (group, cap) = (each(Group.all), each(0, 1, 100))
  expect capped_border([at(0, 0), at(0, 4)], [at(6, 2)], group, cap).line == upright(3)
  expect capped_border([], [at(1, 2)], group, cap).line == upright(0)
  expect capped_border([at(1, 2)], [], group, cap).line == upright(2)
  expect shares(capped_border([], [], group, cap)) == (0, 0, 0)
}

test "a cap can't split repeats" {
  expect capped_border([at(3, 3); 2], [at(3, 3, 5)], :first, 1).line == upright(4)
}

test "a point of no weight may be misplaced under a cap of 0, and is listed" {
  border = capped_border([at(0, 0), at(4, 0, 0), at(10, 0, 0)], [at(8, 0)], :first, 0)
  expect border.line == upright(6) and border.weight == 0
  expect border.misplaced == Positions { first: [2], second: [] }
}

test "a cap may be too large for an Int" {
  (first, second) = ([at(0, 0, Int.max_value()); 2], [at(0, 0)])
  expect capped_border(first, second, :first, (1 << 64) - 3).line == upright(1)
  expect capped_border(first, second, :first, (1 << 64) - 2).line == upright(-1)
  expect capped_border(first, second, :first, i128.max_value()).line == upright(-1)
}

expect Cap.of(-1) is none and Cap.of(0) == 0

test "a capped border agrees with the model, on a small grid or a stretched one" (seed: u32) {
  var rng = random.new(seed)
  size = rng.between(1, 6)
  first = scatter(edit rng, 12, size)
  second = scatter(edit rng, 12, size, left: rng.below(size))
  possible = outcomes(first, second)
  for group in Group.all {
    cap = rng.below(12)
    best = match group {
      :first => possible.filter(o => o.0 <= cap).min_by(o => (o.1, o.0, o.2))
      :second => possible.filter(o => o.1 <= cap).min()
    }

    (first_weight, second_weight, count) = best else panic("some line meets every cap")
    border = capped_border(first, second, group, cap)
    expect shares(border) == (first_weight, second_weight, count)
    expect_centered(border.line, first, second)

    scale: i128 = 1 << 61
    expect shares(capped_border(stretched(first), stretched(second), group, cap * scale))
      == (first_weight * scale, second_weight * scale, count)
  }
}
