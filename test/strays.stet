// Checks that a few strays among 100,000 points don't make the best border slow.

import borderline { Border, Line, Positions }
import ./speed { Draws, at, expect_quick }

fn is_clean_line(border: Border, misplaced: Positions) -> Bool {
  border.line == Line { a: 4_615_756, b: 510, c: 1_922_862_713 } and border.misplaced == misplaced
}

fn check_two_squares() {
  var draws = Draws()
  var first = List.filled_by(50_000, _ => at(-1 - draws.number(), draws.number()))
  var second = List.filled_by(50_000, _ => at(1 + draws.number(), draws.number()))
  expect_quick("no stray", () => {
    is_clean_line(borderline.best_border(first, second), Positions { first: [], second: [] })
  })

  first.push(at(5_000_000, 5_000_000))
  expect_quick("one stray", () => {
    is_clean_line(borderline.best_border(first, second), Positions { first: [50_000], second: [] })
  })

  first.extend([at(3_000_000, 1_000_000), at(7_000_000, 2_000_000)])
  second.extend([at(-4_000_000, 6_000_000), at(-2_000_000, 8_000_000)])
  strays = Positions { first: [50_000, 50_001, 50_002], second: [50_000, 50_001] }
  expect_quick("five strays", () => is_clean_line(borderline.best_border(first, second), strays))
  expect_quick("five strays, by separate", () => {
    borderline.separate(first, second) is :overlapping(_, border) and is_clean_line(border, strays)
  })
}

fn main() { check_two_squares() }
