// Checks that a few strays among 100,000 points don't make the best border slow.

import borderline { Border, Line, Point, Positions }
import math { tau }
import random
import ../tests/helpers { at }
import ./checks { Draws, expect_quick }

fn is_clean_line(border: Border, misplaced: Positions) -> Bool {
  border.line == Line { a: 4_615_756, b: 510, c: 1_922_862_713 } and border.misplaced == misplaced
}

fn check_two_squares() {
  var draws = Draws()
  var first = List.filled_by(50_000, _ => at(-1 - draws.number(), draws.number()))
  var second = List.filled_by(50_000, _ => at(1 + draws.number(), draws.number()))
  expect_quick("no stray", () => {
    is_clean_line(borderline.best_border(first, second), Positions { first: [], second: [] })
  })

  first.push(at(5_000_000, 5_000_000))
  expect_quick("one stray", () => {
    is_clean_line(borderline.best_border(first, second), Positions { first: [50_000], second: [] })
  })

  first.extend([at(3_000_000, 1_000_000), at(7_000_000, 2_000_000)])
  second.extend([at(-4_000_000, 6_000_000), at(-2_000_000, 8_000_000)])
  strays = Positions { first: [50_000, 50_001, 50_002], second: [50_000, 50_001] }
  expect_quick("five strays", () => is_clean_line(borderline.best_border(first, second), strays))
  expect_quick("five strays, by separate", () => {
    borderline.separate(first, second) is :overlapping(_, border) and is_clean_line(border, strays)
  })
}

type Shape = squares | circles | parabolas | rows | diagonal | sliver | powers | grid

// Returns a point of the second group. A line separates such points from their opposites.
fn Shape.draw(self, edit rng: random.Rng) -> Point {
  (u, v) = (rng.between(1, 1 << 30), rng.between(1, 1 << 30))
  match self {
    :squares => at(u, v)
    :circles => {
      (angle, radius) = (tau * rng.float(), 1 << 50)
      x = (F64(radius) * angle.cos()).to_int_clamped(-radius, radius)
      y = (F64(radius) * angle.sin()).to_int_clamped(-radius, radius)
      at(x, y + radius + 1)
    }
    :parabolas => at(u - v, (u - v).pow(2) + 1)
    :rows => at(u - v, v - u + 1)
    :diagonal => at(u, 3 * u)
    :sliver => at(u - v, v - u + rng.between(1, 100))
    :powers => {
      along = ((u - v) << 29) >> rng.below(60)
      at(along, ((v << 29) >> rng.below(60)) + 1 - along)
    }
    :grid => at(u % 300 + 1, v % 300)
  }
}

// Strays may be anywhere in the other group, next to the border, or far beyond every other point.
type Straying = anywhere | near | far

fn Straying.draw(self, edit rng: random.Rng, among: [Point]) -> Point {
  match self {
    :anywhere => among[rng.below(among.size)]
    :near => among.sorted_by(point => point.x.abs() + point.y.abs())[rng.below(8)]
    :far => at(rng.between(-(1 << 60), 1 << 60), rng.between(-(1 << 60), 1 << 60))
  }
}

fn check_drawn(shape: Shape, straying: Straying, edit rng: random.Rng) {
  size = [50_000, 90_000, 99_000][rng.below(3)]
  var first = List.filled_by(size, _ => shape.draw(edit rng)).map(p => at(-p.x, -p.y))
  var second = List.filled_by(100_000 - size, _ => shape.draw(edit rng))
  first_strays = List.filled_by(rng.below(6), _ => straying.draw(edit rng, second))
  second.append(List.filled_by(5 - first_strays.size, _ => straying.draw(edit rng, first)))
  first.append(first_strays)
  if rng.below(2) == 0 {
    first.sort_by_int(point => point.x)
    second.sort_by_int(point => point.y)
  }

  expect_quick("{shape.name} of {size} and the rest, with strays {straying.name}", () => {
    borderline.best_border(first, second).weight <= 5
  })
}

fn main() {
  var rng = random.new(1)
  for shape in Shape.all {
    for straying in Straying.all {
      for _ in 0..3 { check_drawn(shape, straying, edit rng) }
    }
  }

  check_two_squares()
}
