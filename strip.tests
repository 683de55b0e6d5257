import random
import ./tests/helpers { at }

test "two points hold the strip that's at right angles to the vector between them" {
  strip = held_by([at(1, 1)], [at(7, 9)]) else panic("no strip")
  expect strip == Strip { a: 3, b: 4, low: 7, high: 57 }
  expect strip.width() == 10.0
}

test "a point and a segment hold the strip that runs along the segment" {
  segment = each([at(0, 3), at(6, 3)], [at(6, 3), at(0, 3)])
  expect held_by([at(2, 0)], segment) == Strip { a: 0, b: 1, low: 0, high: 3 }
  expect held_by(segment, [at(2, 0)]) == Strip { a: 0, b: -1, low: -3, high: 0 }
}

test "points hold no strip if it could turn, or would have no width" {
  expect held_by([at(each(-1, 7), 0)], [at(0, 3), at(6, 3)]) is none
  expect held_by([at(2, 3)], [at(0, 3), at(6, 3)]) is none
  expect held_by([at(2, 3)], [at(2, 3)]) is none
  expect held_by([], [at(2, 3)]) is none
}

test "the middle line is in lowest terms, even where it falls between whole numbers" {
  expect Strip { a: 1, b: 2, low: 1, high: 5 }.middle() == Line { a: 1, b: 2, c: 3 }
  expect Strip { a: 1, b: 2, low: -2, high: -1 }.middle() == Line { a: 2, b: 4, c: -3 }
}

test "an upright or level middle moves off a half, toward the first group's side" {
  (a, b) = each((1, 0), (-1, 0), (0, 1), (0, -1))
  expect Strip { a, b, low: 0, high: 7 }.middle() == Line { a, b, c: 3 }
  expect Strip { a, b, low: -7, high: 0 }.middle() == Line { a, b, c: -4 }
  expect Strip { a, b, low: -2, high: 1 }.middle() == Line { a, b, c: -1 }
  expect Strip { a, b, low: -6, high: 0 }.middle() == Line { a, b, c: -3 }
}

test "the middle stays on a half if the strip is one unit wide" {
  (a, b) = each((1, 0), (-1, 0), (0, 1), (0, -1))
  expect Strip { a, b, low: 3, high: 4 }.middle() == Line { a: 2 * a, b: 2 * b, c: 7 }
  expect Strip { a, b, low: -4, high: -3 }.middle() == Line { a: 2 * a, b: 2 * b, c: -7 }
}

test "a strip that isn't in lowest terms is judged by where it lies" {
  expect Strip { a: 2, b: 0, low: 0, high: 14 }.middle() == Line { a: 1, b: 0, c: 3 }
  expect Strip { a: 0, b: -3, low: -21, high: 0 }.middle() == Line { a: 0, b: -1, c: -4 }

  // These are on a whole number, on a quarter, one unit wide and half a unit wide.
  expect Strip { a: 3, b: 0, low: 0, high: 18 }.middle() == Line { a: 3, b: 0, c: 9 }
  expect Strip { a: 2, b: 0, low: 0, high: 7 }.middle() == Line { a: 4, b: 0, c: 7 }
  expect Strip { a: 2, b: 0, low: 6, high: 8 }.middle() == Line { a: 2, b: 0, c: 7 }
  expect Strip { a: 4, b: 0, low: 13, high: 15 }.middle() == Line { a: 4, b: 0, c: 14 }
}

test "a strip can span the whole range" {
  far = max_coordinate
  (first, second) = ([at(-far, -far)], [at(far, far - 1)])
  strip = held_by(first, second) else panic("no strip")
  expect strip.a == 2 * far and strip.b == 2 * far - 1
  expect strip.middle().separates(first, second)
  expect (strip.width() / F64(2 * far) - F64(2).sqrt()).abs() < 1e-12
}

test "a width keeps its digits, however narrow the strip and however far out" (seed: u32) {
  var rng = random.new(seed)
  (half, reach) = (max_coordinate / 2, 1 << rng.below(60))
  p = at(rng.between(-half, half), rng.between(-half, half))
  (across, up) = (rng.between(1, reach), rng.between(-reach, reach))
  strip = held_by([p], [at(p.x + across, p.y + up)]) else panic("no strip")
  distance = F64(i128(across) * across + i128(up) * up).sqrt()
  expect (strip.width() / distance - 1.0).abs() < 1e-14
}
