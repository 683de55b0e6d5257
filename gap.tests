import random
import ./model { can_separate, grid, scatter, widest_squared }
import ./tests/helpers { at }

fn has_width_squared(strip: Strip, expected: (Int, Int)) -> Bool {
  gap = strip.high - strip.low
  gap * gap * expected.1 == expected.0 * (strip.a * strip.a + strip.b * strip.b)
}

fn width_of(squared: (Int, Int)) -> F64 { (F64(squared.0) / F64(squared.1)).sqrt() }

fn expect_agrees_with_model(first: [Point], second: [Point]) {
  match find(first, second) {
    :apart(strip, holders) => {
      (first_holders, second_holders) = (pick(first, holders.first), pick(second, holders.second))
      expect strip.middle().separates(first, second) and strip.a.gcd(strip.b) == 1
      expect has_width_squared(strip, widest_squared(first, second))
      expect has_width_squared(strip, widest_squared(first_holders, second_holders))
      expect (strip.width() - width_of(widest_squared(first, second))).abs() < 1e-12
      expect holders.first.is_sorted() and holders.second.is_sorted()
    }
    :overlapping(witness) => {
      expect witness.count() <= 4 and witness.first.is_sorted() and witness.second.is_sorted()
      expect not can_separate(pick(first, witness.first), pick(second, witness.second))
    }
  }
}

test "any four points of a small grid have an answer, which the model agrees with" {
  points = grid(3)
  p = points[each(0..9)]
  for q in points {
    for r in points {
      for s in points {
        expect_agrees_with_model([p], [q, r, s])
        expect_agrees_with_model([p, q], [r, s])
        expect_agrees_with_model([p, q, r], [s])
      }
    }
  }
}

test "larger groups agree with the model" (seed: u32) {
  var rng = random.new(seed)
  first = scatter(edit rng, 8, 6)
  second = scatter(edit rng, 8, 6, left: rng.between(-7, 7))
  expect_agrees_with_model(first, second)
}

test "points from anywhere in the range have an answer" (first: List<Point>, second: List<Point>) {
  if first.is_empty() or second.is_empty() { return }

  match find(first, second) {
    :apart(strip, _) => expect strip.middle().separates(first, second)
    :overlapping(witness) => expect 2 <= witness.count() <= 4
  }
}

test "a sliver between nearly parallel segments is found, at the edge of the range" {
  far = plane.max_coordinate
  diagonal = [at(-far, 1 - far), at(far, far - 1)]
  :apart(strip, holders) = find(diagonal, [at(1, 1), at(far, far)]) else panic("not apart")
  expect strip == Strip { a: 1 - far, b: far, low: 0, high: 1 }
  expect holders == Positions { first: [0, 1], second: [0] }
}
