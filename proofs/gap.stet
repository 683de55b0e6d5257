// Shows that each round of the search narrows the strip, so that the search ends.

part of gap

// The square of the width, in units so small that a narrower strip always has fewer.
spec fn width_rank(strip: Strip) -> Int {
  claim 0 <= result < above_every_rank()

  gap = strip.high - strip.low
  proof product_grows(gap, gap, 1 << 125, 1 << 125)
  proof quotient_bound(gap * gap * (1 << 250), strip.a * strip.a + strip.b * strip.b, 1 << 501)
  gap * gap * (1 << 250) / (strip.a * strip.a + strip.b * strip.b)
}

spec fn above_every_rank() -> Int { 1 << 501 }

// Every strip that these few points could hold ranks below the limit.
spec fn ranks_below(limit: Int, few: Positions, first: [Point], second: [Point]) -> Bool {
  few.are_within(first, second) and every strip: Strip {
    if strip.is_in_lowest_terms() and lies_between_few(strip, few, first, second) {
      width_rank(strip) < limit
    }
  }
}

// `few` is the strip's holders and a point that intrudes on it.
proof fn intruder_narrows(
  strip: Strip,
  holders: Positions,
  few: Positions,
  first: [Point],
  second: [Point],
) {
  require holds(holders, strip, first, second), few.are_within(first, second)
  require every i in holders.first { few.first.has(i) }
  require every j in holders.second { few.second.has(j) }
  require not lies_between_few(strip, few, first, second)
  claim ranks_below(width_rank(strip), few, first, second)

  (held_first, held_second) = (picked(first, holders.first), picked(second, holders.second))
  prove every next: Strip {
    if next.is_in_lowest_terms() and lies_between_few(next, few, first, second) {
      width_rank(next) < width_rank(strip)
    }
  } by {
    prove next.lies_between(held_first, held_second)
    if next.is_as_wide_as(strip.as_any()) {
      widest_is_unique(strip, next, held_first, held_second)
    } else {
      narrower_ranks_lower(next, strip)
    }
  }
}

proof fn narrower_ranks_lower(narrow: Strip, wide: Strip) {
  require not narrow.is_as_wide_as(wide.as_any())
  claim width_rank(narrow) < width_rank(wide)

  (narrow_gap, wide_gap) = (narrow.high - narrow.low, wide.high - wide.low)
  fractions_stay_apart(
    narrow_gap * narrow_gap,
    narrow.a * narrow.a + narrow.b * narrow.b,
    wide_gap * wide_gap,
    wide.a * wide.a + wide.b * wide.b,
  )
}

// Two different fractions differ by at least one over the product of their denominators.
proof fn fractions_stay_apart(m: Int, d: Int, n: Int, e: Int) {
  require m >= 0, n >= 0, 0 < d <= 1 << 125, 0 < e <= 1 << 125, m * e < n * d
  claim m * (1 << 250) / d < n * (1 << 250) / e

  less = m * (1 << 250) / d
  product_grows(d, e, 1 << 125, 1 << 125)
  mul_monotonic(less * d, m * (1 << 250), e)
  prove (less + 1) * e * d <= n * (1 << 250) * d
  prove (less + 1) * e <= n * (1 << 250)
  quotient_bound(n * (1 << 250), e, less + 1)
}
