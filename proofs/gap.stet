// Shows that each round of the search finds its answer and narrows the strip, so that the search
// ends.

part of gap

// The square of the width, in units so small that a narrower strip always has fewer.
spec fn width_rank(strip: Strip) -> Int {
  claim 0 <= result < above_every_rank()

  gap = strip.high - strip.low
  proof product_grows(gap, gap, 1 << 125, 1 << 125)
  proof quotient_bound(gap * gap * (1 << 250), strip.a * strip.a + strip.b * strip.b, 1 << 501)
  gap * gap * (1 << 250) / (strip.a * strip.a + strip.b * strip.b)
}

spec fn above_every_rank() -> Int { 1 << 501 }

// Every strip that these few points could hold ranks below the limit.
spec fn ranks_below(limit: Int, few: Positions, first: [Point], second: [Point]) -> Bool {
  few.are_within(first, second) and every strip: Strip {
    if strip.is_in_lowest_terms() and lies_between_few(strip, few, first, second) {
      width_rank(strip) < limit
    }
  }
}

// `few` is the strip's holders and a point that intrudes on it.
proof fn intruder_narrows(
  strip: Strip,
  holders: Positions,
  few: Positions,
  first: [Point],
  second: [Point],
) {
  require holds(holders, strip, first, second), few.are_within(first, second)
  require every i in holders.first { few.first.has(i) }
  require every j in holders.second { few.second.has(j) }
  require not lies_between_few(strip, few, first, second)
  claim ranks_below(width_rank(strip), few, first, second)

  (held_first, held_second) = (picked(first, holders.first), picked(second, holders.second))
  prove every next: Strip {
    if next.is_in_lowest_terms() and lies_between_few(next, few, first, second) {
      width_rank(next) < width_rank(strip)
    }
  } by {
    prove next.lies_between(held_first, held_second)
    if next.is_as_wide_as(strip.as_any()) {
      widest_is_unique(strip, next, held_first, held_second)
    } else {
      narrower_ranks_lower(next, strip)
    }
  }
}

proof fn narrower_ranks_lower(narrow: Strip, wide: Strip) {
  require not narrow.is_as_wide_as(wide.as_any())
  claim width_rank(narrow) < width_rank(wide)

  (narrow_gap, wide_gap) = (narrow.high - narrow.low, wide.high - wide.low)
  fractions_stay_apart(
    narrow_gap * narrow_gap,
    narrow.a * narrow.a + narrow.b * narrow.b,
    wide_gap * wide_gap,
    wide.a * wide.a + wide.b * wide.b,
  )
}

// Two different fractions differ by at least one over the product of their denominators.
proof fn fractions_stay_apart(m: Int, d: Int, n: Int, e: Int) {
  require m >= 0, n >= 0, 0 < d <= 1 << 125, 0 < e <= 1 << 125, m * e < n * d
  claim m * (1 << 250) / d < n * (1 << 250) / e

  less = m * (1 << 250) / d
  prove (less + 1) * e * d <= n * (1 << 250) * d
}

spec fn has_solution(few: Positions, first: [Point], second: [Point]) -> Bool {
  few.are_within(first, second)
    and is_solvable(picked(first, few.first), picked(second, few.second))
}

proof fn pair_has_solution(few: Positions, first: [Point], second: [Point]) {
  require few.are_within(first, second), few.first.size == 1, few.second.size == 1
  claim has_solution(few, first, second)

  (one, other) = (picked(first, few.first), picked(second, few.second))
  pair_solves(one[0], other[0], one, other)
}

// `few` is the strip's holders, and then the intruder.
proof fn next_round_has_solution(
  strip: Strip,
  holders: Positions,
  intruder: Intruder,
  few: Positions,
  first: [Point],
  second: [Point],
) {
  require holders.are_within(first, second), intruder.intrudes_on(strip, first, second)
  require strip.as_any().is_pinned_by(picked(first, holders.first), picked(second, holders.second))
  require match intruder {
    :first(i) => few.first == holders.first + [i] and few.second == holders.second
    :second(j) => few.first == holders.first and few.second == holders.second + [j]
    :nobody => false
  }

  claim has_solution(few, first, second)

  (held_first, held_second) = (picked(first, holders.first), picked(second, holders.second))
  if intruder is :first(i) {
    intruder_is_solvable(flipped(strip.as_any()), held_second, held_first, first[i])
  } else if intruder is :second(j) {
    intruder_is_solvable(strip.as_any(), held_first, held_second, second[j])
  }
}

spec fn is_solution(subset: Positions, few: Positions, first: [Point], second: [Point]) -> Bool {
  opaque
  subset.are_within(first, second)
    and few.are_within(first, second)
    and is_answer(
      picked(first, subset.first),
      picked(second, subset.second),
      picked(first, few.first),
      picked(second, few.second),
    )
}

// What `gap_among` looks for.
spec fn is_answer(
  some_first: [Point],
  some_second: [Point],
  first: [Point],
  second: [Point],
) -> Bool {
  some_first.size <= 3
    and some_second.size <= 3
    and (is_overlap(some_first, some_second)
      or (held_by(some_first, some_second) is some(strip) and strip.lies_between(first, second)))
}

proof fn some_subset_is_solution(
  subsets: [Positions],
  few: Positions,
  first: [Point],
  second: [Point],
) {
  require are_all_subsets(subsets, few), has_solution(few, first, second)
  claim any subset in subsets { is_solution(subset, few, first, second) }

  (few_first, few_second) = (picked(first, few.first), picked(second, few.second))
  prove every choice: Choice {
    if solves(choice.first, choice.second, few_first, few_second) {
      any subset in subsets { is_solution(subset, few, first, second) }
    }
  } by {
    positions.some_subset_picks(subsets, few, choice.first, choice.second, first, second)
    prove every subset in subsets {
      if subset.picks(choice.first, choice.second, first, second) {
        is_solution(subset, few, first, second)
      }
    } by {
      any_order_is_answer(
        choice,
        picked(first, subset.first),
        picked(second, subset.second),
        few_first,
        few_second,
      )
    }
  }
}

proof fn any_order_is_answer(
  choice: Choice,
  some_first: [Point],
  some_second: [Point],
  first: [Point],
  second: [Point],
) {
  require solves(choice.first, choice.second, first, second)
  require is_permutation(some_first, choice.first), is_permutation(some_second, choice.second)
  claim is_answer(some_first, some_second, first, second)

  permutation_has_same_items(some_first, choice.first)
  permutation_has_same_items(some_second, choice.second)
  if is_overlap(choice.first, choice.second) {
    overlap.overlap_ignores_order(choice.first, choice.second, some_first, some_second)
  } else {
    prove every pinned: AnyStrip {
      if pinned.is_pinned_by(choice.first, choice.second) and pinned.lies_between(first, second) {
        is_answer(some_first, some_second, first, second)
      }
    } by {
      pinned_strip_is_answer(pinned, some_first, some_second, first, second)
    }
  }
}

proof fn pinned_strip_is_answer(
  pinned: AnyStrip,
  some_first: [Point],
  some_second: [Point],
  first: [Point],
  second: [Point],
) {
  require pinned.is_pinned_by(some_first, some_second), pinned.lies_between(first, second)
  require are_distinct(some_first), are_distinct(some_second)
  claim is_answer(some_first, some_second, first, second)

  pinned_strip_is_found(pinned, some_first, some_second)
  if held_by(some_first, some_second) is some(strip) {
    prove every p in first { level(strip.a, strip.b, p) <= strip.low } by {
      plane.like_vectors_agree(strip.as_any().normal(), pinned.normal(), vector(some_first[0], p))
    }

    prove every q in second { level(strip.a, strip.b, q) >= strip.high } by {
      plane.like_vectors_agree(strip.as_any().normal(), pinned.normal(), vector(some_second[0], q))
    }
  }
}
