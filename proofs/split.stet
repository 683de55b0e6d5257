// Shows that the cheapest line misplaces the least weight, and then the fewest points.

part of sweep

proof fn keep_by(kept: Kept, line: AnyLine, first: [Point], second: [Point]) {
  require kept.is_by(line, first, second)
  claim kept.is_best_of(first, second)
}

spec fn cost_of_loss(loss: Loss, scale: Int) -> Int { loss.weight * scale + loss.count }

// The search gives a point that's on a line to the rivals, where a border would misplace it.
proof fn cost_bounds_loss(line: AnyLine, own: [Point], rivals: [Point], scale: Int) {
  require scale > 0

  spec cost =
    total_cost(own, scale) - cost_below(line, own, scale) + cost_below(line, rivals, scale)
  claim cost <= cost_of_loss(loss_of(line, own, rivals), scale)
  claim if misses_every_point(line) { cost == cost_of_loss(loss_of(line, own, rivals), scale) }

  cost_of_those(own, scale, p => level(line.a, line.b, p) >= line.c)
  cost_of_those(rivals, scale, q => level(line.a, line.b, q) <= line.c)
  prove total_cost(own, scale) - cost_below(line, own, scale)
    == own.sum(p => if level(line.a, line.b, p) >= line.c { cost_of(p, scale) } else { 0 })
  prove cost_below(line, rivals, scale)
    <= rivals.sum(q => if level(line.a, line.b, q) <= line.c { cost_of(q, scale) } else { 0 })
  if misses_every_point(line) {
    prove cost_below(line, rivals, scale)
      == rivals.sum(q => if level(line.a, line.b, q) <= line.c { cost_of(q, scale) } else { 0 })
  }
}

proof fn cost_of_those(points: [Point], scale: Int, is_wrong: fn(Point) -> Bool) {
  claim points.sum(p => if is_wrong(p) { cost_of(p, scale) } else { 0 })
    == points.sum(p => if is_wrong(p) { p.weight } else { 0 }) * scale + points.count(is_wrong)

  if points.size > 0 { cost_of_those(points[..points.size - 1], scale, is_wrong) }
}

proof fn best_line_is_best(search: Search, own: [Point], rivals: [Point]) {
  require search.has_tried_all(), stand_for(search.places, own, rivals)
  claim is_best(search.best_line(), own, rivals)

  (best, scale) = (search.best_line(), scale_for(own, rivals))
  best_line_is_cheapest(search)
  cost_bounds_loss(best, own, rivals, scale)
  prove every other: AnyLine {
    loss_of(best, own, rivals).is_at_most(loss_of(other, own, rivals))
  } by {
    cost_bounds_loss(other, own, rivals, scale)
  }
}

// Says that what `split_about` returns is what the best line keeps.
proof fn best_line_keeps(search: Search, own: [Point], rivals: [Point], kept: Kept) {
  require search.has_tried_all(), stand_for(search.places, own, rivals)
  require match search.best {
    some(cut) => kept.first == own.filter(point => cut.gives_to_own(point))
      and kept.second == rivals.filter(point => not cut.gives_to_own(point))
    none => kept.first.size == 0 and kept.second == rivals
  }

  claim kept.is_best_of(own, rivals)

  best_line_is_best(search, own, rivals)
  if search.best is some(cut) { cut_is_a_line(cut, search.places) }
  prove kept.first == kept_first(search.best_line(), own)
  prove kept.second == kept_second(search.best_line(), rivals)
  keep_by(kept, search.best_line(), own, rivals)
}

spec fn reversed(line: AnyLine) -> AnyLine { AnyLine { a: -line.a, b: -line.b, c: -line.c } }

proof fn reversing_swaps_groups(line: AnyLine, first: [Point], second: [Point]) {
  claim loss_of(reversed(line), second, first) == loss_of(line, first, second)
  claim kept_first(reversed(line), second) == kept_second(line, second)
  claim kept_second(reversed(line), first) == kept_first(line, first)
}

proof fn swapping_keeps_best(swapped: Kept, first: [Point], second: [Point]) {
  require swapped.is_best_of(second, first)

  spec kept = Kept { first: swapped.second, second: swapped.first }
  claim kept.is_best_of(first, second)

  prove every line: AnyLine {
    if swapped.is_by(line, second, first) { kept.is_best_of(first, second) }
  } by {
    reversing_swaps_groups(line, second, first)
    prove every other: AnyLine {
      loss_of(reversed(line), first, second).is_at_most(loss_of(other, first, second))
    } by {
      reversing_swaps_groups(other, first, second)
    }
  }
}

internal proof fn dividing_the_kept_is_best(
  kept: Kept,
  line: AnyLine,
  first: [Point],
  second: [Point],
) {
  require kept.is_best_of(first, second), line.divides(kept.first, kept.second)
  claim kept.is_by(line, first, second)

  prove every best: AnyLine {
    if kept.is_by(best, first, second) { kept.is_by(line, first, second) }
  } by {
    loss.keeping_the_best_is_best(line, best, first, second)
  }
}
