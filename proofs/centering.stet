// Shows that a strip is the widest for all the kept points, if it's the widest for some of them and
// none of the others intrudes.

part of centering

spec fn are_kept(
  some_first: [Point],
  some_second: [Point],
  rough: AnyLine,
  first: Cells,
  second: Cells,
) -> Bool {
  rough.divides(some_first, some_second)
    and (every p in some_first { first.has(p) })
    and every q in some_second { second.has(q) }
}

spec fn clears_kept(strip: AnyStrip, rough: AnyLine, first: Cells, second: Cells) -> Bool {
  strip.low < strip.high and every point: Point {
    (not first.has(point)
        or level(rough.a, rough.b, point) >= rough.c
        or level(strip.a, strip.b, point) <= strip.low)
      and (not second.has(point)
        or level(rough.a, rough.b, point) <= rough.c
        or level(strip.a, strip.b, point) >= strip.high)
  }
}

spec fn is_widest_kept(widest: Strip, rough: AnyLine, first: Cells, second: Cells) -> Bool {
  widest.is_in_lowest_terms()
    and (any p: Point { first.has(p) and level(rough.a, rough.b, p) < rough.c })
    and (any q: Point { second.has(q) and level(rough.a, rough.b, q) > rough.c })
    and clears_kept(widest.as_any(), rough, first, second)
    and every other: AnyStrip {
      if clears_kept(other, rough, first, second) { widest.is_as_wide_as(other) }
    }
}

proof fn held_by_kept(
  widest: Strip,
  holders: Positions,
  some_first: [Point],
  some_second: [Point],
  rough: AnyLine,
  first: Cells,
  second: Cells,
) {
  require some_first.size > 0, some_second.size > 0
  require are_kept(some_first, some_second, rough, first, second)
  require gap.holds(holders, widest, some_first, some_second)
  require clears_kept(widest.as_any(), rough, first, second)
  claim is_widest_kept(widest, rough, first, second)

  prove first.has(some_first[0]) and second.has(some_second[0])
  prove widest.has_no_wider_between(some_first, some_second)

  // A strip that clears all the kept points clears these, so it's no wider.
  prove every other: AnyStrip {
    if clears_kept(other, rough, first, second) { other.lies_between(some_first, some_second) }
  }
}

proof fn middle_is_midline(
  widest: Strip,
  rough: AnyLine,
  first_cells: Cells,
  second_cells: Cells,
  first: [Point],
  second: [Point],
) {
  require first_cells.hold(first), second_cells.hold(second)
  require is_widest_kept(widest, rough, first_cells, second_cells)
  claim is_midline(widest.middle(), rough, first, second)

  (some_first, some_second) = (kept_first(rough, first), kept_second(rough, second))
  prove some_first.size > 0 and some_second.size > 0
  prove every other: AnyStrip {
    other.lies_between(some_first, some_second)
      == clears_kept(other, rough, first_cells, second_cells)
  }

  prove widest.lies_between(some_first, some_second)
    and widest.has_no_wider_between(some_first, some_second)
}
