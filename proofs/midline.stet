// Shows that centering a line between the points that it keeps doesn't change what it misplaces.

part of gap

// The line runs midway between the points that `rough` keeps.
internal spec fn is_midline(line: Line, rough: AnyLine, first: [Point], second: [Point]) -> Bool {
  axis = reading_axis(first, second)
  divides(line, kept_first(rough, first), kept_second(rough, second))
    and runs_midway(line, kept_first(rough, first), kept_second(rough, second), axis)
}

internal proof fn midline_errs_alike(line: Line, rough: AnyLine, first: [Point], second: [Point]) {
  require is_tight(rough, first, second), is_midline(line, rough, first, second)
  claim errors_of(line.as_any(), first, second) == errors_of(rough, first, second)
  claim is_centered(line, first, second)

  loss.keeping_the_best_is_best(line.as_any(), rough, first, second)
  loss.best_touches_no_point(line.as_any(), first, second)
}

spec fn share_places(points: [Point], others: [Point]) -> Bool {
  covers(points, others) and covers(others, points)
}

proof fn kept_share_places(line: AnyLine, points: [Point], others: [Point]) {
  require share_places(points, others)
  claim share_places(kept_first(line, points), kept_first(line, others))
  claim share_places(kept_second(line, points), kept_second(line, others))
}

proof fn midway_ignores_repeats(
  line: Line,
  axis: Axis,
  few_first: [Point],
  few_second: [Point],
  first: [Point],
  second: [Point],
) {
  require share_places(few_first, first), share_places(few_second, second)
  require divides(line, few_first, few_second), runs_midway(line, few_first, few_second, axis)
  claim divides(line, first, second) and runs_midway(line, first, second, axis)

  prove few_first.is_empty() == first.is_empty() and few_second.is_empty() == second.is_empty()
  prove every strip: AnyStrip {
    strip.lies_between(few_first, few_second) == strip.lies_between(first, second)
  }
}

internal proof fn midline_ignores_repeats(
  line: Line,
  rough: AnyLine,
  few_first: [Point],
  few_second: [Point],
  first: [Point],
  second: [Point],
) {
  require share_places(few_first, first), share_places(few_second, second)
  require is_midline(line, rough, few_first, few_second)
  claim is_midline(line, rough, first, second)

  kept_share_places(rough, few_first, first)
  kept_share_places(rough, few_second, second)
  midway_ignores_repeats(
    line,
    reading_axis(first, second),
    kept_first(rough, few_first),
    kept_second(rough, few_second),
    kept_first(rough, first),
    kept_second(rough, second),
  )
}

// Between points that all have this x, a slanted strip is narrower than the level one that meets it
// there.
internal proof fn widest_is_level(widest: Strip, x: Int, first: [Point], second: [Point]) {
  require first.size > 0, second.size > 0
  require every p in first { p.x == x }, every q in second { q.x == x }
  require widest.lies_between(first, second), widest.has_no_wider_between(first, second)
  claim widest.a == 0 and widest.middle().a == 0

  flat = AnyStrip {
    a: 0,
    b: widest.b,
    low: widest.low - widest.a * x,
    high: widest.high - widest.a * x,
  }

  prove flat.lies_between(first, second)
  prove widest.is_as_wide_as(flat)
}

internal proof fn centered_are_level(first: [Point], second: [Point]) {
  require vary_only_in_y(first + second)
  claim every line: Line {
    if is_centered(line, first, second) { line.a == 0 }
  } by {
    (some_first, some_second) =
      (kept_first(line.as_any(), first), kept_second(line.as_any(), second))
    if some_first.size > 0 and some_second.size > 0 {
      prove every widest: Strip {
        if widest.lies_between(some_first, some_second)
            and widest.has_no_wider_between(some_first, some_second) {
          widest.middle().a == 0
        }
      } by {
        widest_is_level(widest, (first + second)[0].x, some_first, some_second)
      }
    }
  }
}
