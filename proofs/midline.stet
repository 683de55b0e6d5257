// Shows that centering a line between the points that it keeps doesn't change what it misplaces.

part of gap

// The line runs midway between the points that `rough` keeps.
internal spec fn is_midline(line: Line, rough: AnyLine, first: [Point], second: [Point]) -> Bool {
  divides(line, kept_first(rough, first), kept_second(rough, second))
    and runs_midway(line, kept_first(rough, first), kept_second(rough, second))
}

internal proof fn midline_errs_alike(line: Line, rough: AnyLine, first: [Point], second: [Point]) {
  require is_tight(rough, first, second), is_midline(line, rough, first, second)
  claim errors_of(line.as_any(), first, second) == errors_of(rough, first, second)
  claim is_centered(line, first, second)

  loss.keeping_the_best_is_best(line.as_any(), rough, first, second)
  loss.best_touches_no_point(line.as_any(), first, second)
}
