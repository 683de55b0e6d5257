// Rules that don't fit on one function: they compare two calls, or hold for some inputs only.

import ./borderline { Border, Line, Point, Strip, best_border, widest_strip }
import ./plane { covers }
import ./strip

// The strip, and whether there is one, depend only on the places where each group has points. Their
// order, their weights and their repeats make no difference.
pub proof fn strip_depends_only_on_places(
  first: [Point],
  second: [Point],
  other_first: [Point],
  other_second: [Point],
) {
  require covers(first, other_first), covers(other_first, first)
  require covers(second, other_second), covers(other_second, second)
  claim if widest_strip(first, second) returns one
      and widest_strip(other_first, other_second) returns other {
    match one {
      :apart(widest, _) => other is :apart(same, _) and same == widest
      :overlapping(_) => other is :overlapping(_)
    }
  }

  if widest_strip(first, second) returns one
      and widest_strip(other_first, other_second) returns other {
    if one is :apart(widest, _) {
      still_between(widest, first, second, other_first, other_second)
    }

    if other is :apart(same, _) {
      still_between(same, other_first, other_second, first, second)
      if one is :apart(widest, _) { strip.widest_is_unique(widest, same, first, second) }
    }
  }
}

proof fn still_between(
  between: Strip,
  first: [Point],
  second: [Point],
  other_first: [Point],
  other_second: [Point],
) {
  require between.lies_between(first, second)
  require covers(first, other_first), covers(second, other_second)
  claim between.as_any().lies_between(other_first, other_second)
  claim between.middle().as_any().divides(other_first, other_second)
}

// Nobody can draw a line of their own that does better than the border that they were given.
pub proof fn no_line_beats_the_border(line: Line, first: [Point], second: [Point]) {
  spec own = Border.along(line, first, second)
  claim if best_border(first, second) returns best {
    best.weight <= own.weight
      and (best.weight < own.weight or best.misplaced.count() <= own.misplaced.count())
  }
}

// With fewer than 2^31 points in all, the sums of weights can't overflow, and nothing else can go
// wrong.
pub fn border_is_always_found(first: [Point], second: [Point]) {
  require first.size + second.size < 1 << 31
  claim never panics

  _ = best_border(first, second)
}

pub fn separate_always_answers(first: [Point], second: [Point]) {
  require first.size + second.size < 1 << 31
  claim never panics

  _ = borderline.separate(first, second) catch _ { return }
}
