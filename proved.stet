// Rules that don't fit on one function: they compare two calls, or hold for some inputs only.

import ./borderline {
  AnyLine, Border, Cap, Group, Line, Point, Step, Strip, best_border, capped_border, is_trade_off,
  trade_off, widest_strip,
}
import ./gap
import ./loss { errors_of, is_best_within }
import ./plane { covers, vary_only_in_y }
import ./strip

// The strip, and whether there is one, depend only on the places where each group has points. Their
// order, their weights and their repeats make no difference.
pub proof fn strip_depends_only_on_places(
  first: [Point],
  second: [Point],
  other_first: [Point],
  other_second: [Point],
) {
  require covers(first, other_first), covers(other_first, first)
  require covers(second, other_second), covers(other_second, second)
  claim if widest_strip(first, second) returns one
      and widest_strip(other_first, other_second) returns other {
    match one {
      :apart(widest, _) => other is :apart(same, _) and same == widest
      :overlapping(_) => other is :overlapping(_)
    }
  }

  if widest_strip(first, second) returns one
      and widest_strip(other_first, other_second) returns other {
    if one is :apart(widest, _) {
      still_between(widest, first, second, other_first, other_second)
    }

    if other is :apart(same, _) {
      still_between(same, other_first, other_second, first, second)
      if one is :apart(widest, _) { strip.widest_is_unique(widest, same, first, second) }
    }
  }
}

proof fn still_between(
  between: Strip,
  first: [Point],
  second: [Point],
  other_first: [Point],
  other_second: [Point],
) {
  require between.lies_between(first, second)
  require covers(first, other_first), covers(second, other_second)
  claim between.as_any().lies_between(other_first, other_second)
  claim between.middle().as_any().divides(other_first, other_second)
}

// Nobody can draw a line of their own that does better than the border that they were given.
pub proof fn no_line_beats_the_border(line: Line, first: [Point], second: [Point]) {
  spec own = Border.along(line, first, second)
  claim if best_border(first, second) returns best {
    best.weight <= own.weight
      and (best.weight < own.weight or best.misplaced.count() <= own.misplaced.count())
  }
}

// A line of one's own either breaks the cap, or misplaces as much of the other group.
pub proof fn no_line_within_the_cap_does_better(
  line: Line,
  first: [Point],
  second: [Point],
  cap: Cap,
) {
  spec own = Border.along(line, first, second)
  claim if capped_border(first, second, :first, cap) returns found {
    found.first_weight <= cap
      and (own.first_weight > cap or found.second_weight <= own.second_weight)
  }

  claim if capped_border(first, second, :second, cap) returns found {
    found.second_weight <= cap
      and (own.second_weight > cap or found.first_weight <= own.first_weight)
  }

  // A capped border's claims compare it with a line's errors, which are what `Border.along`
  // reports.
  prove own.errors() == errors_of(line.as_any(), first, second)
}

// No line beats a step, or gives its weights with fewer points.
pub proof fn no_line_beats_a_step(line: AnyLine, first: [Point], second: [Point]) {
  spec own = errors_of(line, first, second)
  claim if trade_off(first, second) returns steps {
    every step in steps {
      not own.beats(step.errors())
        and (own.first != step.first_weight
          or own.second != step.second_weight
          or own.count >= step.count)
    }
  }
}

// The first step misplaces no weight of the first group, and the last none of the second.
pub proof fn steps_run_from_end_to_end(first: [Point], second: [Point]) {
  claim if trade_off(first, second) returns steps {
    steps.size > 0 and steps[0].first_weight == 0 and steps[steps.size - 1].second_weight == 0
  }

  loss.any_group_can_be_spared(:first, first, second)
  loss.any_group_can_be_spared(:second, first, second)
}

// A capped border's weights and number of points are those of a step.
pub proof fn capped_border_is_a_step(first: [Point], second: [Point], group: Group, cap: Cap) {
  claim if trade_off(first, second) returns steps
      and capped_border(first, second, group, cap) returns found {
    any step in steps { step.errors() == found.errors() }
  }

  if trade_off(first, second) returns steps
      and capped_border(first, second, group, cap) returns found {
    best_within_is_a_step(found.line.as_any(), steps, first, second, group, cap)
  }
}

// Some step matches or beats the line, and can't beat it, since that step is within the cap too.
proof fn best_within_is_a_step(
  line: AnyLine,
  steps: [Step],
  first: [Point],
  second: [Point],
  group: Group,
  cap: Cap,
) {
  require is_best_within(line, first, second, group, cap), is_trade_off(steps, first, second)
  claim any step in steps { step.errors() == errors_of(line, first, second) }

  errors = errors_of(line, first, second)
  prove every step in steps {
    if step.errors().matches_or_beats(errors) { step.errors() == errors }
  } by {
    prove step.errors() == errors_of(step.line.as_any(), first, second)
  }
}

// Whoever has readings in y can take a threshold from any line that's chosen for them.
pub proof fn readings_in_y_get_level_lines(
  first: [Point],
  second: [Point],
  group: Group,
  cap: Cap,
) {
  require vary_only_in_y(first + second)
  claim if widest_strip(first, second) returns :apart(widest, _) { widest.middle().a == 0 }
  claim if borderline.separate(first, second) returns found {
    match found {
      :apart(widest, _) => widest.middle().a == 0
      :overlapping(_, best) => best.line.a == 0
    }
  }

  claim if best_border(first, second) returns best { best.line.a == 0 }
  claim if capped_border(first, second, group, cap) returns found { found.line.a == 0 }
  claim if trade_off(first, second) returns steps {
    every step in steps { step.line.a == 0 }
  }

  gap.centered_are_level(first, second)
  if widest_strip(first, second) returns :apart(widest, _) {
    gap.widest_is_level(widest, (first + second)[0].x, first, second)
  }
}

// With fewer than 2^31 points in all, the sums of weights can't overflow, and nothing else can go
// wrong.
pub fn border_is_always_found(first: [Point], second: [Point]) {
  require first.size + second.size < 1 << 31
  claim never panics

  _ = best_border(first, second)
}

pub fn separate_always_answers(first: [Point], second: [Point]) {
  require first.size + second.size < 1 << 31
  claim never panics

  _ = borderline.separate(first, second) catch _ { return }
}
