// Shows that the settled splits are the ones that no line beats.

part of staircase

spec fn are_sorted(splits: [Split<Tally>]) -> Bool {
  every j in 0..splits.size {
    every i in 0..j {
      splits[i].cost.first < splits[j].cost.first or is_as_good(splits[i].cost, splits[j].cost)
    }
  }
}

spec fn form_stairs(splits: [Split<Tally>]) -> Bool {
  every j in 0..splits.size {
    every i in 0..j {
      splits[i].cost.first < splits[j].cost.first and splits[i].cost.second > splits[j].cost.second
    }
  }
}

// The kept splits are some of these, and match all of them.
spec fn sum_up(kept: [Split<Tally>], splits: [Split<Tally>]) -> Bool {
  (every split in kept { splits.has(split) })
    and every split in splits { has_match(Unbeaten {}, kept, split.cost.parts()) }
}

proof fn settled_are_enough(before: Staircase, after: Staircase, first: [Point], second: [Point]) {
  require are_enough(Unbeaten {}, before.settled + before.waiting, first, second)
  require sum_up(after.settled, before.settled + before.waiting)
  claim are_enough(Unbeaten {}, after.settled, first, second)
}

// A line that did better would be matched by some split, and no split beats another.
proof fn settled_is_tight(splits: [Split<Tally>], i: Int, first: [Point], second: [Point]) {
  require are_enough(Unbeaten {}, splits, first, second), form_stairs(splits), 0 <= i < splits.size
  claim as_errors(splits[i].cost.parts()) == errors_of(splits[i].as_line(), first, second)
  claim is_tight(splits[i].as_line(), first, second)

  tally.tallies_are_errors(Unbeaten {}, first, second)
  prove every line: AnyLine {
    has_match(Unbeaten {}, splits, as_parts(errors_of(line, first, second)))
  }
}

spec fn stand_for(listed: [Step], splits: [Split<Tally>]) -> Bool {
  listed.size == splits.size
    and every i in 0..splits.size { listed[i].errors() == as_errors(splits[i].cost.parts()) }
}

proof fn steps_cover_as_splits_do(
  listed: [Step],
  splits: [Split<Tally>],
  first: [Point],
  second: [Point],
) {
  require are_enough(Unbeaten {}, splits, first, second), stand_for(listed, splits)
  claim cover_every_line(listed, first, second)

  tally.tallies_are_errors(Unbeaten {}, first, second)
}
