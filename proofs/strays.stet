// Shows that a line is best for all the points, if it's best for a sample and keeps the rest.

part of strays

spec fn Sample.is_from(self, points: [Point]) -> Bool { is_permutation(@chosen + @others, points) }

spec fn Sample.others_are_kept(self, line: AnyLine, group: Group) -> Bool {
  if group == :first { line.divides(@others, []) } else { line.divides([], @others) }
}

proof fn errors_add_up(
  line: AnyLine,
  firsts: Sample,
  seconds: Sample,
  first: [Point],
  second: [Point],
) {
  require firsts.is_from(first), seconds.is_from(second)
  claim errors_of(line, first, second) == errors_of(line, firsts.chosen, seconds.chosen)
    .plus(errors_of(line, firsts.others, seconds.others))
}

proof fn best_for_sample_is_best(
  line: AnyLine,
  firsts: Sample,
  seconds: Sample,
  first: [Point],
  second: [Point],
) {
  require firsts.is_from(first), seconds.is_from(second)
  require is_best(line, firsts.chosen, seconds.chosen), line.divides(firsts.others, seconds.others)
  claim is_best(line, first, second)

  loss.dividing_is_best(line, firsts.others, seconds.others)
  errors_add_up(line, firsts, seconds, first, second)

  // Any other line loses at least as much on the sample, and can't make that up on the rest.
  prove every other: AnyLine {
    loss_of(line, first, second).is_at_most(loss_of(other, first, second))
  } by {
    // Its errors are those on the sample, plus those on the rest.
    errors_add_up(other, firsts, seconds, first, second)
  }
}
