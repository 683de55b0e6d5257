// Shows that the line that wins by either ranking misplaces the least weight, and then the fewest
// points.

part of least_loss

spec fn cost_of_loss(loss: Loss, scale: Int) -> Int { loss.weight * scale + loss.count }

proof fn cost_of_those(points: [Point], scale: Int, is_wrong: fn(Point) -> Bool) {
  claim points.sum(p => if is_wrong(p) { p.weight * scale + 1 } else { 0 })
    == points.sum(p => if is_wrong(p) { p.weight } else { 0 }) * scale + points.count(is_wrong)

  if points.size > 0 { cost_of_those(points[..points.size - 1], scale, is_wrong) }
}

proof fn cost_packs_loss(goal: Fast, line: AnyLine, first: [Point], second: [Point]) {
  claim cost_of_line(goal, line, first, second).main
    == cost_of_loss(loss_of(line, first, second), goal.scale)

  cost_of_those(first, goal.scale, p => level(line.a, line.b, p) >= line.c)
  cost_of_those(second, goal.scale, q => level(line.a, line.b, q) <= line.c)
}

proof fn fast_winner_is_best(goal: Fast, best: Split<i128>, first: [Point], second: [Point]) {
  require goal.scale > first.size + second.size, wins(goal, best.as_line(), first, second)
  claim every other: AnyLine {
    loss_of(best.as_line(), first, second).is_at_most(loss_of(other, first, second))
  } by {
    cost_packs_loss(goal, best.as_line(), first, second)
    cost_packs_loss(goal, other, first, second)
  }
}

proof fn overflow_free_winner_is_best(split: Split<Total>, first: [Point], second: [Point]) {
  require wins(OverflowFree {}, split.as_line(), first, second)
  claim is_best(split.as_line(), first, second)

  prove every line: AnyLine {
    cost_of_line(OverflowFree {}, line, first, second).main == loss_of(line, first, second).weight
      and cost_of_line(OverflowFree {}, line, first, second).count
        == loss_of(line, first, second).count
  }
}
