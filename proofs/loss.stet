// Compares the losses of two lines, where one keeps every point that the other does.

part of loss

internal proof fn dividing_is_best(line: AnyLine, first: [Point], second: [Point]) {
  require line.divides(first, second)
  claim is_best(line, first, second)

  prove loss_of(line, first, second) == Loss { weight: 0, count: 0 }
}

spec fn keeps_as_much(line: AnyLine, other: AnyLine, first: [Point], second: [Point]) -> Bool {
  (every p in first {
    if level(other.a, other.b, p) < other.c { level(line.a, line.b, p) < line.c }
  })
    and every q in second {
      if level(other.a, other.b, q) > other.c { level(line.a, line.b, q) > line.c }
    }
}

proof fn keeping_more_loses_less(line: AnyLine, other: AnyLine, first: [Point], second: [Point]) {
  require keeps_as_much(line, other, first, second)
  claim loss_of(line, first, second).weight <= loss_of(other, first, second).weight
  claim loss_of(line, first, second).count <= loss_of(other, first, second).count
}

internal proof fn keeping_the_best_is_best(
  line: AnyLine,
  best: AnyLine,
  first: [Point],
  second: [Point],
) {
  require is_best(best, first, second),
    line.divides(kept_first(best, first), kept_second(best, second))
  claim is_best(line, first, second)

  keeping_more_loses_less(line, best, first, second)
}
