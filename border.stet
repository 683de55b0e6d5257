// A line, with the points that it leaves on the wrong side.

must only panic explicitly

import ./loss { Errors, Loss, errors_of, loss_of }
import ./plane { AnyLine, Line, Point, level }
import ./positions { Positions }

// A point is misplaced if it isn't strictly on its own group's side of the line. The weight is the
// total for the misplaced points of both groups, and is the sum of each group's share.
pub data Border {
  line: Line,
  misplaced: Positions,
  weight: i128,
  first_weight: i128,
  second_weight: i128,
}

// Works out which points a line misplaces. The line may be one of your own.
pub fn Border.along(line: Line, first: [Point], second: [Point]) -> Border {
  claim result.line == line and result.matches(first, second)
  claim result.errors() == errors_of(line.as_any(), first, second)
  claim never panics

  (first_misplaced, first_weight) = misplaced_in(first, line, :first)
  (second_misplaced, second_weight) = misplaced_in(second, line, :second)
  Border {
    line,
    misplaced: Positions { first: first_misplaced, second: second_misplaced },
    weight: first_weight + second_weight,
    first_weight,
    second_weight,
  }
}

fn misplaced_in(group: [Point], line: Line, own_side: plane.Side) -> (List<Size>, i128) {
  claim lists_just(result.0, group.map(point => line.side(point) != own_side))
  claim result.1 == weight_at(result.0, group)
  claim result.0.size == group.count(point => line.side(point) != own_side)
  claim result.1 == group.sum(point => if line.side(point) != own_side { point.weight } else { 0 })
  claim 0 <= result.1 <= group.size * Int.max_value()

  var misplaced = List<Size>(), weight: i128 = 0
  for position, point in group {
    if line.side(point) != own_side {
      misplaced.push(position)
      weight += point.weight
    }
  }

  (misplaced, weight)
}

pub spec fn Border.matches(self, first: [Point], second: [Point]) -> Bool {
  lists_just(@misplaced.first, first.map(point => level(@line.a, @line.b, point) >= @line.c))
    and lists_just(
      @misplaced.second,
      second.map(point => level(@line.a, @line.b, point) <= @line.c),
    )
    and @first_weight == weight_at(@misplaced.first, first)
    and @second_weight == weight_at(@misplaced.second, second)
    and @weight == @first_weight + @second_weight
}

pub spec fn Border.errors(self) -> Errors {
  Errors {
    first: @first_weight,
    second: @second_weight,
    count: @misplaced.first.size + @misplaced.second.size,
  }
}

pub spec fn Border.loss(self) -> Loss {
  Loss { weight: @weight, count: @misplaced.first.size + @misplaced.second.size }
}

// No line misplaces less weight, or the same weight in fewer points.
pub spec fn Border.is_least(self, first: [Point], second: [Point]) -> Bool {
  every other: AnyLine { @loss().is_at_most(loss_of(other, first, second)) }
}

// The list has each position that's marked, once and in order, and has no others.
spec fn lists_just(listed: [Size], marked: [Bool]) -> Bool {
  (every position in listed { position < marked.size and marked[position] })
    and (every position in 0..marked.size {
      if marked[position] { listed.has(position) }
    })
    and every i in 1..listed.size { listed[i - 1] < listed[i] }
}

spec fn weight_at(listed: [Size], group: [Point]) -> Int {
  listed.sum(position => group.get(position)?.weight else 0)
}
