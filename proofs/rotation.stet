// Shows that a rotation works out the true cost of every line through its pivot.

part of sweep

// What `is_left` tests, for a direction of any size.
spec fn ends_left(path: Step, direction: Step) -> Bool {
  direction.cross(path) > 0 or (direction.cross(path) == 0 and direction.dot(path) < 0)
}

spec fn change_at(pivot: Point, places: [Place]) -> Int {
  places.sum(place => if step(pivot, place.point).is_zero() { place.change } else { 0 })
}

spec fn change_around(pivot: Point, places: [Place]) -> Int {
  places.sum(place => if step(pivot, place.point).is_zero() { 0 } else { place.change })
}

spec fn change_left(pivot: Point, direction: Step, places: [Place]) -> Int {
  places.sum(place => if ends_left(step(pivot, place.point), direction) { place.change } else { 0 })
}

// The sum of the changes of the places that a cut gives to the own group.
spec fn change_by_cut(pivot: Point, direction: Step, own_is_left: Bool, places: [Place]) -> Int {
  left = change_left(pivot, direction, places)
  change_at(pivot, places) + if own_is_left { left } else { change_around(pivot, places) - left }
}

// `best_cost` is what `best` really costs.
spec fn Search.is_sound(self) -> Bool {
  cut = @best else return @best_cost == @cost_of_none
  not cut.direction.is_zero()
    and @best_cost < @cost_of_none
    and @best_cost
      == @cost_of_none + change_by_cut(cut.pivot, cut.direction.as_step(), cut.own_is_left, @places)
}

spec fn Search.improves_on(self, before: Search) -> Bool {
  @places == before.places
    and @cost_of_none == before.cost_of_none
    and @best_cost <= before.best_cost
    and @is_sound()
}

// The line through the pivot is no better than `best`, either way round.
spec fn Search.beats(self, pivot: Point, direction: Step) -> Bool {
  @best_cost <= @cost_of_none + change_by_cut(pivot, direction, true, @places)
    and @best_cost <= @cost_of_none + change_by_cut(pivot, direction, false, @places)
}

spec fn Search.beats_all_through(self, pivot: Point) -> Bool {
  every direction: Step {
    if is_in_half_turn(direction) { @beats(pivot, direction) }
  }
}

// The same, for the lines that come before the crossing at `count`.
spec fn Search.beats_all_before(self, pivot: Point, crossings: [Crossing], count: Int) -> Bool {
  every direction: Step {
    if is_in_half_turn(direction)
        and not (0 <= count < crossings.size and crossings[count].is_passed_at(direction)) {
      @beats(pivot, direction)
    }
  }
}

spec fn Rotation.adds_up(self, cost_of_none: Int, places: [Place]) -> Bool {
  @base == cost_of_none + change_at(@pivot, places)
    and @all_changes == change_around(@pivot, places)
}

// The crossings tell what's on the left of the line at each point of the half turn.
spec fn track(crossings: [Crossing], pivot: Point, places: [Place]) -> Bool {
  are_in_half_turn(crossings) and every direction: Step {
    if is_in_half_turn(direction) {
      change_left(pivot, direction, places)
        == change_left(pivot, east.as_step(), places) + change_passed(crossings, direction)
    }
  }
}

proof fn one_more_is_tracked(
  crossings: [Crossing],
  pivot: Point,
  places: [Place],
  i: Int,
  crossing: Crossing,
) {
  require 0 <= i < places.size, track(crossings, pivot, places[..i])
  require not step(pivot, places[i].point).is_zero()
  require if is_in_half_turn(step(pivot, places[i].point)) {
    crossing.direction.as_step() == step(pivot, places[i].point)
      and crossing.change == -places[i].change
  } else {
    crossing.direction.as_step() == step(places[i].point, pivot)
      and crossing.change == places[i].change
  }

  claim track(crossings + [crossing], pivot, places[..i + 1])

  prove every direction: Step {
    if is_in_half_turn(direction) {
      change_left(pivot, direction, places[..i + 1])
        == change_left(pivot, east.as_step(), places[..i + 1])
          + change_passed(crossings + [crossing], direction)
    }
  }
}

proof fn sorted_still_track(
  unsorted: [Crossing],
  crossings: [Crossing],
  pivot: Point,
  places: [Place],
) {
  require track(unsorted, pivot, places), is_permutation(crossings, unsorted)
  claim track(crossings, pivot, places)
}

// Between one crossing and the next, the same places are on the left.
proof fn left_is_running_total(crossings: [Crossing], count: Int, pivot: Point, places: [Place]) {
  require track(crossings, pivot, places), are_by_angle(crossings), 0 <= count <= crossings.size
  claim every direction: Step {
    if stops_at(crossings, count, direction) {
      change_left(pivot, direction, places)
        == change_left(pivot, east.as_step(), places) + total_change(crossings[..count])
    }
  } by {
    passed_come_first(crossings, count, direction)
  }
}

// No line stops between two crossings that are in line with the pivot.
proof fn parallel_cross_together(crossing: Crossing, next: Crossing) {
  require is_in_half_turn(crossing.direction.as_step()), is_in_half_turn(next.direction.as_step())
  claim every direction: Step {
    if is_in_half_turn(direction)
        and crossing.direction.cross(next.direction) == 0
        and crossing.is_passed_at(direction) {
      next.is_passed_at(direction)
    }
  } by {
    angles_are_transitive(next.direction.as_step(), crossing.direction.as_step(), direction)
  }
}
