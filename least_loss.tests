import random
import ./border { Border }
import ./model { least_misplaced, scatter }

test "the overflow-free line misplaces what the model's best one does" (seed: u32) {
  var rng = random.new(seed)
  size = rng.between(1, 7)
  first = scatter(edit rng, 15, size)
  second = scatter(edit rng, 15, size, left: rng.below(size))
  found = Border.along(overflow_free_line(first, second), first, second)
  expect (Int(found.weight), found.misplaced.count()) == least_misplaced(first, second)
}
