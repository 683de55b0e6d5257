import ./tests/helpers { at }

test "a match is found from any hint" {
  first = List.filled_by(40, i => at(2 * i + 1, 0, weight: 3))
  second = List.filled_by(40, i => at(2 * i, 0, weight: 5))
  var found = sweep.find_splits(Unbeaten {}, first, second)
  found.settle()
  expect found.settled.size == 40

  hint = each(0, 1, 17, 39, 40, 1_000)
  for position, split in found.settled {
    expect found.find_match(split.cost, hint) == position
    expect found.find_match(Tally { ..split.cost, first: split.cost.first + 2 }, hint) == position
  }
}
