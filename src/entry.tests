fn scoring(first: Int, second: Int) -> Entry { Entry { index: 0, first, second } }

test "the lead changes hands where one entry catches the other" {
  (cheap, good) = (scoring(9, 1), scoring(6, 7))
  expect cheap.caught_by(good) == Weight(1, 3)
  expect cheap.outscores(good, Weight(33, 100))
  expect not cheap.outscores(good, Weight(1, 3)) and not good.outscores(cheap, Weight(1, 3))
  expect good.outscores(cheap, Weight(34, 100))
}

test "entries that share a score meet at an end of the dial" {
  expect scoring(5, 1).caught_by(scoring(5, 2)) == Weight.zero()
  expect scoring(5, 1).caught_by(scoring(4, 1)) == Weight.one()
}

test "an entry isn't caught by one that is identical, always worse, always better or fading" {
  chaser = each(scoring(5, 5), scoring(0, 4), scoring(6, 9), scoring(6, 4))
  expect scoring(5, 5).caught_by(chaser) is none
}

test "the most distant scores are compared exactly" {
  (low, high) = (Int.min_value(), Int.max_value())
  (falling, rising) = (scoring(high, low), scoring(low, high))
  expect falling.caught_by(rising) == Weight(1, 2)

  most = u64.max_value()
  expect falling.outscores(rising, Weight.from_parts(most, most - 1))
  expect rising.outscores(falling, Weight.from_parts(most - 1, most))
}
