test "a stated scale rules out just the scores that are worse than its worst" {
  scores = [39, 40, 60, 80, 81]
  expect scores.filter(score => rules_out(:stated(worst: 40, best: 80), score)) == [39]
  expect scores.filter(score => rules_out(:stated(worst: 80, best: 40), score)) == [81]
}

test "a fitted scale rules out nothing" (direction: Direction, score: Int) {
  expect not rules_out(:fitted(direction), score)
}

test "a fitted scale runs from the worst score to the best, if there are any" {
  expect find_ends(:fitted(:higher_is_better), [5, 9, -2]) == Ends { worst: -2, best: 9 }
  expect find_ends(:fitted(:lower_is_better), [5, 9, -2]) == Ends { worst: 9, best: -2 }
  expect find_ends(:fitted(each(Direction.all)), [7, 7]) == Ends { worst: 7, best: 7 }
  expect find_ends(:fitted(each(Direction.all)), []) is none
}

test "a stated scale keeps its ends, whatever the scores" {
  scores = [5, -2]
  expect find_ends(:stated(worst: 8, best: 1), scores[..each(0..=2)]) == Ends { worst: 8, best: 1 }
}

test "a length is the distance between the ends, or 1 if they're equal" {
  expect length(Ends { worst: 8, best: -1 }) == 9
  expect length(Ends { worst: Int.min_value(), best: Int.max_value() }) == u64.max_value()
  expect length(Ends { worst: 7, best: 7 }) == 1
}

test "progress starts at worst and stops at best" {
  falling = Ends { worst: 100, best: 0 }
  expect [100, 75, 0, Int.min_value()].map(score => progress(falling, score)) == [0, 25, 100, 100]

  rising = Ends { worst: -5, best: 5 }
  expect [-5, 1, 5, Int.max_value()].map(score => progress(rising, score)) == [0, 6, 10, 10]
  expect progress(Ends { worst: 7, best: 7 }, 7) == 1
}

test "a mark is kept and printed in lowest terms" {
  expect in_lowest_terms(6, 8) == Mark { numerator: 3, denominator: 4 }
  expect "{in_lowest_terms(6, 8)} {in_lowest_terms(0, 5)} {in_lowest_terms(7, 7)}" == "3/4 0 1"
}
