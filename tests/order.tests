import random
import rankdial { OutsideRange, Weight }
import ./helpers { PairScorer, Scorer, check_scored_once }
import ./inputs { SmallScore, Twelfths, real_ranking, scores }
import ./model { Fraction, Scores }

test "the order flips at a crossing, and is the input order exactly there" {
  ranking = real_ranking(scores([(2, 2), (0, 4), (4, 0)]))
  expect ranking.order_at(Weight(49, 100)) == [2, 0, 1]
  expect ranking.order_at(Weight(50, 100)) == [0, 1, 2]
  expect ranking.order_at(Weight(51, 100)) == [1, 0, 2]
}

test "identical items keep their input order as others pass them" {
  ranking = real_ranking(scores([(5, 5), (9, 0), (5, 5), (1, 7), (5, 5)]))
  for step in 0..=18 {
    expect ranking.order_at(Weight(step, 18)).filter(item => item % 2 == 0) == [0, 2, 4]
  }
}

test "a weight outside the range is refused" {
  (from, to) = inputs.range_of(3, 9)
  ranking = real_ranking(scores([(1, 0), (0, 1)]), from, to)
  expect ranking.order_at(Weight(each(0, 24, 76, 100), 100)) fails OutsideRange { .. }
  expect ranking.order_at(Weight(25, 100)) == [0, 1]
  expect ranking.order_at(Weight(75, 100)) == [1, 0]
}

test "the order is a direct sort's" (pairs: [(SmallScore, SmallScore)], a: Twelfths, b: Twelfths) {
  items = inputs.few_scores(pairs)
  (from, to) = inputs.range_of(a, b)
  ranking = real_ranking(items, from, to)
  for at in model.telling_weights(items, from, to) {
    expect ranking.order_at(at.weight()) == model.order_at(items, at)
  }
}

test "the order is a direct sort's for scores of any size" (all: [Scores], parts: (u64, u64)) {
  items = all.first_items(10)
  ranking = real_ranking(items)
  var weights = model.crossing_weights(items, model.zero, model.one)
  if parts != (0, 0) {
    weights.push(Fraction { numerator: parts.1, denominator: i128(parts.0) + parts.1 })
  }

  for at in weights {
    expect ranking.order_at(at.weight()) == model.order_at(items, at)
  }
}

test "the order is a direct sort's all through a sweep that needs many snapshots" {
  var rng = random.new(7)
  limit = each(12, 1_000_000)
  items = List.filled_by(150, _ => Scores { first: rng.below(limit), second: rng.below(limit) })
  ranking = real_ranking(items)
  for step in 0..=60 {
    at = Fraction { numerator: step, denominator: 60 }
    expect ranking.order_at(at.weight()) == model.order_at(items, at)
  }
}

test "each score function is called once for each item" with Scorer = PairScorer {} {
  items = [(3, -3), (1, -1), (2, -2)]
  ranking = rankdial.rank(items, item => Scorer.first(item), item => Scorer.second(item))
  expect ranking.order_at(Weight.one()) == [1, 2, 0]
  check_scored_once(items)
}
