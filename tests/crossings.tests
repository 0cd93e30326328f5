import rankdial { BackwardRange, Crossing, Tie, Weight }
import ./inputs { SmallScore, Twelfths, real_ranking, scores }
import ./model { Fraction, Scores }

test "two items cross at an exact fraction" {
  expect real_ranking(scores([(6, 7), (9, 1)])).crossings()
    == [Crossing { weight: Weight(1, 3), ties: [Tie { place: 0, before: [1, 0], after: [0, 1] }] }]
}

test "all the ties at one weight are one crossing" {
  [crossing] = real_ranking(scores([(4, 0), (2, 2), (0, 4), (9, 7), (5, 11)])).crossings() else {
    panic("expected one crossing")
  }

  expect crossing.weight == Weight(1, 2)
  expect crossing.ties == [
    Tie { place: 0, before: [3, 4], after: [4, 3] },
    Tie { place: 2, before: [0, 1, 2], after: [2, 1, 0] },
  ]
}

test "identical items pass others without passing each other" {
  crossings = real_ranking(scores([(0, 2), (2, 0), (0, 2), (2, 0)])).crossings()
  expect crossings.size == 1
  expect crossings[0].ties == [Tie { place: 0, before: [1, 3, 0, 2], after: [0, 2, 1, 3] }]
}

test "nothing crosses in an empty list, or among identical or parallel items" {
  items = scores([(3, 5), (3, 5), (4, 6)])
  expect real_ranking(items[..each(0..=3)]).crossings().is_empty()
}

test "a tie at an end of the range is a crossing" {
  crossings = real_ranking(scores([(5, 5), (5, 1), (4, 1)])).crossings()
  expect crossings.map(crossing => crossing.weight) == [Weight.zero(), Weight.one()]
}

test "a range that runs backward is refused" {
  expect rankdial.rank([1, 2], n => n, n => -n, Weight(2, 3), Weight(1, 3)) fails BackwardRange {
    ..,
  }
}

fn check_crossings(items: [Scores], from: Fraction, to: Fraction) {
  expect real_ranking(items, from, to).crossings() == model.crossings(items, from, to)
}

test "crossings match the model" (pairs: [(SmallScore, SmallScore)], a: Twelfths, b: Twelfths) {
  (from, to) = inputs.range_of(a, b)
  check_crossings(inputs.few_scores(pairs), from, to)
}

test "crossings match the model for scores of any size" (items: [Scores]) {
  check_crossings(items.first_items(10), model.zero, model.one)
}

test "crossings that a float can't tell apart match the model" (
  parts: [(SmallScore, SmallScore, SmallScore, SmallScore)],
  a: Twelfths,
  b: Twelfths,
) {
  (from, to) = inputs.range_of(a, b)
  check_crossings(inputs.crowded_scores(parts), from, to)
}

test "no pair reverses twice, and identical items never do" (pairs: [(SmallScore, SmallScore)]) {
  items = inputs.few_scores(pairs)
  var reversed = Set<(Size, Size)>()
  for tie in real_ranking(items).crossings().flat_map(crossing => crossing.ties) {
    for at, a in tie.before {
      for b in tie.before[at + 1..] {
        if tie.after.first_where(item => item == a or item == b) == a { continue }
        pair = (min(a, b), max(a, b))
        expect items[a] != items[b] and not reversed.has(pair)
        reversed.add(pair)
      }
    }
  }
}

test "crossings and orders match the model for every mix of extreme scores" {
  items = inputs.extreme_scores()
  check_crossings(items, model.zero, model.one)

  ranking = real_ranking(items)
  for at in model.crossing_weights(items, model.zero, model.one) {
    expect ranking.order_at(at.weight()) == model.order_at(items, at)
  }
}
