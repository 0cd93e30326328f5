// The limit is on the marks of the remaining items, whatever the scales' lengths.
import rankdial {
  Direction, Ends, Mark, Marks, Ranking, RuledOut, Scale, ScalesTooLong, UnknownItem, Weight,
}
import ./comparisons { check_against_model, check_withdrawals }
import ./helpers { crossings, ends, higher, leaders, lower, marks, ranked, refusal_of }
import ./inputs { LargeScore, Request, SmallScore, indexes }

const long = 1 << 32

test "marks of 0 and 1 are within the limit on scales of any length" {
  expect crossings(ranked([(long, 0), (0, long + 1)], higher, higher))
    == ["at 1/2, place 0: [0, 1] becomes [1, 0]"]

  widest = ranked([(Int.min_value(), 0), (Int.max_value(), 1)], higher, higher)
  expect marks(widest) == ["0: 0 0", "1: 1 1"] and leaders(widest) == ["1 [0, 1]"]
}

test "with no remaining items, no scales are over the limit" {
  ranking = ranked([(-1, 1)][..each(0, 1)], :stated(0, long), :stated(0, long + 1))
  expect ends(ranking) == "0 to 4294967296, 0 to 4294967297"
  expect ranking.order_at(Weight(each(0..=2), 2)).is_empty()
  expect ranked([], lower, :stated(0, Int.min_value())).ends().0 is none
}

test "the marks' denominators can have a least common multiple of 2^63 - 1, and no more" {
  high = Int.max_value()
  expect marks(ranked([(1, 1)], :stated(0, high), :stated(0, 7))) == ["0: 1/{high} 1/7"]
  expect ranked([(0, 1)], :stated(-1, high), :stated(0, 1)) fails ScalesTooLong { .. }
  expect ranked([(1, 1)], :stated(0, long), :stated(0, long + 1)) fails ScalesTooLong {
    first: some(Ends { worst: 0, best: 4294967296 }),
    second: some(Ends { worst: 0, best: 4294967297 }),
  }
}

test "a mark counts in lowest terms, and not at all if its item is ruled out" {
  ranking = ranked([(1, 1), (0, -1)], :stated(-1, Int.max_value()), :stated(0, 1))
  expect marks(ranking) == ["0: 1/{1 << 62} 1"]
  expect ranking.ruled_out() == [RuledOut { item: 1, by_first: false, by_second: true }]
}

test "marks on scales whose ends are 3 billion apart are within the limit" {
  ranking = ranked([(1, 1)], :stated(0, 3000000000), :stated(0, 2999999999))
  expect marks(ranking) == ["0: 1/3000000000 1/2999999999"]
}

test "scores far outside a stated scale don't count toward the limit" {
  (low, high) = (Int.min_value(), Int.max_value())
  items = [(low, 0), (50, high), (high, 5), (0, low)]
  ranking = ranked(items, :stated(worst: 100, best: 0), :stated(worst: 0, best: 10))
  expect ranking.ruled_out() == [
    RuledOut { item: 2, by_first: true, by_second: false },
    RuledOut { item: 3, by_first: false, by_second: true },
  ]

  expect marks(ranking) == ["0: 1 0", "1: 1/2 1"]
  expect crossings(ranking) == ["at 1/3, place 0: [0, 1] becomes [1, 0]"]
}

test "a mark with a huge denominator is exact, and so is its crossing" {
  ranking = ranked([(1 << 62, 0), (0, 1)], :stated(0, 1 << 62), :stated(0, 1 << 61))
  expect ranking.crossings().map(crossing => crossing.weight) == [Weight(1 << 61, (1 << 61) + 1)]
  expect ranking.marks()[1] == Marks {
    item: 1,
    first: Mark { numerator: 0, denominator: 1 },
    second: Mark { numerator: 1, denominator: 1 << 61 },
  }
}

fn check_too_long(items: [(Int, Int)], first: Ends, second: Ends) {
  expect refusal_of(() => ranked(items, higher, higher)) is ScalesTooLong(refusal)
    and refusal == ScalesTooLong { first, second }
}

test "fitted scales whose marks are over the limit are named by their ends" {
  check_too_long(
    [(long, 0), (0, long + 1), (1, 1)],
    Ends { worst: 0, best: long },
    Ends { worst: 0, best: long + 1 },
  )

  (low, high) = (Int.min_value(), Int.max_value())
  check_too_long(
    [(low, 0), (high, 1), (0, 0)],
    Ends { worst: low, best: high },
    Ends { worst: 0, best: 1 },
  )
}

test "a refusal over the limit gives the ends and the limit, and suggests rounding" {
  refusal = refusal_of(() => ranked([(1, 1)], :stated(0, 4294967296), :stated(0, 4294967297)))
  expect "{refusal}"
    == "the marks on a scale from 0 to 4294967296 and a scale from 0 to 4294967297 "
      + "have denominators with a least common multiple above 2^63 - 1, "
      + "so try rounding the scores to a larger unit"
}

test "the cheapest of three drives in cents and bytes can be withdrawn" {
  drives = [(8999, 1000000000000), (17950, 2000000000000), (649999, 30720000000000)]
  ranking = ranked(drives, lower, higher).withdraw(0)
  expect ends(ranking) == "649999 to 17950, 2000000000000 to 30720000000000"
  expect marks(ranking) == ["1: 1 0", "2: 0 1"]
  expect leaders(ranking) == ["1 [0, 1/2]", "2 (1/2, 1]"]
}

test "a withdrawal is refused if the new marks are over the limit" {
  original = ranked([(0, 0), (long, long - 1), (long, long), (1, 1)], higher, higher)
  expect original.withdraw(1).withdraw(2).order_at(Weight.one()) == [3, 0]
  expect original.withdraw(2) fails ScalesTooLong {
    first: some(Ends { worst: 0, best: 4294967296 }),
    second: some(Ends { worst: 0, best: 4294967295 }),
  }
}

fn with_two_outliers() -> Ranking {
  ranked([(0, 0), (1, 2), (5000000000, 4999999999), (4999999999, 5000000000)], lower, higher)
}

test "two offers that are each refused alone can be withdrawn together" {
  original = with_two_outliers()
  expect original.withdraw(3) fails ScalesTooLong { .. }
  expect original.withdraw(2) fails ScalesTooLong {
    first: some(Ends { worst: 4999999999, best: 0 }),
    second: some(Ends { worst: 0, best: 5000000000 }),
  }

  ranking = original.withdraw_all([2, 3])
  expect ends(ranking) == "1 to 0, 0 to 2"
  expect leaders(ranking) == ["0 [0, 1/2]", "1 (1/2, 1]"]
}

test "the first unknown index in a list is refused, before the limit is checked" {
  original = with_two_outliers()
  expect original.withdraw_all([2, 9, -1]) fails UnknownItem { index: 9, item_count: 4 }
  expect original.withdraw_all([2, -1, 9]) fails UnknownItem { index: -1, item_count: 4 }
}

test "extreme scores match the model on scales at and just over the limit" {
  (low, high) = (Int.min_value(), Int.max_value())
  scales: List<Scale> = [
    :stated(0, high),
    :stated(high, 0),
    :stated(low, -1),
    :stated(-1, low),
    :stated(low, 0),
    :stated(-3, 46),
    :stated(high, high - 2),
    :fitted(:higher_is_better),
    :fitted(:lower_is_better),
  ]

  check_against_model(Request {
    items: inputs.extreme_scores(),
    first: each(scales),
    second: each(scales),
  })
}

test "withdrawals that move an end at the limit match the model" {
  high = Int.max_value()
  items = inputs.scores([(0, 0), (high, high), (high, high - 1), (49, high / 49), (1, 0)])
  request = Request { items, first: each(higher, :stated(0, high)), second: higher }
  check_withdrawals(request, [each(0..5), each(0..5)])
}

test "withdrawals of large scores match the model" (
  pairs: [(LargeScore, LargeScore)],
  directions: (Direction, Direction),
  picks: [u8],
) {
  request = inputs.fitted_request(pairs, directions)
  check_against_model(request)
  check_withdrawals(request, indexes(picks, request.items.size))
}

const far_end = 5_000_000_000

fn near_an_end(score: SmallScore) -> Int {
  if score < 0 { far_end + 1 + score } else { score }
}

// Both scales start with one length. As items go, the marks move in and out of the limit.
test "only the items that finally remain are held to the limit" (
  pairs: [(SmallScore, SmallScore)],
  picks: [u8],
) {
  drawn = pairs.first_items(4).map(((first, second)) => (near_an_end(first), near_an_end(second)))
  items = inputs.scores([(far_end, far_end)] + drawn + [(0, 0)])
  check_against_model(Request {
    items,
    first: :fitted(:lower_is_better),
    second: :fitted(:higher_is_better),
    withdrawn: indexes(picks, items.size),
    is_at_once: true,
  })
}
