import rankdial { Ends, EqualEnds, OutsideRange, Ranking, RuledOut, UnknownItem, Weight }
import ./comparisons { check_alike, check_answers, check_withdrawals }
import ./helpers {
  PairScorer, Scorer, check_four_offers, check_scored_once, crossings, ends, higher, leaders, lower,
  marks, offers, only_withdrawn, ranked, top,
}
import ./inputs { Request, SmallScale, SmallScore, Twelfths, indexes, withdraw_each }
import ./model { Fraction }
import ./scales_model { Answers, Marked }

fn on_stated_scales() -> Ranking {
  ranked(offers, :stated(worst: 1500000, best: 1000000), :stated(worst: 40, best: 90))
}

test "a withdrawn offer is ruled out, and the first ranking keeps its answers" {
  original = on_stated_scales()
  ranking = original.withdraw(1)
  expect ranking.ruled_out() == [only_withdrawn(1)]
  expect marks(ranking) == ["0: 1 0", "2: 0 1", "3: 1/2 1/2"]
  expect crossings(ranking) == ["at 1/2, place 0: [0, 3, 2] becomes [2, 3, 0]"]
  expect ranking.order_at(Weight(1, 2)) == [0, 2, 3]
  expect leaders(ranking) == ["0 [0, 1/2]", "2 (1/2, 1]"]
  expect leaders(original) == ["0 [0, 1/4]", "1 (1/4, 2/3]", "2 (2/3, 1]"]
  expect original.ruled_out().is_empty()
}

test "a withdrawn offer leaves its tie, and has no ranges" {
  ranking = ranked(offers, lower, higher).withdraw(3)
  expect crossings(ranking) == [
    "at 1/4, place 0: [0, 1] becomes [1, 0]",
    "at 1/2, place 1: [0, 2] becomes [2, 0]",
    "at 2/3, place 0: [1, 2] becomes [2, 1]",
  ]

  expect top(ranking, 3) == ["[0, 1]", "[0, 1]", "[0, 1]", ""]
}

test "a withdrawal without scales keeps the range, and scores nothing again"
    with Scorer = PairScorer {} {
  items = [(10, 0), (9, 9), (0, 10), (10, 0)]
  original = rankdial.rank(
    items,
    item => Scorer.first(item),
    item => Scorer.second(item),
    Weight(1, 4),
    Weight(3, 4),
  )
  ranking = original.withdraw(1)
  expect ranking.ruled_out() == [only_withdrawn(1)]
  expect ranking.ends() is (none, none) and ranking.marks().is_empty()
  expect crossings(ranking) == ["at 1/2, place 0: [0, 3, 2] becomes [2, 0, 3]"]
  expect top(ranking, 2) == ["[1/4, 3/4]", "", "[1/2, 3/4]", "[1/4, 1/2)"]
  expect ranking.order_at(Weight.zero()) fails OutsideRange { .. }
  check_scored_once(items)
}

test "an item that a score ruled out can be withdrawn, and is listed once with every reason" {
  items = [(100, 85), (100, 95), (50, 40), (201, 99), (300, 10)]
  original = ranked(items, :stated(worst: 200, best: 0), :stated(worst: 40, best: 80))
  ranking = original.withdraw(3).withdraw(0)
  expect ranking.ruled_out() == [
    only_withdrawn(0),
    RuledOut { item: 3, by_first: true, by_second: false, withdrawn: true },
    RuledOut { item: 4, by_first: true, by_second: true, withdrawn: false },
  ]

  expect leaders(ranking) == ["2 [0, 1/5)", "1 [1/5, 1]"]
}

test "the order of withdrawals doesn't matter, and neither does a repeat" {
  original = on_stated_scales()
  for ranking in [original.withdraw(0).withdraw(2), original.withdraw(2).withdraw(0).withdraw(2)] {
    expect ranking.ruled_out() == [only_withdrawn(0), only_withdrawn(2)]
    expect marks(ranking) == ["1: 4/5 3/5", "3: 1/2 1/2"] and ranking.crossings().is_empty()
    expect leaders(ranking) == ["1 [0, 1]"] and top(ranking, 2) == ["", "[0, 1]", "", "[0, 1]"]
    for step in 0..=12 { expect ranking.order_at(Weight(step, 12)) == [1, 3] }
  }
}

test "the last remaining item can be withdrawn" {
  ranking = on_stated_scales().withdraw(0).withdraw(2).withdraw(1).withdraw(3)
  expect ranking.order_at(Weight(each(0..=2), 2)).is_empty()
  expect ranking.crossings().is_empty() and ranking.leaders().is_empty()
  expect top(ranking, each(0, 1, 4)) == ["", "", "", ""]
}

test "an index that isn't in the list is named, with the size of the whole list" {
  ranking = on_stated_scales().withdraw(1)
  expect ranking.withdraw(4) fails UnknownItem { index: 4, item_count: 4 }
  expect ranking.withdraw(-1) fails UnknownItem { index: -1, item_count: 4 }
  expect ranking.withdraw(3).ruled_out() == [only_withdrawn(1), only_withdrawn(3)]
  expect ranked([], lower, higher).withdraw(0) fails UnknownItem { index: 0, item_count: 0 }
  expect "{UnknownItem { index: 4, item_count: 4 }}" == "there's no item 4 in a list of 4 items"
}

test "withdrawing the item at a fitted end moves that end, and can reorder the others" {
  original = ranked(offers, lower, higher)
  ranking = original.withdraw(0)
  expect ranking.ends().0 == Ends { worst: 1500000, best: 1100000 }
  expect ranking.ends().1 == Ends { worst: 65, best: 90 }
  expect marks(ranking) == ["1: 1 1/5", "2: 0 1", "3: 5/8 0"]
  expect original.order_at(Weight(3, 5)) == [1, 2, 3, 0]
  expect ranking.order_at(Weight(3, 5)) == [2, 1, 3]
  expect ranking.withdraw(1).withdraw(2).withdraw(3).ends() is (none, none)
}

test "withdrawing an empty list changes no answer" {
  original = ranked(offers, lower, higher)
  ranking = original.withdraw_all([])
  expect ranking.ends() == original.ends() and top(ranking, 2) == top(original, 2)
  check_four_offers(ranking)
}

test "a list may be in any order, repeat an index, and name items that are ruled out"
    with Scorer = PairScorer {} {
  original = rankdial.rank_on_scales(
    offers,
    offer => Scorer.first(offer),
    lower,
    offer => Scorer.second(offer),
    higher,
  )
  ranking = original.withdraw_all([3, 0, 3])
  expect ranking.ruled_out() == [only_withdrawn(0), only_withdrawn(3)]
  expect ends(ranking) == "1500000 to 1100000, 70 to 90"
  expect leaders(ranking) == ["1 [0, 1/2]", "2 (1/2, 1]"]

  emptied = ranking.withdraw_all([2, 0, 1])
  expect emptied.order_at(Weight(each(0..=2), 2)).is_empty() and emptied.ends() is (none, none)
  check_four_offers(original)
  check_scored_once(offers)
}

test "a withdrawal keeps a range of one weight" {
  half = Weight(1, 2)
  original = ranked(offers, lower, higher, half, half)
  expect "{original.crossings()}" == "[at 1/2, place 1: [0, 3, 2] becomes [2, 3, 0]]"
  expect top(original, 2) == ["[1/2, 1/2]", "[1/2, 1/2]", "", ""]

  ranking = original.withdraw(1)
  expect ranking.bounds() == (half, half)
  expect ranking.order_at(Weight(1, 3)) fails OutsideRange { .. }
  expect top(ranking, 2) == ["[1/2, 1/2]", "", "[1/2, 1/2]", ""]
  expect leaders(ranking) == ["0 [1/2, 1/2]"]
}

test "a withdrawal among extreme scores is exact without scales" {
  (low, high) = (Int.min_value(), Int.max_value())
  items = [(high, low), (low, high), (high, high), (0, 0)]
  original = rankdial.rank(items, item => item.0, item => item.1)
  expect leaders(original) == ["0 [0, 0]", "2 (0, 1)", "1 [1, 1]"]

  // These are (2^63 - 1)/(2^64 - 1) and 2^63/(2^64 - 1).
  a = "9223372036854775807/18446744073709551615"
  b = "9223372036854775808/18446744073709551615"
  ranking = original.withdraw_all([2])
  expect ranking.crossings().map(crossing => "{crossing.weight}") == [a, "1/2", b]
  expect leaders(ranking) == ["0 [0, {a}]", "3 ({a}, {b})", "1 [{b}, 1]"]
  expect ranking.order_at(Weight(1, 2)) == [3, 0, 1]
}

test "once the only item is withdrawn, a stated scale keeps its ends and a fitted one has none" {
  original = ranked([(5, 5)], :stated(0, 10), higher)
  expect marks(original) == ["0: 1/2 1"] and "{original.crossings()}" == "[]"

  (first, second) = original.withdraw(0).ends()
  expect first == Ends { worst: 0, best: 10 } and second is none
}

test "withdrawals on scales match the model" (
  pairs: [(SmallScore, SmallScore)],
  first: SmallScale,
  second: SmallScale,
  a: Twelfths,
  b: Twelfths,
  picks: [u8],
) {
  (from, to) = inputs.range_of(a, b)
  request = Request { ..inputs.small_request(pairs, first, second), from, to }
  check_withdrawals(request, indexes(picks, request.items.size))
}

test "withdrawals without scales match the model" (
  pairs: [(SmallScore, SmallScore)],
  a: Twelfths,
  b: Twelfths,
  picks: [u8],
) {
  (items, (from, to)) = (inputs.few_scores(pairs), inputs.range_of(a, b))
  withdrawn = indexes(picks, items.size)
  var ruled_out = List<RuledOut>(), remaining = List<Marked>()
  for item, scores in items {
    if withdrawn.has(item) {
      ruled_out.push(only_withdrawn(item))
    } else {
      remaining.push(Marked {
        item,
        first: Fraction { numerator: scores.first, denominator: 1 },
        second: Fraction { numerator: scores.second, denominator: 1 },
      })
    }
  }

  expected = Answers { ends: (none, none), ruled_out, marked: remaining, denominator: 1 }
  original = inputs.real_ranking(items, from, to)
  for ranking in [withdraw_each(original, withdrawn), original.withdraw_all(withdrawn)] {
    check_answers(ranking, expected, from, to)
  }
}

test "withdrawing the same items in another order, again, or at once changes no answer" (
  pairs: [(SmallScore, SmallScore)],
  first: SmallScale,
  second: SmallScale,
  picks: [u8],
) {
  request = inputs.small_request(pairs, first, second)
  withdrawn = indexes(picks, request.items.size)
  on_scales = request.real_ranking() catch EqualEnds(_) { return }
  for original in [on_scales, inputs.real_ranking(request.items)] {
    ranking = withdraw_each(original, withdrawn)
    mixed = withdrawn.reversed() + withdrawn
    for other in [
      withdraw_each(original, mixed),
      original.withdraw_all(mixed),
      ranking.withdraw_all(mixed),
    ] {
      expect other.ends() == ranking.ends() and other.ruled_out() == ranking.ruled_out()
      check_alike(ranking, other, item => item)
    }
  }
}
