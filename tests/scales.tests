import rankdial { Ends, EqualEnds, RuledOut, Scale, Weight }
import ./comparisons { check_against_model, check_alike }
import ./helpers {
  PairScorer, Scorer, check_four_offers, check_scored_once, crossings, higher, leaders, lower,
  marks, offers, ranked, top,
}
import ./inputs { Request, SmallScale, SmallScore, Twelfths }
import ./model { Scores }
import ./scales_model { misses }

test "fitted scales give prices in cents no more say than quality" {
  ranking = ranked(offers, lower, higher)
  expect ranking.ends().0 == Ends { worst: 1500000, best: 1000000 }
  expect ranking.ends().1 == Ends { worst: 40, best: 90 }
  check_four_offers(ranking)
}

test "a ranking on scales can cover a narrower range" {
  ranking = ranked(offers, lower, higher, Weight(1, 3), Weight(1, 2))
  expect crossings(ranking) == ["at 1/2, place 1: [0, 3, 2] becomes [2, 3, 0]"]
  expect leaders(ranking) == ["1 [1/3, 1/2]"]
}

test "an item that's ruled out moves no end, takes no place, and keeps its index" {
  ranking = ranked([(200000, 39)] + offers, lower, :stated(worst: 40, best: 90))
  expect ranking.ruled_out() == [RuledOut { item: 0, by_first: false, by_second: true }]
  expect ranking.ends().0 == Ends { worst: 1500000, best: 1000000 }
  expect ranking.order_at(Weight.zero()) == [1, 2, 4, 3]
  expect leaders(ranking) == ["1 [0, 1/4]", "2 (1/4, 2/3]", "3 (2/3, 1]"]
  expect crossings(ranking)[1] == "at 1/2, place 1: [1, 4, 3] becomes [3, 4, 1]"
  expect top(ranking, 5) == ["", "[0, 1]", "[0, 1]", "[0, 1]", "[0, 1]"]
}

test "scores beyond best count as identical, and a score exactly at worst stays" {
  items = [(100, 85), (100, 95), (50, 40), (201, 99), (300, 10)]
  ranking = ranked(items, :stated(worst: 200, best: 0), :stated(worst: 40, best: 80))
  expect ranking.ruled_out() == [
    RuledOut { item: 3, by_first: true, by_second: false },
    RuledOut { item: 4, by_first: true, by_second: true },
  ]

  expect marks(ranking) == ["0: 1/2 1", "1: 1/2 1", "2: 3/4 0"]
  expect crossings(ranking) == ["at 1/5, place 0: [2, 0, 1] becomes [0, 1, 2]"]
  expect ranking.order_at(Weight.one()) == [0, 1, 2]
  expect leaders(ranking) == ["2 [0, 1/5)", "0 [1/5, 1]"]
  expect top(ranking, 2) == ["[0, 1]", "[1/5, 1]", "[0, 1/5)", "", ""]
}

test "every mark is 1 on a fitted scale whose ends are equal" {
  ranking = ranked([(30, 7), (10, 7), (20, 7)], lower, each(higher, lower))
  expect ranking.ends().1 == Ends { worst: 7, best: 7 }
  expect marks(ranking) == ["0: 0 1", "1: 1 1", "2: 1/2 1"]
  expect ranking.order_at(Weight(1, 2)) == [1, 2, 0]
  expect ranking.order_at(Weight.one()) == [0, 1, 2]
  expect crossings(ranking) == ["at 1, place 0: [1, 2, 0] becomes [0, 2, 1]"]
}

test "ruling out every item is no refusal" {
  ranking = ranked([(30, 7), (10, 7), (20, 7)], lower, :stated(worst: 8, best: 10))
  expect ranking.ruled_out()
    == List.filled_by(3, item => RuledOut { item, by_first: false, by_second: true })
  expect ranking.ends().0 is none and ranking.ends().1 == Ends { worst: 8, best: 10 }
  expect ranking.order_at(Weight(each(0..=2), 2)).is_empty() and ranking.marks().is_empty()
  expect ranking.crossings().is_empty() and ranking.leaders().is_empty()
  expect top(ranking, 3) == ["", "", ""]
}

test "a ranking without scales has no ends or marks, and rules nobody out" {
  ranking = rankdial.rank(offers, item => item.0, item => item.1)
  expect ranking.ends() is (none, none)
  expect ranking.marks().is_empty() and ranking.ruled_out().is_empty()
}

test "each score function is called once for each item, even one that's ruled out"
    with Scorer = PairScorer {} {
  items = [(3, 3), (1, 1), (2, 2)]
  ranking = rankdial.rank_on_scales(
    items,
    item => Scorer.first(item),
    :stated(worst: 2, best: 9),
    item => Scorer.second(item),
    lower,
  )
  expect ranking.order_at(Weight.one()) == [2, 0]
  check_scored_once(items)
}

test "marks are exact in a long list whose only fractional ones come last" {
  items = List.filled(40, (0, 0)) + [(1000, 0), (999, 1)]
  ranking = ranked(items, :stated(0, 1000), :stated(0, 1000))
  expect marks(ranking)[40..] == ["40: 1 0", "41: 999/1000 1/1000"]
  expect ranking.crossings().map(crossing => crossing.weight) == [Weight(1, 2), Weight.one()]
  expect leaders(ranking) == ["40 [0, 1/2]", "41 (1/2, 1]"]
}

test "of two offers at one price, the earlier leads where only price counts" {
  ranking = ranked([(100, 10), (100, 90)], lower, higher)
  expect marks(ranking) == ["0: 1 0", "1: 1 1"]
  expect crossings(ranking) == ["at 0, place 0: [0, 1] becomes [1, 0]"]
  expect leaders(ranking) == ["0 [0, 0]", "1 (0, 1]"]
}

test "a ranking on scales matches the model" (
  pairs: [(SmallScore, SmallScore)],
  first: SmallScale,
  second: SmallScale,
  a: Twelfths,
  b: Twelfths,
) {
  (from, to) = inputs.range_of(a, b)
  request = inputs.small_request(pairs, first, second)
  check_against_model(request)
  check_against_model(Request { ..request, from, to })
}

test "scores and scales of any size match the model" (
  items: [Scores],
  first: Scale,
  second: Scale,
) {
  check_against_model(Request { items: items.first_items(8), first, second })
}

test "adding an item that's ruled out changes nothing about the others but their indexes" (
  pairs: [(SmallScore, SmallScore)],
  first: SmallScale,
  second: SmallScale,
  added: Scores,
  position: u8,
) {
  request = inputs.small_request(pairs, first, second)
  if not misses(request.first, added.first) and not misses(request.second, added.second) { return }

  at = Int(position) % (request.items.size + 1)
  longer = Request { ..request, items: request.items[..at] + [added] + request.items[at..] }
  ranking = request.real_ranking() catch EqualEnds(_) { return }
  other = longer.real_ranking()
  expect other.ends() == ranking.ends()
  check_alike(ranking, other, item => if item < at { item } else { item + 1 })
}
