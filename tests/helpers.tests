// What several test files use to rank pairs of scores, and to read the answers and refusals.
import rankdial { Ranking, RuledOut, Scale, Weight }

pub const lower: Scale = :fitted(:lower_is_better)
pub const higher: Scale = :fitted(:higher_is_better)

// Each item is a price and a quality.
pub const offers: List<(Int, Int)> = [(1000000, 40), (1100000, 70), (1500000, 90), (1250000, 65)]

pub fn ranked(
  items: [(Int, Int)],
  first: Scale,
  second: Scale,
  from: Weight = Weight.zero(),
  to: Weight = Weight.one(),
) -> Ranking {
  rankdial.rank_on_scales(items, item => item.0, first, item => item.1, second, from, to)
}

pub fn ends(ranking: Ranking) -> Text {
  (some(first), some(second)) = ranking.ends() else panic("expected both scales to have ends")
  "{first}, {second}"
}

pub fn marks(ranking: Ranking) -> List<Text> {
  ranking.marks().map(each => "{each.item}: {each.first} {each.second}")
}

pub fn crossings(ranking: Ranking) -> List<Text> {
  ranking.crossings().map(crossing => "{crossing}")
}

pub fn leaders(ranking: Ranking) -> List<Text> {
  ranking.leaders().map(stay => "{stay.item} {stay.range}")
}

pub fn top(ranking: Ranking, count: Size) -> List<Text> {
  ranking.top_ranges(count).map(ranges => ranges.map(range => "{range}").join(" "))
}

pub fn only_withdrawn(item: Size) -> RuledOut {
  RuledOut { item, by_first: false, by_second: false, withdrawn: true }
}

pub fn check_four_offers(ranking: Ranking) {
  expect ranking.ruled_out().is_empty()
  expect marks(ranking) == ["0: 1 0", "1: 4/5 3/5", "2: 0 1", "3: 1/2 1/2"]
  expect crossings(ranking) == [
    "at 1/4, place 0: [0, 1] becomes [1, 0]",
    "at 1/2, place 1: [0, 3, 2] becomes [2, 3, 0]",
    "at 2/3, place 0: [1, 2] becomes [2, 1]",
  ]

  expect ranking.order_at(Weight(1, 2)) == [1, 0, 2, 3]
  expect leaders(ranking) == ["0 [0, 1/4]", "1 (1/4, 2/3]", "2 (2/3, 1]"]
}

// For a test of a refusal's words, or of fields that a pattern can't spell out.
pub fn refusal_of<Answer, Refusal>(call: fn() -> Answer fails Refusal) -> Refusal {
  _ = call() catch refusal { return refusal }
  panic("expected a refusal")
}

// Two score functions. They're a port so that their calls are recorded.
pub port Scorer {
  first(item: (Int, Int)) -> Int
  second(item: (Int, Int)) -> Int
}

pub data PairScorer {}

pub PairScorer is Scorer {
  fn first(self, item: (Int, Int)) -> Int { item.0 }
  fn second(self, item: (Int, Int)) -> Int { item.1 }
}

// In this test so far, each of Scorer's functions has been called once for each item, in order.
pub fn check_scored_once(items: [(Int, Int)]) {
  expect Scorer.first.calls.map(call => call.args.item) == items
  expect Scorer.second.calls.map(call => call.args.item) == items
}
