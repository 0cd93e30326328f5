import random
import rankdial { Weight }

// Swapping these a pair at a time would take five billion steps.
test "100,000 items that meet at one point are reversed together" {
  items = List.filled_by(100_000, n => Size(n))
  ranking = rankdial.rank(items, n => -n, n => n)
  crossings = ranking.crossings()
  expect crossings.size == 1 and crossings[0].ties.size == 1
  expect ranking.order_at(Weight(1, 2)) == items
  expect ranking.order_at(Weight(2, 3)) == items.reversed()
  expect ranking.top_ranges(50_000).all(ranges => ranges.size == 1)
}

test "a narrow range only pays for its own crossings" {
  // Items a and b cross where the weight's parts are a + b to 1, so every pair crosses somewhere.
  items = List.filled_by(100_000, n => n)
  ranking = rankdial.rank(items, n => -n, n => n * n, from: Weight(1, 11))
  expect ranking.crossings().map(crossing => crossing.weight)
    == List.filled_by(10, at => Weight(1, 11 - at))
}

// Ranking these again for each of the 100 would be far over the time limit.
test "100 of 5,000 unrelated items are withdrawn for the cost of one ranking" {
  set_time_limit(120s)
  var rng = random.new(1)
  items = List.filled_by(5000, _ => (rng.below(1_000_000), rng.below(1_000_000)))
  indexes = List.filled_by(items.size, n => Size(n))
  ranking = rankdial.rank(items, item => item.0, item => item.1).withdraw_all(indexes[..100])
  expect ranking.order_at(Weight(1, 2))
    == indexes[100..].sorted_by(item => -(items[item].0 + items[item].1))
}

// Searching the list for each item would take over ten billion steps.
test "a long list is withdrawn in one pass" {
  items = List.filled_by(200_000, n => n)
  ranking = rankdial.rank(items, n => n, n => n).withdraw_all(items[2..].reversed())
  expect ranking.withdraw_all(items[2..]).order_at(Weight.one()) == [1, 0]
}
