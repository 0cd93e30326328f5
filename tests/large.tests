import rankdial { Weight }

// Swapping these a pair at a time would take five billion steps.
test "100,000 items that meet at one point are reversed together" {
  items = List.filled_by(100_000, n => Size(n))
  ranking = rankdial.rank(items, n => -n, n => n)
  crossings = ranking.crossings()
  expect crossings.size == 1 and crossings[0].ties.size == 1
  expect ranking.order_at(Weight(1, 2)) == items
  expect ranking.order_at(Weight(2, 3)) == items.reversed()
  expect ranking.top_ranges(50_000).all(ranges => ranges.size == 1)
}

test "a narrow range only pays for its own crossings" {
  // Items a and b cross where the weight's parts are a + b to 1, so every pair crosses somewhere.
  items = List.filled_by(100_000, n => n)
  ranking = rankdial.rank(items, n => -n, n => n * n, from: Weight(1, 11))
  expect ranking.crossings().map(crossing => crossing.weight)
    == List.filled_by(10, at => Weight(1, 11 - at))
}
