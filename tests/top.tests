import rankdial { Range, Weight }
import ./helpers { top }
import ./inputs { SmallScore, Twelfths, real_ranking, scores }
import ./model { Fraction, Scores }

test "the lead passes from item to item, and the earlier one has it at a crossing" {
  ranking = real_ranking(scores([(0, 9), (7, 7), (9, 0), (1, 1)]))
  expect helpers.leaders(ranking) == ["2 [0, 2/9)", "1 [2/9, 7/9)", "0 [7/9, 1]"]
}

test "an item can leave the top two and come back" {
  ranking = real_ranking(scores([(5, 5), (12, 0), (0, 12)]))
  expect top(ranking, 2) == ["[0, 5/12] [7/12, 1]", "[0, 7/12)", "(5/12, 1]"]
}

test "an item can lead at just one weight" {
  ranking = real_ranking(scores([(2, 2), (4, 0), (0, 4)]))
  expect top(ranking, 1) == ["[1/2, 1/2]", "[0, 1/2)", "(1/2, 1]"]
}

test "an item can drop out at just one weight" {
  ranking = real_ranking(scores([(4, 0), (0, 4), (2, 2)]))
  expect top(ranking, 2) == ["[0, 1/2]", "[1/2, 1]", "[0, 1/2) (1/2, 1]"]
}

test "nobody is in the top 0, and everybody is in a top that has room for all" {
  ranking = real_ranking(scores([(1, 0), (0, 1)]))
  expect top(ranking, 0) == ["", ""]
  expect top(ranking, each(2, 3, 1 << 56)) == ["[0, 1]", "[0, 1]"]
  expect real_ranking([]).leaders().is_empty()
}

fn check_ranges(items: [Scores], from: Fraction, to: Fraction) {
  ranking = real_ranking(items, from, to)
  orders =
    model.telling_weights(items, from, to).map(at => (at.weight(), model.order_at(items, at)))
  ends = (model.crossing_weights(items, from, to) + [from, to]).map(at => at.weight())
  for count in 1..=items.size {
    top_ranges = ranking.top_ranges(count)
    expect top_ranges.size == items.size
    for item, ranges in top_ranges {
      check_tidy(ranges)
      expect ranges.all(range => ends.has(range.from) and ends.has(range.to))
      for (weight, order) in orders {
        expect ranges.any(range => range.has(weight)) == order[..count].has(item)
      }
    }
  }

  leaders = ranking.leaders()
  expect Set.of(leaders.map(stay => stay.item)).size == leaders.size
  for at in 1..leaders.size { expect leaders[at - 1].range.to == leaders[at].range.from }
  for (weight, order) in orders {
    leading = leaders.filter(stay => stay.range.has(weight)).map(stay => stay.item)
    expect leading == order.first_items(1)
  }
}

// No range is empty, and there's a gap after each.
fn check_tidy(ranges: [Range]) {
  for at, range in ranges {
    expect range.from.is_below(range.to) or range.has(range.from)
    if ranges.get(at + 1) is some(next) {
      is_pinhole = range.to == next.from and not range.includes_to and not next.includes_from
      expect range.to.is_below(next.from) or is_pinhole
    }
  }
}

test "the ranges match the model" (pairs: [(SmallScore, SmallScore)], a: Twelfths, b: Twelfths) {
  (from, to) = inputs.range_of(a, b)
  check_ranges(inputs.few_scores(pairs), from, to)
}

test "the ranges match the model for every three items with scores from 0 to 2" {
  (a, b) = each((0, 12), (0, 6), (6, 12), (4, 8), (6, 6))
  (from, to) = inputs.range_of(a, b)
  grid = List.filled_by(9, cell => Scores { first: cell / 3, second: cell % 3 })
  for pick in 0..9 * 9 * 9 {
    check_ranges([grid[pick / 81], grid[pick / 9 % 9], grid[pick % 9]], from, to)
  }
}

test "a crossing just short of the end of the range isn't taken for the end" {
  large = 1 << 60
  ranking = real_ranking(scores([(large, 0), (0, 1)]))
  crossing = Weight(large, large + 1)
  expect crossing.to_float() == 1.0
  expect top(ranking, 1) == ["[0, {crossing}]", "({crossing}, 1]"]

  [early, late] = ranking.leaders() else { panic("expected two leaders") }
  expect early.range.has(crossing) and not early.range.has(Weight.one())
  expect late.range.has(Weight.one()) and not late.range.has(crossing)
}

test "a crossing just past the start of the range isn't taken for the start" {
  large = 1 << 60
  (from, to) = inputs.range_of(6, 12)
  ranking = real_ranking(scores([(0, large), (large + 1, 0)]), from, to)
  crossing = Weight(large + 1, 2 * large + 1)
  expect crossing.to_float() == 0.5
  expect top(ranking, 1) == ["[{crossing}, 1]", "[1/2, {crossing})"]

  [early, late] = ranking.leaders() else { panic("expected two leaders") }
  expect early.range.has(Weight(1, 2)) and not early.range.has(crossing)
  expect late.range.has(crossing) and not late.range.has(Weight(1, 2))
}

test "the ranges match the model for crossings that a float can't tell apart" (
  parts: [(SmallScore, SmallScore, SmallScore, SmallScore)],
  a: u8,
  b: u8,
) {
  items = inputs.crowded_scores(parts)

  // The range ends at or beside a crossing, where its neighbors are closest.
  ends = model.telling_weights(items, model.zero, model.one)
  (i, j) = (Int(a) % ends.size, Int(b) % ends.size)
  check_ranges(items, ends[min(i, j)], ends[max(i, j)])
  check_ranges(items, model.zero, model.one)
}

test "the ranges match the model for scores of any size" (items: [Scores]) {
  check_ranges(items.first_items(8), model.zero, model.one)
}

test "the ranges match the model for every mix of extreme scores" {
  check_ranges(inputs.extreme_scores(), model.zero, model.one)
}
