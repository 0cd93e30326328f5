import rankdial { BackwardRange, EqualEnds, InvalidWeight, OutsideRange, Scale, Weight }
import ./helpers { higher, ranked, refusal_of }

test "a weight outside the range is named, with both ends of the range" {
  ranking = rankdial.rank([1, 2], n => n, n => -n, Weight(1, 4), Weight(2, 3))
  weight = Weight(each(1, 4), 5)
  refusal = refusal_of(() => ranking.order_at(weight))
  expect refusal == OutsideRange { weight, from: Weight(1, 4), to: Weight(2, 3) }
  expect "{refusal}" == "the ranking covers weights from 1/4 to 2/3, and not {weight}"
}

test "a backward range is named as it was given" {
  (from, to) = (Weight(2, 3), Weight(1, 4))
  refusal = refusal_of(() => rankdial.rank([1, 2], n => n, n => -n, from, to))
  expect refusal == BackwardRange { from, to }
  expect "{refusal}" == "the range of weights from 2/3 to 1/4 runs backward"
}

test "a fraction that isn't on the dial is named as it was given" {
  refusal = refusal_of(() => Weight(6, -4))
  expect refusal == InvalidWeight { numerator: 6, denominator: -4 }
  expect "{refusal}" == "6/-4 isn't a fraction from 0 to 1 with a positive denominator"
}

// A buyer has a slider for each score, and can pull both down to 0.
fn order_for_sliders(first: u64, second: u64) -> List<Size> {
  rankdial.rank([1, 2], n => n, n => -n).order_at(Weight.from_parts(first, second))
}

test "a mix with no part of either score is refused" {
  expect order_for_sliders(1, 0) == [1, 0] and order_for_sliders(0, 1) == [0, 1]
  refusal = refusal_of(() => order_for_sliders(0, 0))
  expect "{refusal}" == "0/0 isn't a fraction from 0 to 1 with a positive denominator"
}

test "a stated scale with equal ends is named, and the first is checked first" {
  expect ranked([], :stated(5, 5), :stated(7, 7)) fails EqualEnds { score: :first, number: 5 }
  expect ranked([], :stated(5, 6), :stated(7, 7)) fails EqualEnds { score: :second, number: 7 }

  refusal = refusal_of(() => ranked([(1, 1)], :stated(5, 5), :stated(7, 7)))
  expect "{refusal}" == "the first score's scale has 5 as both its worst and its best"
}

test "equal ends on the second scale are named as the second's" {
  refusal = refusal_of(() => ranked([(5, 5)], :stated(0, 10), :stated(7, 7)))
  expect "{refusal}" == "the second score's scale has 7 as both its worst and its best"
}

test "a backward range is refused before equal ends, and those before the limit" {
  (from, to) = (Weight.one(), Weight.zero())
  expect ranked([], :stated(5, 5), :stated(7, 7), from, to) fails BackwardRange { .. }

  too_long: Scale = :stated(-1, Int.max_value())
  expect ranked([], too_long, too_long, from, to) fails BackwardRange { .. }
  expect ranked([], too_long, :stated(7, 7)) fails EqualEnds { score: :second, number: 7 }
}

test "an index outside a list of one item is refused in the singular" {
  ranking = ranked([(5, 5)], :stated(0, 10), higher)
  refusal = refusal_of(() => ranking.withdraw_all([0, 1]))
  expect "{refusal}" == "there's no item 1 in a list of 1 item"
}
