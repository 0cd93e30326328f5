import rankdial { BackwardRange, InvalidWeight, OutsideRange, Weight }

test "a weight outside the range is named, with both ends of the range" {
  ranking = rankdial.rank([1, 2], n => n, n => -n, Weight(1, 4), Weight(2, 3))
  weight = Weight(each(1, 4), 5)
  _ = ranking.order_at(weight) catch e {
    expect e == OutsideRange { weight, from: Weight(1, 4), to: Weight(2, 3) }
    expect "{e}" == "the ranking covers weights from 1/4 to 2/3, and not {weight}"
    return
  }

  panic("expected a refusal")
}

test "a backward range is named as it was given" {
  (from, to) = (Weight(2, 3), Weight(1, 4))
  _ = rankdial.rank([1, 2], n => n, n => -n, from, to) catch e {
    expect e == BackwardRange { from, to }
    expect "{e}" == "the range of weights from 2/3 to 1/4 runs backward"
    return
  }

  panic("expected a refusal")
}

test "a fraction that isn't on the dial is named as it was given" {
  _ = Weight(6, -4) catch e {
    expect e == InvalidWeight { numerator: 6, denominator: -4 }
    expect "{e}" == "6/-4 isn't a fraction from 0 to 1 with a positive denominator"
    return
  }

  panic("expected a refusal")
}

// A buyer has a slider for each score, and can pull both down to 0.
fn order_for_sliders(first: u64, second: u64) -> List<Size> {
  rankdial.rank([1, 2], n => n, n => -n).order_at(Weight.from_parts(first, second))
}

test "a mix with no part of either score is refused" {
  expect order_for_sliders(1, 0) == [1, 0] and order_for_sliders(0, 1) == [0, 1]
  _ = order_for_sliders(0, 0) catch e {
    expect "{e}" == "0/0 isn't a fraction from 0 to 1 with a positive denominator"
    return
  }

  panic("expected a refusal")
}
