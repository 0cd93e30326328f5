part of screening

// A walk over the items, in input order, comes to each one that's ruled out just as the list does.
proof fn listed_in_turn(screening: Screening, item: Size) {
  require item < screening.item_count

  spec (scored, scales, withdrawn) = (screening.scored, screening.scales, screening.withdrawn)
  spec next = screening.ruled_out.get(ruled_out_of(scored[..item], scales, withdrawn).size)
  claim if why_ruled_out(scored[item], scales, withdrawn) is some(out) {
    next == out
  } else {
    next?.item != item
  }
}

// Leaving more items out of those that remain gives what screening them all again would.
proof fn withdrawals_add_up(
  scored: [Entry],
  scales: (Scale, Scale)?,
  earlier: [Int],
  later: [Int],
) {
  claim remaining_of(scored, scales, earlier + later)
    == remaining_after(remaining_of(scored, scales, earlier), later)

  if scored.size > 0 {
    withdrawals_add_up(scored[..scored.size - 1], scales, earlier, later)
  }
}

proof fn every_item_is_in_one_list(scored: [Entry], scales: (Scale, Scale)?, withdrawn: [Int]) {
  claim remaining_of(scored, scales, withdrawn).size + ruled_out_of(scored, scales, withdrawn).size
    == scored.size

  if scored.size > 0 {
    every_item_is_in_one_list(scored[..scored.size - 1], scales, withdrawn)
  }
}

pub proof fn screenings_agree(
  scored: [Entry],
  scales: (Scale, Scale)?,
  these: [Int],
  those: [Int],
) {
  require every item: Size { these.has(item) == those.has(item) }
  claim remaining_of(scored, scales, these) == remaining_of(scored, scales, those)
  claim ruled_out_of(scored, scales, these) == ruled_out_of(scored, scales, those)

  if scored.size > 0 {
    screenings_agree(scored[..scored.size - 1], scales, these, those)
  }
}
