part of marking

// No item is there twice, and none misses a stated worst.
spec fn are_screened(remaining: [Entry], first: Scale, second: Scale) -> Bool {
  remaining.all_distinct(entry => entry.index) and every entry in remaining {
    not misses(first, entry.first) and not misses(second, entry.second)
  }
}

// There's a verdict at each item's index, and the list has those with a reason.
spec fn lists_reasons(ruled_out: [RuledOut], verdicts: [RuledOut]) -> Bool {
  ruled_out == verdicts.filter(has_reason)
    and every item, verdict in verdicts { verdict.item == item }
}

// The verdicts that have a reason, once these items are withdrawn.
spec fn listed_after(verdicts: [RuledOut], items: [Int]) -> [RuledOut] {
  verdicts
    .map(each => RuledOut { ..each, withdrawn: each.withdrawn or items.has(each.item) })
    .filter(has_reason)
}

proof fn listed_in_turn(ruled_out: [RuledOut], verdicts: [RuledOut], item: Size) {
  require item < verdicts.size, lists_reasons(ruled_out, verdicts)

  spec next = ruled_out.get(verdicts[..item].filter(has_reason).size)
  claim if has_reason(verdicts[item]) { next == verdicts[item] } else { next?.item != item }
}

// Moving these items from one list to the other gives what screening them all again would.
pub proof fn withdrawal_moves_items(
  scored: [Entry],
  scales: (Scale, Scale)?,
  earlier: [Int],
  items: [Int],
) {
  spec all = earlier + items
  claim remaining_of(scored, scales, all)
    == remaining_after(remaining_of(scored, scales, earlier), items)
  claim ruled_out_of(scored, scales, all)
    == listed_after(verdicts_on(scored, scales, earlier), items)

  if scored.size > 0 {
    withdrawal_moves_items(scored[..scored.size - 1], scales, earlier, items)
  }
}

pub proof fn every_item_is_in_one_list(scored: [Entry], scales: (Scale, Scale)?, withdrawn: [Int]) {
  claim remaining_of(scored, scales, withdrawn).size + ruled_out_of(scored, scales, withdrawn).size
    == scored.size

  if scored.size > 0 {
    every_item_is_in_one_list(scored[..scored.size - 1], scales, withdrawn)
  }
}

pub proof fn screenings_agree(
  scored: [Entry],
  scales: (Scale, Scale)?,
  these: [Int],
  those: [Int],
) {
  require every item: Size { these.has(item) == those.has(item) }
  claim remaining_of(scored, scales, these) == remaining_of(scored, scales, those)
  claim ruled_out_of(scored, scales, these) == ruled_out_of(scored, scales, those)

  if scored.size > 0 {
    screenings_agree(scored[..scored.size - 1], scales, these, those)
  }
}

pub proof fn markings_agree(a: Marking, b: Marking, remaining: [Entry], scales: (Scale, Scale)?) {
  require a.is_for(remaining, scales), b.is_for(remaining, scales)
  claim a.ends == b.ends and a.blended == b.blended
  claim scales is none or a.denominator == b.denominator

  if scales is not none {
    prove a.ends == b.ends
    prove a.denominator == b.denominator
  }
}

proof fn fewer_marks_keep_denominator(n: Int, ends: (Ends?, Ends?), all: [Entry], fewer: [Entry]) {
  require is_least_common_denominator(n, ends, all), every entry in fewer { all.has(entry) }
  claim is_common_denominator(n, ends, fewer)
}

pub proof fn marking_is_within_limit(
  marked: Marking,
  remaining: [Entry],
  scales: (Scale, Scale)?,
  refusal: ScalesTooLong,
) {
  require marked.is_for(remaining, scales)
  claim if scales is some((first, second)) { not refusal.is_for(remaining, first, second) }
}
