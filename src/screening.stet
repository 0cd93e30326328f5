// Keeps the list of items that are ruled out, by missing a stated worst or by being withdrawn.
import ./entry { Entry }
import ./scale { Scale, has_equal_ends, misses, rules_out }
import ./withdrawal { Withdrawal, remaining_after }

part lemmas/screening

// An item, which of its scores are worse than a stated worst, and whether it was withdrawn. At
// least one of the three is true.
pub data RuledOut { item: Size, by_first: Bool, by_second: Bool, withdrawn: Bool = false }

// Every ranking has one, with scales or without. For the proofs, it also has what the caller gave.
pub type Screening {
  pub readonly item_count: Size,
  pub readonly ruled_out: List<RuledOut>,
  pub readonly scored: ProofOnly<List<Entry>>,
  pub readonly scales: ProofOnly<(Scale, Scale)?>,
  pub readonly withdrawn: ProofOnly<List<Int>> = proof_only([]),
}
  claim @item_count == @scored.size and every index, entry in @scored { entry.index == index }
  claim @ruled_out == ruled_out_of(@scored, @scales, @withdrawn)

pub fn Screening.without_scales(scored: [Entry]) -> Screening {
  proved require every index, entry in scored { entry.index == index }
  claim result.scored == scored and result.scales is none and result.withdrawn.size == 0
  claim result.remaining() == scored

  Screening {
    item_count: scored.size,
    ruled_out: [],
    scored: proof_only(scored),
    scales: proof_only(none),
  }
}

// Also returns the entries that remain.
pub fn Screening.on_scales(scored: [Entry], scales: (Scale, Scale)) -> (Screening, List<Entry>) {
  proved require every index, entry in scored { entry.index == index }
  proved require not has_equal_ends(scales.0) and not has_equal_ends(scales.1)
  claim result.0.scored == scored and result.0.scales == scales and result.0.withdrawn.size == 0
  claim result.1 == result.0.remaining() and are_screened(result.1, scales)
  claim result.1.size + result.0.ruled_out.size == scored.size

  var remaining = List<Entry>(), ruled_out = List<RuledOut>()
  for entry in scored {
    (by_first, by_second) = (rules_out(scales.0, entry.first), rules_out(scales.1, entry.second))
    if by_first or by_second {
      ruled_out.push(RuledOut { item: entry.index, by_first, by_second })
    } else {
      remaining.push(entry)
    }
  }

  screening = Screening {
    item_count: scored.size,
    ruled_out,
    scored: proof_only(scored),
    scales: proof_only(scales),
  }

  (screening, remaining)
}

// Merges the withdrawn items into the list, where each keeps any reasons that it had.
pub fn Screening.after(self, withdrawal: Withdrawal) -> Screening {
  proved require withdrawal.flags.size == @item_count
  claim result.scored == @scored and result.scales == @scales
  claim result.withdrawn == @withdrawn + withdrawal.items
  claim result.remaining() == remaining_after(@remaining(), withdrawal.items)
  claim result.remaining().size + result.ruled_out.size == @item_count

  spec withdrawn = @withdrawn + withdrawal.items
  var ruled_out = List<RuledOut>(), next: Size = 0
  for item, is_withdrawn in withdrawal.flags {
    invariant ruled_out == ruled_out_of(@scored[..item], @scales, withdrawn)
    invariant next == ruled_out_of(@scored[..item], @scales, @withdrawn).size

    proof listed_in_turn(self, item)
    if @ruled_out.get(next) is some(out) and out.item == item {
      ruled_out.push(RuledOut { ..out, withdrawn: out.withdrawn or is_withdrawn })
      next += 1
    } else if is_withdrawn {
      ruled_out.push(RuledOut { item, by_first: false, by_second: false, withdrawn: true })
    }
  }

  proof withdrawals_add_up(@scored, @scales, @withdrawn, withdrawal.items)
  proof every_item_is_in_one_list(@scored, @scales, withdrawn)
  Screening { ..self, ruled_out, withdrawn: proof_only(withdrawn) }
}

pub spec fn Screening.remaining(self) -> [Entry] { remaining_of(@scored, @scales, @withdrawn) }

pub spec fn remaining_of(scored: [Entry], scales: (Scale, Scale)?, withdrawn: [Int]) -> [Entry] {
  scored.filter(entry => why_ruled_out(entry, scales, withdrawn) is none)
}

pub spec fn ruled_out_of(scored: [Entry], scales: (Scale, Scale)?, withdrawn: [Int]) -> [RuledOut] {
  scored.filter_map(entry => why_ruled_out(entry, scales, withdrawn))
}

// Returns none if the item remains.
spec fn why_ruled_out(entry: Entry, scales: (Scale, Scale)?, withdrawn: [Int]) -> RuledOut? {
  by_first = scales is some((first, _)) and misses(first, entry.first)
  by_second = scales is some((_, second)) and misses(second, entry.second)
  if not (by_first or by_second or withdrawn.has(entry.index)) { return none }
  RuledOut { item: entry.index, by_first, by_second, withdrawn: withdrawn.has(entry.index) }
}

// No item is there twice, and none misses a stated worst.
pub spec fn are_screened(remaining: [Entry], scales: (Scale, Scale)) -> Bool {
  remaining.all_distinct(entry => entry.index) and every entry in remaining {
    not misses(scales.0, entry.first) and not misses(scales.1, entry.second)
  }
}
