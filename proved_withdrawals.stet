// The main promises about withdrawals. Those in proved_scales.stet cover withdrawals too.
part of proved

pub type Pace = one_by_one | at_once

fn withdraw_items(edit ranking: Ranking, items: [Int], pace: Pace) {
  spec start = old ranking
  claim if succeeds { is_after(ranking, start, items) }

  if pace is :at_once {
    ranking = ranking.withdraw_all(items)
    return
  }

  for item in items { ranking = ranking.withdraw(item) }
}

spec fn is_after(ranking: Ranking, start: Ranking, withdrawn: [Int]) -> Bool {
  ranking.scored() == start.scored()
    and ranking.scales() == start.scales()
    and identical(ranking.bounds(), start.bounds())
    and ranking.withdrawn() == start.withdrawn() + withdrawn
    and every item in withdrawn { 0 <= item < start.scored().size }
}

// Without scales, the order is a direct sort of just the other items, under their own indexes.
pub fn order_after_withdrawals(
  items: [Item],
  from: Weight,
  to: Weight,
  withdrawn: [Int],
  pace: Pace,
  weight: Weight,
) -> List<Size> {
  claim if succeeds {
    every item: Size {
      result.has(item) == (item < items.size and not withdrawn.has(item))
    }
  }

  claim if succeeds { is_sorted_at(result, items, weight) }

  var ranking = rankdial.rank(items, item => item.first, item => item.second, from, to)
  withdraw_items(edit ranking, withdrawn, pace)
  prove every item: Size {
    has_item(ranking.blended(), item) == (item < items.size and not withdrawn.has(item))
  }

  prove every entry in ranking.blended() { entry == ranking.scored()[entry.index] }
  ranking.order_at(weight)
}

// Nobody is shown an offer whose supplier has pulled out, anywhere in the answers.
pub fn shows_withdrawn_item(ranking: Ranking, item: Size, count: Size, weight: Weight) -> Bool {
  claim if succeeds and result { not ranking.withdrawn().has(item) }

  prove if has_item(ranking.blended(), item) { not ranking.withdrawn().has(item) }
  ranking.order_at(weight).has(item)
    or ranking.marks().any(marks => marks.item == item)
    or ranking.leaders().any(stay => stay.item == item)
    or (ranking.top_ranges(count).get(item) is some(ranges) and not ranges.is_empty())
    or ranking.crossings()
      .any(crossing => crossing.ties.any(tie => tie.before.has(item) or tie.after.has(item)))
}

// Two buyers who hear of the same withdrawals, in any order and at any pace, rank the same marks.
pub fn ends_up_alike(
  start: Ranking,
  these: [Int],
  those: [Int],
  paces: (Pace, Pace),
) -> ProofOnly<Bool> {
  claim if succeeds and every item: Size { these.has(item) == those.has(item) } { result }

  var a = copy start, b = copy start
  withdraw_items(edit a, these, paces.0)
  withdraw_items(edit b, those, paces.1)
  spec agree =
    a.ruled_out() == b.ruled_out() and a.ends() == b.ends() and a.blended() == b.blended()
  prove if (every item: Size { these.has(item) == those.has(item) }) { agree } by {
    rankdial.withdrawal_order_is_ignored(a, b)
  }

  proof_only(agree)
}

// A buyer who can withdraw some items one by one, in some order, can withdraw them at once.
pub fn is_refused_only_at_once(start: Ranking, these: [Int], those: [Int]) -> Bool {
  proved require every item: Int { these.has(item) == those.has(item) }
  claim if succeeds { not result }

  var reached = copy start
  withdraw_items(edit reached, these, :one_by_one)
  _ = start.withdraw_all(those) catch refusal {
    if refusal is ScalesTooLong(too_long) {
      proof same_items_after(start.withdrawn(), these, those)
      proof rankdial.ranking_is_within_limit(reached, start.withdrawn() + those, too_long)
    }

    return true
  }

  false
}

// A buyer can withdraw any of her items, unless it's one that a fitted scale was fitted to.
pub fn try_to_withdraw(ranking: Ranking, item: Int) {
  claim never panics
  claim if 0 <= item < ranking.scored().size {
    succeeds
      or (has_item(ranking.blended(), item)
        and ranking.scales() is some((first, second))
        and (first is :fitted(_) or second is :fitted(_)))
  }

  _ = ranking.withdraw(item)
}

// The same goes for a list of them.
pub fn try_to_withdraw_all(ranking: Ranking, items: [Int]) {
  claim never panics
  claim if (every item in items { 0 <= item < ranking.scored().size }) {
    succeeds
      or ((any item in items { has_item(ranking.blended(), item) })
        and ranking.scales() is some((first, second))
        and (first is :fitted(_) or second is :fitted(_)))
  }

  _ = ranking.withdraw_all(items)
}
