part of proved

spec fn are_scores_of(entries: [Entry], items: [Item]) -> Bool {
  entries.size == items.size and every index, entry in entries {
    entry.index == index
      and entry.first == items[index].first
      and entry.second == items[index].second
  }
}

proof fn exact_tie_is_as_sorted(tie: Tie, items: [Item], entries: [Entry], at: Weight) {
  require are_scores_of(entries, items), tie.is_exact(entries, at)
  claim is_as_sorted(tie, items, at)

  prove every weight: Weight {
    at.at_most(weight) or is_sorted_at(tie.before, items, weight)
  } by {
    if not at.at_most(weight) {
      listed_as_sorted(tie.before, items, entries, entries[tie.before[0]], at, weight)
    }
  }

  prove every weight: Weight { weight.at_most(at) or is_sorted_at(tie.after, items, weight) } by {
    if not weight.at_most(at) {
      listed_as_sorted(tie.after, items, entries, entries[tie.before[0]], at, weight)
    }
  }
}

proof fn listed_as_sorted(
  order: [Size],
  items: [Item],
  entries: [Entry],
  member: Entry,
  at: Weight,
  weight: Weight,
) {
  require are_scores_of(entries, items), not (at.at_most(weight) and weight.at_most(at))
  require ties.lists_tie(
    order,
    entries,
    member,
    at,
    if at.at_most(weight) { :just_above } else { :just_below },
  )
  claim is_sorted_at(order, items, weight)

  prove every lower in 0..order.size {
    every upper in 0..lower {
      entries[order[upper]].ranks_above(entries[order[lower]], weight)
    }
  } by {
    tie_only_once(entries[order[upper]], entries[order[lower]], at, weight)
  }
}

proof fn tied_pair_shares_a_blend(tie: Tie, entries: [Entry], at: Weight, a: Size, b: Size) {
  require every index, entry in entries { entry.index == index }
  require tie.is_exact(entries, at), has_pair(tie, a, b)
  claim a < entries.size and b < entries.size and entries[a].blend(at) == entries[b].blend(at)
}

proof fn every_tie_is_found(
  crossings: [Crossing],
  items: [Item],
  entries: [Entry],
  from: Weight,
  to: Weight,
) {
  require are_scores_of(entries, items), ties.are_exact(crossings, entries)
  require ties.has_every_tie(crossings, entries, from, to)
  claim misses_no_tie(crossings, items, from, to)

  prove every weight: Weight {
    every a in 0..items.size {
      every b in 0..items.size {
        if from.at_most(weight) and weight.at_most(to) and cross_at(items[a], items[b], weight) {
          any crossing in crossings {
            crossing.weight.at_most(weight)
              and weight.at_most(crossing.weight)
              and any tie in crossing.ties { has_pair(tie, a, b) }
          }
        }
      }
    }
  } by {
    if crossings.first_where(crossing => crossing.ties.any(tie => has_pair(tie, a, b)))
        is some(found) {
      if found.ties.first_where(tie => has_pair(tie, a, b)) is some(tie) {
        tied_pair_shares_a_blend(tie, entries, found.weight, a, b)
      }

      tie_only_once(entries[a], entries[b], weight, found.weight)
    }
  }
}

proof fn pairs_tie_once(
  crossings: [Crossing],
  items: [Item],
  entries: [Entry],
  from: Weight,
  to: Weight,
) {
  require are_scores_of(entries, items), ties.are_exact(crossings, entries)
  require ties.is_ascending(crossings, from, to), ties.go_top_down(crossings)
  claim reports_no_pair_twice(crossings, items)

  prove every a in 0..items.size {
    every b in 0..items.size {
      every i, one in crossings {
        every j, other in crossings {
          every k, this in one.ties {
            every l, that in other.ties {
              if items[a] != items[b] and has_pair(this, a, b) and has_pair(that, a, b) {
                i == j and k == l
              }
            }
          }
        }
      }
    }
  } by {
    tied_pair_shares_a_blend(this, entries, one.weight, a, b)
    tied_pair_shares_a_blend(that, entries, other.weight, a, b)
    tie_only_once(entries[a], entries[b], one.weight, other.weight)
    if i != j { weights_rise(crossings, from, to, min(i, j), max(i, j)) }
    prove i == j
  }
}

proof fn weights_rise(crossings: [Crossing], from: Weight, to: Weight, low: Int, high: Int) {
  require ties.is_ascending(crossings, from, to), 0 <= low < high < crossings.size
  claim not crossings[high].weight.at_most(crossings[low].weight)
  decreases high

  if low < high - 1 { weights_rise(crossings, from, to, low, high - 1) }
}

proof fn places_agree(items: [Item], entries: [Entry], item: Int, weight: Weight, size: Int) {
  require are_scores_of(entries, items), 0 <= item < items.size, 0 <= size <= items.size
  claim range_list(0, size).count(other => sorts_before(items, other, item, weight))
    == entries[..size].count(other => other.ranks_above(entries[item], weight))

  decreases size

  if size > 0 { places_agree(items, entries, item, weight, size - 1) }
}

proof fn first_place_is_not_dominated(items: [Item], item: Int, weight: Weight) {
  require 0 <= item < items.size
  claim if sorted_place(items, item, weight) == 0 {
    every other in items { not dominates(other, items[item]) }
  }
}

proof fn same_items_after(earlier: [Int], these: [Int], those: [Int]) {
  require every item: Size { these.has(item) == those.has(item) }
  claim every item: Size { (earlier + these).has(item) == (earlier + those).has(item) }
}
