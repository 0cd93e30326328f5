// The package's main promises, stated as a caller would, in plain arithmetic on the caller's own
// items. This module is only here for its proofs. Those about scales and withdrawals are in its
// two other files.
import ./rankdial { Crossing, Ends, Entry, Ranking, Scale, ScalesTooLong, Tie, Weight }
import ./src/entry { entry_of, has_item, leads_between, steeper_keeps_lead, tie_only_once }
import ./src/scale { gain, is_mark, misses, span }
import ./src/ties
import ./src/top

part proved_scales, proved_withdrawals, src/lemmas/proved, src/lemmas/proved_scales

pub data Item { first: Int, second: Int }

spec fn blend(item: Item, weight: Weight) -> Int {
  weight.first_parts() * item.first + weight.second_parts() * item.second
}

// Whether a stable sort by blend, highest first, puts item a before item b.
spec fn sorts_before(items: [Item], a: Int, b: Int, weight: Weight) -> Bool {
  (some(x), some(y)) = (items.get(a), items.get(b)) else return false
  blend(x, weight) > blend(y, weight) or (blend(x, weight) == blend(y, weight) and a < b)
}

pub fn reported_order(items: [Item], from: Weight, to: Weight, weight: Weight) -> List<Size> {
  claim succeeds == (from.at_most(weight) and weight.at_most(to))

  // It's the order of a direct sort.
  claim if succeeds {
    result.size == items.size and every item in result { item < items.size }
  }

  claim if succeeds {
    every lower in 0..result.size {
      every upper in 0..lower { sorts_before(items, result[upper], result[lower], weight) }
    }
  }

  // Identical items keep their input order.
  claim if succeeds {
    every lower in 0..result.size {
      every upper in 0..lower {
        if items[result[upper]] == items[result[lower]] { result[upper] < result[lower] }
      }
    }
  }

  // Nobody is shown an item above one that beats it on both scores.
  claim if succeeds {
    every lower in 0..result.size {
      every upper in 0..lower { not dominates(items[result[lower]], items[result[upper]]) }
    }
  }

  rankdial.rank(items, item => item.first, item => item.second, from, to).order_at(weight)
}

spec fn dominates(a: Item, b: Item) -> Bool { a.first > b.first and a.second > b.second }

// A pair that's in the same order at two weights hasn't reversed and then reversed back.
pub proof fn a_pair_reverses_at_most_once(
  items: [Item],
  a: Size,
  b: Size,
  low: Weight,
  middle: Weight,
  high: Weight,
) {
  require low.at_most(middle), middle.at_most(high)
  require sorts_before(items, a, b, low), sorts_before(items, a, b, high)
  claim sorts_before(items, a, b, middle)

  x = Entry { index: a, first: items[a].first, second: items[a].second }
  y = Entry { index: b, first: items[b].first, second: items[b].second }
  leads_between(x, y, low, middle, high)
}

pub fn reported_crossings(items: [Item], from: Weight, to: Weight) -> List<Crossing> {
  claim succeeds == from.at_most(to)
  claim if succeeds { are_as_sorted(result, items) }
  claim if succeeds { misses_no_tie(result, items, from, to) }
  claim if succeeds { reports_no_pair_twice(result, items) }

  ranking = rankdial.rank(items, item => item.first, item => item.second, from, to)
  crossings = ranking.crossings()
  prove every crossing in crossings {
    every tie in crossing.ties { is_as_sorted(tie, items, crossing.weight) }
  } by {
    exact_tie_is_as_sorted(tie, items, ranking.scored(), crossing.weight)
  }

  proof pairs_tie_once(crossings, items, ranking.scored(), from, to)
  proof every_tie_is_found(crossings, items, ranking.scored(), from, to)
  crossings
}

spec fn are_as_sorted(crossings: [Crossing], items: [Item]) -> Bool {
  every crossing in crossings {
    every tie in crossing.ties { is_as_sorted(tie, items, crossing.weight) }
  }
}

// A tie has all the items with one blend, and starts below those with a higher one. `before` is how
// a direct sort orders them at every lower weight, and `after` at every higher one.
spec fn is_as_sorted(tie: Tie, items: [Item], at: Weight) -> Bool {
  first = tie.before.first() else return false
  member = items.get(first) else return false
  (every index in tie.before + tie.after { index < items.size })
    and (every index, item in items {
      is_tied = blend(item, at) == blend(member, at)
      tie.before.has(index) == is_tied and tie.after.has(index) == is_tied
    })
    and tie.place == items.count(item => blend(item, at) > blend(member, at))
    and every weight: Weight {
      (at.at_most(weight) or is_sorted_at(tie.before, items, weight))
        and (weight.at_most(at) or is_sorted_at(tie.after, items, weight))
    }
}

spec fn is_sorted_at(order: [Size], items: [Item], weight: Weight) -> Bool {
  every lower in 0..order.size {
    every upper in 0..lower { sorts_before(items, order[upper], order[lower], weight) }
  }
}

// Items that differ, and tie at a weight in the range, are in one tie of the crossing at that
// weight.
spec fn misses_no_tie(crossings: [Crossing], items: [Item], from: Weight, to: Weight) -> Bool {
  every weight: Weight {
    every a in 0..items.size {
      every b in 0..items.size {
        if from.at_most(weight) and weight.at_most(to) and cross_at(items[a], items[b], weight) {
          any crossing in crossings {
            crossing.weight.at_most(weight)
              and weight.at_most(crossing.weight)
              and any tie in crossing.ties { has_pair(tie, a, b) }
          }
        }
      }
    }
  }
}

// If two ties have the same pair of different items, they're the same tie of the same crossing.
spec fn reports_no_pair_twice(crossings: [Crossing], items: [Item]) -> Bool {
  every a in 0..items.size {
    every b in 0..items.size {
      every i, one in crossings {
        every j, other in crossings {
          every k, this in one.ties {
            every l, that in other.ties {
              if items[a] != items[b] and has_pair(this, a, b) and has_pair(that, a, b) {
                i == j and k == l
              }
            }
          }
        }
      }
    }
  }
}

spec fn cross_at(a: Item, b: Item, weight: Weight) -> Bool {
  a != b and blend(a, weight) == blend(b, weight)
}

spec fn has_pair(tie: Tie, a: Size, b: Size) -> Bool { tie.before.has(a) and tie.before.has(b) }

// Looks up a weight in an item's ranges.
pub fn is_reported_in_top(
  items: [Item],
  from: Weight,
  to: Weight,
  count: Size,
  item: Size,
  weight: Weight,
) -> Bool {
  require item < items.size
  claim succeeds == from.at_most(to)
  claim if succeeds {
    result
      == (from.at_most(weight) and weight.at_most(to) and sorted_place(items, item, weight) < count)
  }

  ranking = rankdial.rank(items, each => each.first, each => each.second, from, to)
  proof places_agree(items, ranking.scored(), item, weight, items.size)
  ranking.top_ranges(count)[item].any(range => range.has(weight))
}

// Looks for an item among the leaders at a weight.
pub fn is_reported_as_leader(
  items: [Item],
  from: Weight,
  to: Weight,
  item: Size,
  weight: Weight,
) -> Bool {
  require item < items.size
  claim succeeds == from.at_most(to)
  claim if succeeds {
    result
      == (from.at_most(weight) and weight.at_most(to) and sorted_place(items, item, weight) == 0)
  }

  // Nobody is told that an item leads when another beats it on both scores.
  claim if succeeds and result {
    every other in items { not dominates(other, items[item]) }
  }

  ranking = rankdial.rank(items, each => each.first, each => each.second, from, to)
  proof places_agree(items, ranking.scored(), item, weight, items.size)
  proof first_place_is_not_dominated(items, item, weight)
  leaders = ranking.leaders()
  prove top.has_stay_at(leaders, item, weight) == ranking.is_among_top(item, 1, weight)
  leaders.any(stay => stay.item == item and stay.range.has(weight))
}

// How many items a direct sort puts before this one.
spec fn sorted_place(items: [Item], item: Int, weight: Weight) -> Int {
  range_list(0, items.size).count(other => sorts_before(items, other, item, weight))
}

// Makes a weight in each way that a caller can, and uses it in every call. The package's
// `must not panic` takes a `require` as met, so this shows that there's none for a caller to break.
pub fn every_call(items: [Item], fraction: (Int, Int), parts: (u64, u64), count: Size) -> Text {
  claim never panics

  (from, to) = (Weight(fraction.0, fraction.1), Weight.from_parts(parts.0, parts.1))
  ranking = rankdial.rank(items, item => item.first, item => item.second, from, to)
  _ = (ranking.bounds(), ranking.order_at(to), ranking.top_ranges(count))
  _ = ranking.leaders().any(stay => stay.range.has(to))
  _ = (from == to, from.is_below(to), to.fraction(), to.to_float())
  "{Weight.zero()} {Weight.one()} {ranking.leaders()} {ranking.crossings()}"
}
