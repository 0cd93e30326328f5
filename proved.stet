// The package's main promises, stated as a caller would, in plain arithmetic on the caller's own
// items. This file is only here for its proofs.
import ./rankdial { Entry, Weight }
import ./src/entry { leads_between }

pub data Item { first: Int, second: Int }

spec fn blend(item: Item, weight: Weight) -> Int {
  weight.first_parts() * item.first + weight.second_parts() * item.second
}

// Whether a stable sort by blend, highest first, puts item a before item b.
spec fn sorts_before(items: [Item], a: Int, b: Int, weight: Weight) -> Bool {
  (some(x), some(y)) = (items.get(a), items.get(b)) else return false
  blend(x, weight) > blend(y, weight) or (blend(x, weight) == blend(y, weight) and a < b)
}

pub fn reported_order(items: [Item], from: Weight, to: Weight, weight: Weight) -> List<Size> {
  claim succeeds == (from.at_most(weight) and weight.at_most(to))

  // It's the order of a direct sort.
  claim if succeeds {
    result.size == items.size and every item in result { item < items.size }
  }

  claim if succeeds {
    every lower in 0..result.size {
      every upper in 0..lower { sorts_before(items, result[upper], result[lower], weight) }
    }
  }

  // Identical items keep their input order.
  claim if succeeds {
    every lower in 0..result.size {
      every upper in 0..lower {
        if items[result[upper]] == items[result[lower]] { result[upper] < result[lower] }
      }
    }
  }

  // Nobody is shown an item above one that beats it on both scores.
  claim if succeeds {
    every lower in 0..result.size {
      every upper in 0..lower { not dominates(items[result[lower]], items[result[upper]]) }
    }
  }

  rankdial.rank(items, item => item.first, item => item.second, from, to).order_at(weight)
}

spec fn dominates(a: Item, b: Item) -> Bool { a.first > b.first and a.second > b.second }

// A pair that's in the same order at two weights hasn't reversed and then reversed back.
pub proof fn a_pair_reverses_at_most_once(
  items: [Item],
  a: Size,
  b: Size,
  low: Weight,
  middle: Weight,
  high: Weight,
) {
  require low.at_most(middle), middle.at_most(high)
  require sorts_before(items, a, b, low), sorts_before(items, a, b, high)
  claim sorts_before(items, a, b, middle)

  x = Entry { index: a, first: items[a].first, second: items[a].second }
  y = Entry { index: b, first: items[b].first, second: items[b].second }
  leads_between(x, y, low, middle, high)
}
