// Says who is among the top few by counting the entries ahead, and shows when that can change.
// This module is only for proofs.
import ../entry {
  Entry, Side, entry_of, has_item, is_numbered, leads_between, position_of, same_weight_same_lead,
  tie_only_once,
}
import ../ties { count_above, lists_tie }
import ../weight { Weight }

// An entry's place in a direct sort, where 0 is the top.
pub spec fn place_of(entries: [Entry], entry: Entry, weight: Weight, side: Side) -> Int {
  entries.count(other => other.is_ahead_of(entry, weight, side))
}

pub spec fn is_top(blended: [Entry], count: Int, item: Int, weight: Weight, side: Side) -> Bool {
  has_item(blended, item) and place_of(blended, entry_of(blended, item), weight, side) < count
}

// Each entry in the first `count` places is ahead of all the rest, or else has the same scores. A
// sweep's order is no better than that, since its turns flip identical items.
pub spec fn is_cut(order: [Entry], count: Size, weight: Weight, side: Side) -> Bool {
  every lower in count..order.size {
    every upper in 0..count { is_level_or_ahead(order[upper], order[lower], weight, side) }
  }
}

pub spec fn is_level_or_ahead(a: Entry, b: Entry, weight: Weight, side: Side) -> Bool {
  if a.blend(weight) != b.blend(weight) { return a.blend(weight) > b.blend(weight) }
  match side {
    :just_below => a.slope() <= b.slope()
    :at => a.slope() == b.slope()
    :just_above => a.slope() >= b.slope()
  }
}

spec fn are_twins(a: Entry, b: Entry) -> Bool { a.first == b.first and a.second == b.second }

pub proof fn sorted_order_shows_places(
  order: [Entry],
  blended: [Entry],
  weight: Weight,
  place: Int,
) {
  require is_permutation(order, blended), 0 <= place < order.size
  require every lower in 0..order.size {
    every upper in 0..lower { order[upper].ranks_above(order[lower], weight) }
  }

  claim place_of(blended, order[place], weight, :at) == place

  prove place_of(order[place..], order[place], weight, :at) == 0
}

pub proof fn same_weight_same_top(
  blended: [Entry],
  count: Int,
  item: Int,
  weight: Weight,
  equal: Weight,
) {
  require weight.at_most(equal), equal.at_most(weight)
  claim is_top(blended, count, item, weight, :at) == is_top(blended, count, item, equal, :at)

  if has_item(blended, item) {
    prove every other in blended {
      other.is_ahead_of(entry_of(blended, item), weight, :at)
        == other.is_ahead_of(entry_of(blended, item), equal, :at)
    } by {
      same_weight_same_lead(other, entry_of(blended, item), weight, equal)
    }
  }
}

// If a tie straddles the cutoff, the top places go to the higher blends and the tie's first items.
pub proof fn tie_decides_top(
  items: [Size],
  blended: [Entry],
  member: Entry,
  weight: Weight,
  side: Side,
  seats: Int,
) {
  require is_numbered(blended),
    lists_tie(items, blended, member, weight, side),
    0 < seats < items.size
  claim every item: Size {
    is_top(blended, count_above(blended, member, weight) + seats, item, weight, side)
      == (items[..seats].has(item)
        or (has_item(blended, item)
          and entry_of(blended, item).blend(weight) > member.blend(weight)))
  }

  start = count_above(blended, member, weight)
  prove every at, item in items {
    place_of(blended, entry_of(blended, item), weight, side) == start + at
  } by {
    place_in_tie(items, blended, member, weight, side, at)
  }

  prove every entry in blended {
    if entry.blend(weight) < member.blend(weight) {
      place_of(blended, entry, weight, side)
        >= place_of(blended, entry_of(blended, items[seats]), weight, side)
    }
  }
}

proof fn place_in_tie(
  items: [Size],
  blended: [Entry],
  member: Entry,
  weight: Weight,
  side: Side,
  at: Int,
) {
  require is_numbered(blended),
    lists_tie(items, blended, member, weight, side),
    0 <= at < items.size
  claim place_of(blended, entry_of(blended, items[at]), weight, side)
    == count_above(blended, member, weight) + at
  decreases at

  entry = entry_of(blended, items[at])
  if at == 0 {
    count_same(
      blended,
      other => other.is_ahead_of(entry, weight, side),
      other => other.blend(weight) > member.blend(weight),
    )
  } else {
    place_in_tie(items, blended, member, weight, side, at - 1)
    previous = entry_of(blended, items[at - 1])
    count_differs_at(
      blended,
      position_of(blended, items[at - 1]),
      other => other.is_ahead_of(entry, weight, side),
      other => other.is_ahead_of(previous, weight, side),
    )
  }
}

// The top few are the same wherever one order is cut rightly.
pub proof fn same_cut_same_top(
  order: [Entry],
  blended: [Entry],
  count: Size,
  one: (Weight, Side),
  other: (Weight, Side),
) {
  require is_permutation(order, blended)
  require is_cut(order, count, one.0, one.1), is_cut(order, count, other.0, other.1)
  claim every item: Size {
    is_top(blended, count, item, one.0, one.1) == is_top(blended, count, item, other.0, other.1)
  }

  prove every place, entry in order {
    (place_of(blended, entry, one.0, one.1) < count)
      == (place_of(blended, entry, other.0, other.1) < count)
  } by {
    cut_decides_top(order, count, place, one.0, one.1)
    cut_decides_top(order, count, place, other.0, other.1)
  }
}

// Whether the entry in a place would be among the top few, once identical items were put back in
// input order.
spec fn is_seated(order: [Entry], count: Size, place: Int) -> Bool {
  if not (0 <= place < order.size) or count >= order.size { return true }
  entry = order[place]
  if not order[count..].any(other => are_twins(other, entry)) { return true }
  if not order[..count].any(other => are_twins(other, entry)) { return false }
  order[..count].count(other => not are_twins(other, entry) or other.index < entry.index)
      + order[count..].count(other => are_twins(other, entry) and other.index < entry.index)
    < count
}

proof fn cut_decides_top(order: [Entry], count: Size, place: Int, weight: Weight, side: Side) {
  require is_cut(order, count, weight, side), 0 <= place < order.size
  claim (place_of(order, order[place], weight, side) < count) == is_seated(order, count, place)

  entry = order[place]
  prove every other in order {
    are_twins(other, entry)
      == (other.blend(weight) == entry.blend(weight) and other.slope() == entry.slope())
  }

  if count < order.size {
    (top, rest) = (order[..count], order[count..])
    prove place_of(order, entry, weight, side)
      == place_of(top, entry, weight, side) + place_of(rest, entry, weight, side)
    if not rest.any(other => are_twins(other, entry)) {
      is_not_ahead_of_itself(top, place, weight, side)
    } else if not top.any(other => are_twins(other, entry)) {
      prove place_of(top, entry, weight, side) == count
    } else {
      count_same(
        top,
        other => other.is_ahead_of(entry, weight, side),
        other => not are_twins(other, entry) or other.index < entry.index,
      )
      count_same(
        rest,
        other => other.is_ahead_of(entry, weight, side),
        other => are_twins(other, entry) and other.index < entry.index,
      )
    }
  }
}

proof fn is_not_ahead_of_itself(entries: [Entry], place: Int, weight: Weight, side: Side) {
  require 0 <= place < entries.size
  claim place_of(entries, entries[place], weight, side) < entries.size
}

// An order that's cut rightly beside two weights is cut rightly between them. That includes an end
// if the side that's known is the outer one.
pub proof fn cut_holds_between(
  order: [Entry],
  count: Size,
  low: (Weight, Side),
  weight: Weight,
  high: (Weight, Side),
) {
  require is_cut(order, count, low.0, low.1), is_cut(order, count, high.0, high.1)
  require low.0.at_most(weight), weight.at_most(high.0), not high.0.at_most(low.0)
  require low.1 is :just_below or not weight.at_most(low.0)
  require high.1 is :just_above or not high.0.at_most(weight)
  claim is_cut(order, count, weight, :at)

  prove every lower in count..order.size {
    every upper in 0..count { is_level_or_ahead(order[upper], order[lower], weight, :at) }
  } by {
    (a, b) = (order[upper], order[lower])
    leads_between(a, b, low.0, weight, high.0)
    if a.blend(weight) == b.blend(weight) {
      tie_only_once(a, b, weight, low.0)
      tie_only_once(a, b, weight, high.0)
    }
  }
}
