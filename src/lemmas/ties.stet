part of ties

// Each entry has met every one that has passed it since the start.
spec fn accounts_for(crossings: [Crossing], order: [Entry], from: Weight) -> Bool {
  every lower in 0..order.size {
    every upper in 0..lower {
      arrives_no_lower(order[upper], order[lower], from)
        or meet(crossings, order[lower].index, order[upper].index)
    }
  }
}

spec fn arrives_no_lower(a: Entry, b: Entry, weight: Weight) -> Bool {
  a.blend(weight) > b.blend(weight)
    or (a.blend(weight) == b.blend(weight) and a.slope() <= b.slope())
}

spec fn keeps_meetings(earlier: [Crossing], later: [Crossing]) -> Bool {
  every a: Size {
    every b: Size {
      if meet(earlier, a, b) { meet(later, a, b) }
    }
  }
}

// An order has each blended entry, once.
pub proof fn order_has_each_entry(order: [Entry], blended: [Entry]) {
  require is_numbered(blended), is_permutation(order, blended)
  claim every entry in order {
    has_item(blended, entry.index) and entry_of(blended, entry.index) == entry
  }

  claim every entry in blended { order.has(entry) }
  claim order.all_distinct(entry => entry.index)
}

pub proof fn sorting_lists_a_tie(
  sorted: [Entry],
  order: [Entry],
  turn: Turn,
  blended: [Entry],
  side: Side,
) {
  require is_numbered(blended), is_permutation(order, blended), is_whole_tie(order, turn)
  require is_permutation(sorted, order[turn.start..turn.end])
  require every lower in 0..sorted.size {
    every upper in 0..lower {
      not sorted[lower].is_ahead_of(sorted[upper], turn.weight, side)
    }
  }

  claim lists_tie(sorted.map(entry => entry.index), blended, order[turn.start], turn.weight, side)

  permutation_distinct(sorted, order[turn.start..turn.end], entry => entry.index)
}

pub proof fn tie_starts_below_higher_blends(order: [Entry], turn: Turn, blended: [Entry]) {
  require is_permutation(order, blended), is_whole_tie(order, turn)
  claim count_above(blended, order[turn.start], turn.weight) == turn.start

  member = order[turn.start]
  prove count_above(order[..turn.start], member, turn.weight) == turn.start
}

proof fn described_tie_is_exact(tie: Tie, order: [Entry], turn: Turn, blended: [Entry]) {
  require is_numbered(blended), is_permutation(order, blended), is_next_turn(order, turn)
  require tie.place == turn.start
  require lists_tie(tie.before, blended, order[turn.start], turn.weight, :just_below)
  require lists_tie(tie.after, blended, order[turn.start], turn.weight, :just_above)
  claim tie.is_exact(blended, turn.weight)
  claim every place in turn.start..turn.end { tie.before.has(order[place].index) }

  order_has_each_entry(order, blended)
  tie_starts_below_higher_blends(order, turn, blended)
}

proof fn equal_weights_tie_alike(tie: Tie, blended: [Entry], weight: Weight, equal: Weight) {
  require tie.is_exact(blended, weight), weight.at_most(equal), equal.at_most(weight)
  claim tie.is_exact(blended, equal)

  first = entry_of(blended, tie.before[0])
  prove every entry in blended {
    (entry.blend(weight) > first.blend(weight)) == (entry.blend(equal) > first.blend(equal))
      and (entry.blend(weight) == first.blend(weight)) == (entry.blend(equal) == first.blend(equal))
  } by {
    same_weight_same_lead(entry, first, weight, equal)
  }
}

// A turn only changes the order of pairs that are both in its tie.
proof fn turn_is_accounted_for(
  earlier: [Crossing],
  later: [Crossing],
  order: [Entry],
  turn: Turn,
  from: Weight,
) {
  require accounts_for(earlier, order, from), keeps_meetings(earlier, later), turn.end <= order.size
  require every a in turn.start..turn.end {
    every b in turn.start..turn.end { meet(later, order[a].index, order[b].index) }
  }

  claim accounts_for(later, turned(order, turn), from)
}

// Of two entries that tie in the range, the steeper one starts below and ends above.
proof fn last_order_shows_every_tie(timeline: Timeline, crossings: [Crossing]) {
  require accounts_for(crossings, replayed(timeline.first_order, timeline.turns), timeline.from)
  claim has_every_tie(crossings, timeline.blended, timeline.from, timeline.to)

  sweep.replay_keeps_entries(timeline.first_order, timeline.turns)
  order = replayed(timeline.first_order, timeline.turns)
  permutation_has_same_items(order, timeline.blended)
  prove every weight: Weight {
    every lower in 0..order.size {
      every upper in 0..lower {
        if timeline.from.at_most(weight)
            and weight.at_most(timeline.to)
            and order[upper].blend(weight) == order[lower].blend(weight)
            and order[upper].slope() != order[lower].slope() {
          meet(crossings, order[lower].index, order[upper].index)
        }
      }
    }
  } by {
    if order[upper].slope() > order[lower].slope() {
      steeper_keeps_lead(order[upper], order[lower], timeline.from, weight)
    } else {
      steeper_keeps_lead(order[lower], order[upper], weight, timeline.to)
    }
  }
}
