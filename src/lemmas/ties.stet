part of ties

// Each entry has met every one that has passed it since the start.
spec fn accounts_for(crossings: [Crossing], order: [Entry], from: Weight) -> Bool {
  every lower in 0..order.size {
    every upper in 0..lower {
      order[upper].blend(from) >= order[lower].blend(from)
        or meet(crossings, order[lower].index, order[upper].index)
    }
  }
}

spec fn keeps_meetings(earlier: [Crossing], later: [Crossing]) -> Bool {
  every a: Size {
    every b: Size {
      if meet(earlier, a, b) { meet(later, a, b) }
    }
  }
}

proof fn next_turn_is_a_tie(timeline: Timeline, at: Int, crossings: [Crossing]) {
  require 0 <= at < timeline.turns.size

  spec turn = timeline.turns[at]
  spec order = replayed(timeline.first_order, timeline.turns[..at])
  spec since = reached(timeline.from, timeline.turns[..at])
  claim timeline.from.at_most(turn.weight) and turn.weight.at_most(timeline.to)
  claim if crossings.last() is some(last) and last.weight.at_most(since) {
    last.weight.at_most(turn.weight)
  }

  claim every entry in order {
    entry.index < timeline.input.size and timeline.input[entry.index] == entry
  }

  claim turn.end <= order.size and every entry in order[turn.start..turn.end] {
    entry.blend(turn.weight) == order[turn.start].blend(turn.weight)
  }

  claim is_next_turn(order, turn)

  sweep.sweep_prefix(timeline.first_order, timeline.from, timeline.turns, timeline.to, at)
  sweep.replay_keeps_entries(timeline.first_order, timeline.turns[..at])
  permutation_has_same_items(order, timeline.input)
}

proof fn equal_weights_tie_alike(tie: Tie, input: [Entry], weight: Weight, equal: Weight) {
  require tie.is_exact(input, weight), weight.at_most(equal), equal.at_most(weight)
  claim tie.is_exact(input, equal)

  prove every a in tie.before {
    every b in tie.before { input[a].blend(equal) >= input[b].blend(equal) }
  } by {
    leads_between(input[a], input[b], weight, equal, weight)
  }
}

// A turn only changes the order of pairs that are both in its tie.
proof fn turn_is_accounted_for(
  earlier: [Crossing],
  later: [Crossing],
  order: [Entry],
  turn: Turn,
  from: Weight,
) {
  require accounts_for(earlier, order, from), keeps_meetings(earlier, later), turn.end <= order.size
  require every a in turn.start..turn.end {
    every b in turn.start..turn.end { meet(later, order[a].index, order[b].index) }
  }

  claim accounts_for(later, turned(order, turn), from)
}

proof fn last_order_shows_every_reversal(timeline: Timeline, crossings: [Crossing]) {
  require accounts_for(crossings, replayed(timeline.first_order, timeline.turns), timeline.from)
  claim has_every_reversal(crossings, timeline.input, timeline.from, timeline.to)

  sweep.replay_keeps_entries(timeline.first_order, timeline.turns)
}
