part of sweep

// The agenda has the right meeting for a place. The last place has nobody below it to meet.
spec fn is_scheduled(meetings: Agenda, order: [Entry], place: Int) -> Bool {
  if not (0 <= place < order.size - 1) { return meetings.due(place) is none }
  order[place].is_caught_at(order[place + 1], meetings.due(place))
}

proof fn no_meeting_is_overdue(meetings: Agenda, order: [Entry], now: Weight, place: Int) {
  require is_ranked(order, now), is_scheduled(meetings, order, place)
  claim if meetings.due(place) is some(weight) {
    now.at_most(weight) and cross_at(order, place, weight)
  }
}

// An order stays right for as long as no neighbors meet.
proof fn holds_until_next_meeting(meetings: Agenda, order: [Entry], now: Weight, later: Weight) {
  require meetings.size == order.size, is_ranked(order, now), now.at_most(later)
  require every place in 0..order.size { is_scheduled(meetings, order, place) }
  require if meetings.soonest() is some(next) { later.at_most(next.weight) }
  claim is_ranked(order, later)

  prove every place in 0..order.size - 1 {
    order[place].blend(later) >= order[place + 1].blend(later)
  } by {
    leads_until_caught(order[place], order[place + 1], meetings.due(place), now, later)
  }
}

// Neighbors that tie with no meeting to come have already passed each other.
proof fn ties_without_meetings_are_turned(
  meetings: Agenda,
  order: [Entry],
  weight: Weight,
  count: Int,
) {
  require 0 <= count <= order.size, is_ranked(order, weight)
  require every place in 0..order.size { is_scheduled(meetings, order, place) }
  require every place in 0..count - 1 {
    if meetings.due(place) is some(due) { not due.at_most(weight) }
  }

  claim every lower in 0..count {
    every upper in 0..lower {
      if order[upper].blend(weight) == order[lower].blend(weight) {
        order[upper].slope() >= order[lower].slope()
      }
    }
  }

  decreases count

  if count >= 2 {
    ties_without_meetings_are_turned(meetings, order, weight, count - 1)
    caught_where_tied(order[count - 2], order[count - 1], meetings.due(count - 2), weight)
  }
}

// The soonest meeting is at a higher weight than the last turn, or else further down.
proof fn next_tie_is_unturned(
  meetings: Agenda,
  order: [Entry],
  now: Weight,
  done: Int,
  turn: Turn,
) {
  require meetings.size == order.size, is_turned_above(order, now, done), now.at_most(turn.weight)
  require every place in 0..order.size { is_scheduled(meetings, order, place) }
  require is_ranked(order, turn.weight), is_whole_tie(order, turn)
  require meetings.soonest() is some(next)
    and identical(next.weight, turn.weight)
    and turn.start <= next.place < turn.end - 1
    and cross_at(order, next.place, turn.weight)

  claim is_next_turn(order, turn)
  claim if turn.weight.at_most(now) { done <= turn.start }

  ties_without_meetings_are_turned(meetings, order, turn.weight, turn.start)
  if turn.weight.at_most(now) {
    same_weight_same_turns(order, now, turn.weight, done)
  } else {
    later_ties_are_unturned(order, now, turn.weight)
  }
}

pub proof fn same_weight_same_turns(order: [Entry], weight: Weight, equal: Weight, place: Int) {
  require is_turned_above(order, weight, place), weight.at_most(equal), equal.at_most(weight)
  claim is_turned_above(order, equal, place)

  prove every lower in 0..order.size {
    every upper in 0..lower {
      (order[upper].blend(equal) - order[lower].blend(equal)).sign()
        == (order[upper].blend(weight) - order[lower].blend(weight)).sign()
    }
  } by {
    same_weight_same_lead(order[upper], order[lower], weight, equal)
  }
}

proof fn later_ties_are_unturned(order: [Entry], now: Weight, later: Weight) {
  require is_ranked(order, now), is_ranked(order, later), not later.at_most(now)
  claim is_turned_above(order, later, 0)

  prove every lower in 0..order.size {
    every upper in 0..lower {
      if order[upper].slope() > order[lower].slope() {
        order[upper].blend(later) > order[lower].blend(later)
      }
    }
  } by {
    steeper_keeps_lead(order[upper], order[lower], now, later)
  }
}

pub proof fn turning_a_tie_keeps_rank(order: [Entry], turn: Turn) {
  require is_next_turn(order, turn)
  claim is_turned_above(turned(order, turn), turn.weight, turn.end)
  claim is_whole_tie(turned(order, turn), turn)
}

// A tie can't be turned twice at one weight.
pub proof fn turns_go_down(order: [Entry], now: Weight, done: Int, turn: Turn) {
  require is_turned_above(order, now, done), now.at_most(turn.weight), is_next_turn(order, turn)
  claim if turn.weight.at_most(now) { done <= turn.start }

  if turn.weight.at_most(now) { same_weight_same_turns(order, now, turn.weight, done) }
}

proof fn sweep_runs_forward(first_order: [Entry], from: Weight, turns: [Turn], to: Weight) {
  require is_sweep(first_order, from, turns, to)
  claim from.at_most(to)

  if turns.last() is some(last) {
    sweep_runs_forward(first_order, from, turns[..turns.size - 1], last.weight)
  }
}

pub proof fn sweep_prefix(
  first_order: [Entry],
  from: Weight,
  turns: [Turn],
  to: Weight,
  count: Int,
) {
  require is_sweep(first_order, from, turns, to), 0 <= count < turns.size
  claim is_sweep(first_order, from, turns[..count], turns[count].weight)
  claim is_next_turn(replayed(first_order, turns[..count]), turns[count])
  claim from.at_most(turns[count].weight) and turns[count].weight.at_most(to)

  last = turns.size - 1
  if count < last {
    sweep_prefix(first_order, from, turns[..last], turns[last].weight, count)
  }

  sweep_runs_forward(first_order, from, turns[..count], turns[count].weight)
}

pub proof fn turns_fit(first_order: [Entry], from: Weight, turns: [Turn], to: Weight) {
  require is_sweep(first_order, from, turns, to)
  claim every turn in turns { turn.end <= first_order.size }
}

// The order after some turns is right at any weight up to the next turn.
pub proof fn ranked_between_turns(
  first_order: [Entry],
  from: Weight,
  turns: [Turn],
  to: Weight,
  count: Int,
  weight: Weight,
) {
  require is_sweep(first_order, from, turns, to), 0 <= count <= turns.size
  require reached(from, turns[..count]).at_most(weight)
  require weight.at_most(turns.get(count)?.weight else to)
  claim is_ranked(replayed(first_order, turns[..count]), weight)

  if count < turns.size { sweep_prefix(first_order, from, turns, to, count) }
  order = replayed(first_order, turns[..count])
  (low, high) = (reached(from, turns[..count]), turns.get(count)?.weight else to)
  prove every place in 0..order.size - 1 {
    order[place].blend(weight) >= order[place + 1].blend(weight)
  } by {
    leads_between(order[place], order[place + 1], low, weight, high)
  }
}

pub proof fn replay_keeps_entries(first_order: [Entry], turns: [Turn]) {
  claim is_permutation(replayed(first_order, turns), first_order)

  if turns.last() is some(last) { replay_keeps_entries(first_order, turns[..turns.size - 1]) }
}
