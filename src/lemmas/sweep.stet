part of sweep

// The agenda has the right meeting for a place. The last place has nobody below it to meet.
spec fn is_scheduled(meetings: Agenda, order: [Entry], place: Int) -> Bool {
  if not (0 <= place < order.size - 1) { return meetings.due(place) is none }
  order[place].is_caught_at(order[place + 1], meetings.due(place))
}

proof fn no_meeting_is_overdue(meetings: Agenda, order: [Entry], now: Weight, place: Int) {
  require is_ranked(order, now), is_scheduled(meetings, order, place)
  claim if meetings.due(place) is some(weight) {
    now.at_most(weight) and cross_at(order, place, weight)
  }
}

// An order stays right for as long as no neighbors meet.
proof fn holds_until_next_meeting(meetings: Agenda, order: [Entry], now: Weight, later: Weight) {
  require meetings.size == order.size, is_ranked(order, now), now.at_most(later)
  require every place in 0..order.size { is_scheduled(meetings, order, place) }
  require if meetings.soonest() is some(next) { later.at_most(next.weight) }
  claim is_ranked(order, later)

  prove every place in 0..order.size - 1 {
    order[place].blend(later) >= order[place + 1].blend(later)
  } by {
    leads_until_caught(order[place], order[place + 1], meetings.due(place), now, later)
  }
}

proof fn turning_a_tie_keeps_rank(order: [Entry], turn: Turn) {
  require is_ranked(order, turn.weight), is_tie(order, turn)
  claim is_ranked(turned(order, turn), turn.weight)
}

proof fn sweep_runs_forward(first_order: [Entry], from: Weight, turns: [Turn], to: Weight) {
  require is_sweep(first_order, from, turns, to)
  claim from.at_most(to)

  if turns.last() is some(last) {
    sweep_runs_forward(first_order, from, turns[..turns.size - 1], last.weight)
  }
}

pub proof fn sweep_prefix(
  first_order: [Entry],
  from: Weight,
  turns: [Turn],
  to: Weight,
  count: Int,
) {
  require is_sweep(first_order, from, turns, to), 0 <= count < turns.size
  claim is_sweep(first_order, from, turns[..count], turns[count].weight)
  claim is_tie(replayed(first_order, turns[..count]), turns[count])
  claim from.at_most(turns[count].weight) and turns[count].weight.at_most(to)

  last = turns.size - 1
  if count < last {
    sweep_prefix(first_order, from, turns[..last], turns[last].weight, count)
  }

  sweep_runs_forward(first_order, from, turns[..count], turns[count].weight)
}

// The order after some turns is right at any weight up to the next turn.
pub proof fn ranked_between_turns(
  first_order: [Entry],
  from: Weight,
  turns: [Turn],
  to: Weight,
  count: Int,
  weight: Weight,
) {
  require is_sweep(first_order, from, turns, to), 0 <= count <= turns.size
  require reached(from, turns[..count]).at_most(weight)
  require weight.at_most(turns.get(count)?.weight else to)
  claim is_ranked(replayed(first_order, turns[..count]), weight)

  if count < turns.size { sweep_prefix(first_order, from, turns, to, count) }
  order = replayed(first_order, turns[..count])
  (low, high) = (reached(from, turns[..count]), turns.get(count)?.weight else to)
  prove every place in 0..order.size - 1 {
    order[place].blend(weight) >= order[place + 1].blend(weight)
  } by {
    leads_between(order[place], order[place + 1], low, weight, high)
  }
}

pub proof fn replay_keeps_entries(first_order: [Entry], turns: [Turn]) {
  claim is_permutation(replayed(first_order, turns), first_order)

  if turns.last() is some(last) { replay_keeps_entries(first_order, turns[..turns.size - 1]) }
}
