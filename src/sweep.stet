// Turns the dial from one meeting of neighbors to the next.
import ./agenda { Agenda }
import ./entry {
  Entry, caught_where_tied, leads_between, leads_until_caught, same_weight_same_lead,
  steeper_keeps_lead,
}
import ./weight { Weight }

part lemmas/sweep, lemmas/progress

// The items in places start..end tie at this weight, and leave it in the opposite order. Reversing
// them at once takes one step, where swapping each pair would take a step for every pair.
//
// That also flips items with identical scores. They're always side by side, so whatever reports an
// order has to put them back, as it does for any tie.
pub data Turn { weight: Weight, start: Size, end: Size } where start < end

pub fn Turn.apply(self, edit order: List<Entry>) {
  require @end <= order.size
  claim order.size == old order.size
  claim order == turned(old order, self)

  order[@start..@end].reverse()
}

// Sorts entries as they stand just below a weight, so that a tie at that weight is still to come.
pub fn sort_on_arrival(edit entries: List<Entry>, weight: Weight) {
  claim is_permutation(entries, old entries) and is_turned_above(entries, weight, 0)

  entries.sort_with((a, b) => {
    a.outscores(b, weight) or (not b.outscores(a, weight) and a.slope() < b.slope())
  })
}

// Returns every turn from one weight to another, including both, by weight and then by place.
pub fn find_turns(first_order: [Entry], from: Weight, to: Weight) -> List<Turn> {
  proved require from.at_most(to) and is_turned_above(first_order, from, 0)
  claim is_sweep(first_order, from, result, to)
  claim is_turned_above(replayed(first_order, result), to, first_order.size)
  claim result.size <= first_order.size * first_order.size

  var order = copy first_order, turns = List<Turn>(), meetings = Agenda(order.size)
  schedule(edit meetings, order, 0, order.size)
  while meetings.soonest() is some(meeting) and not to.is_below(meeting.weight) {
    invariant order == replayed(first_order, turns)
    invariant is_sweep(first_order, from, turns, reached(from, turns))

    // At the weight that has been reached, the ties are turned as far down as the last turn.
    invariant is_turned_above(order, reached(from, turns), turned_places(turns))

    // The agenda is never stale, so its soonest meeting is the next change of order.
    invariant every place in 0..order.size { is_scheduled(meetings, order, place) }

    // Each turn swaps a pair for good, so the sweep ends within this limit. The measure is far
    // looser, so that `stet add` can check it without the proofs, and has no warning to give.
    invariant turns.size + pairs_to_swap(first_order, order) <= order.size * order.size
    decreases Int.max_value() - turns.size

    proof no_meeting_is_overdue(meetings, order, reached(from, turns), meeting.place)
    proof holds_until_next_meeting(meetings, order, reached(from, turns), meeting.weight)
    prove is_sweep(first_order, from, turns, meeting.weight)
    turn = tie_around(order, meeting.place, meeting.weight)
    proof next_tie_is_unturned(meetings, order, reached(from, turns), turned_places(turns), turn)
    proof replay_keeps_entries(first_order, turns)
    proof turn_swaps_a_pair(first_order, order, turn)
    proof turning_a_tie_keeps_rank(order, turn)
    turn.apply(edit order)
    schedule(edit meetings, order, turn.start, turn.end)
    turns.push(turn)
  }

  proof holds_until_next_meeting(meetings, order, reached(from, turns), to)
  proof ties_without_meetings_are_turned(meetings, order, to, order.size)
  turns
}

// Updates the meeting of each pair of neighbors that has an item in places start..end.
fn schedule(edit meetings: Agenda, order: [Entry], start: Size, end: Size) {
  require meetings.size == order.size
  proved require every place in 0..order.size {
    start - 1 <= place < min(end, order.size - 1) or is_scheduled(meetings, order, place)
  }

  claim meetings.size == order.size
  claim every place in 0..order.size { is_scheduled(meetings, order, place) }

  for place in max(start - 1, 0)..min(end, order.size - 1) {
    invariant every other in 0..order.size {
      place <= other < min(end, order.size - 1) or is_scheduled(meetings, order, other)
    }

    meetings.set(place, order[place].caught_by(order[place + 1]))
  }
}

// Finds all the items that tie with the one in a place.
fn tie_around(order: [Entry], place: Size, weight: Weight) -> Turn {
  require place < order.size
  proved require is_ranked(order, weight) and cross_at(order, place, weight)
  claim identical(result.weight, weight) and is_whole_tie(order, result)
  claim result.start <= place < result.end - 1

  var start = place
  while start > 0 and not order[start - 1].outscores(order[place], weight) {
    invariant start <= place and order[start].blend(weight) == order[place].blend(weight)

    start -= 1
  }

  Turn { weight, start, end: end_of_tie(order, place, weight) }
}

// Returns the first place after this one whose blend is lower, or else the number of places.
pub fn end_of_tie(order: [Entry], place: Size, weight: Weight) -> Size {
  require place < order.size
  claim place < result <= order.size
  claim order[result - 1].blend(weight) >= order[place].blend(weight)
  claim result == order.size or order[result].blend(weight) < order[place].blend(weight)

  var end: Size = place + 1
  while end < order.size and not order[place].outscores(order[end], weight) { end += 1 }
  end
}

// No entry has a higher blend than one above it.
pub spec fn is_ranked(order: [Entry], weight: Weight) -> Bool {
  every lower in 0..order.size {
    every upper in 0..lower { order[upper].blend(weight) >= order[lower].blend(weight) }
  }
}

// The order is ranked. Ties above this place have been turned, so their steepest items come first.
// The others are still as they arrived, with their steepest items last.
pub spec fn is_turned_above(order: [Entry], weight: Weight, place: Int) -> Bool {
  is_ranked(order, weight) and every lower in 0..order.size {
    every upper in 0..lower {
      if order[upper].blend(weight) == order[lower].blend(weight) {
        (upper >= place or order[upper].slope() >= order[lower].slope())
          and (lower < place or order[upper].slope() <= order[lower].slope())
      }
    }
  }
}

// The turn's places hold all the items that have some blend, and no others.
pub spec fn is_whole_tie(order: [Entry], turn: Turn) -> Bool {
  turn.end <= order.size and every place in 0..order.size {
    (blend, tied) = (order[place].blend(turn.weight), order[turn.start].blend(turn.weight))
    (blend > tied) == (place < turn.start) and (blend < tied) == (place >= turn.end)
  }
}

// The turn is of the highest tie that's still as it arrived, and some of its items cross.
pub spec fn is_next_turn(order: [Entry], turn: Turn) -> Bool {
  is_whole_tie(order, turn)
    and is_turned_above(order, turn.weight, turn.start)
    and order[turn.start].slope() < order[turn.end - 1].slope()
}

// The item in a place ties with the next at this weight, and is passed by it.
spec fn cross_at(order: [Entry], place: Int, weight: Weight) -> Bool {
  0 <= place < order.size - 1
    and order[place].blend(weight) == order[place + 1].blend(weight)
    and order[place].slope() < order[place + 1].slope()
}

// The turns are in order, and each order that they pass through is right at both ends of the gap in
// which it stands.
pub spec fn is_sweep(first_order: [Entry], from: Weight, turns: [Turn], to: Weight) -> Bool {
  (order, since) = (replayed(first_order, turns), reached(from, turns))
  since.at_most(to)
    and is_ranked(order, since)
    and is_ranked(order, to)
    and if turns.last() is some(last) {
      is_next_turn(replayed(first_order, turns[..turns.size - 1]), last)
        and is_sweep(first_order, from, turns[..turns.size - 1], last.weight)
    }
}

pub spec fn reached(from: Weight, turns: [Turn]) -> Weight { turns.last()?.weight else from }

// The places above this one are done with, at the weight that has been reached.
pub spec fn turned_places(turns: [Turn]) -> Int { turns.last()?.end else 0 }

pub spec fn replayed(first_order: [Entry], turns: [Turn]) -> [Entry] {
  claim result.size == first_order.size

  last = turns.last() else return first_order
  turned(replayed(first_order, turns[..turns.size - 1]), last)
}

pub spec fn turned(order: [Entry], turn: Turn) -> [Entry] {
  claim result.size == order.size

  if turn.end > order.size { return order }
  order[..turn.start] + order[turn.start..turn.end].reversed() + order[turn.end..]
}
