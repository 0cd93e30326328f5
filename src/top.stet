// Finds the ranges of weights over which items hold one of the top places.
import ./sweep { replayed }
import ./timeline { Timeline }
import ./ties
import ./weight { Weight }

// The weights between two ends. Input order decides a tie, so either end may belong to another
// item. A range may be a single weight.
pub data Range { from: Weight, to: Weight, includes_from: Bool, includes_to: Bool }

pub fn Range.has(self, weight: Weight) -> Bool {
  (@from.is_below(weight) or (@includes_from and weight == @from))
    and (weight.is_below(@to) or (@includes_to and weight == @to))
}

// Prints as an interval, such as "[0, 1/3)".
Range is Shown {
  fn text(self) -> Text {
    opening = if @includes_from { "[" } else { "(" }
    closing = if @includes_to { "]" } else { ")" }
    "{opening}{@from}, {@to}{closing}"
  }
}

// An item's unbroken time in the top places.
pub data Stay { item: Size, range: Range }

// Returns every stay among the first `count` places, in the order that they begin.
pub fn find_stays(timeline: Timeline, count: Size) -> List<Stay> {
  var roster = Roster { last_weight: timeline.to }
  for entry in timeline.order_at(timeline.from).first_items(count) {
    roster.admit(entry.index, timeline.from, includes_from: true)
  }

  var order = copy timeline.first_order
  for at, turn in timeline.turns {
    invariant order == replayed(timeline.first_order, timeline.turns[..at])

    proof timeline.turn_is_next(at)
    proof sweep.turning_a_tie_keeps_rank(order, turn)
    turn.apply(edit order)

    // Only a tie that straddles the cutoff can change who is above it.
    if not (turn.start < count < turn.end) { continue }
    tie = ties.describe(order, turn, timeline.input)
    seats = count - turn.start
    holders = tie.before.sorted()[..seats]
    if turn.weight != timeline.from {
      roster.hand_over(tie.before[..seats], holders, turn.weight, :at)
    }

    if turn.weight != timeline.to {
      roster.hand_over(holders, tie.after[..seats], turn.weight, :just_after)
    }
  }

  roster.stays
}

// A stay runs to the last weight until it's cut short. `current` has the position in `stays` for
// each item that's in the top places now.
type Roster { last_weight: Weight, stays: List<Stay> = [], current: Map<Size, Size> = Map() }

// Whether a change takes effect at a weight itself, or only at higher ones.
type Timing = at | just_after

fn Roster.admit(edit self, item: Size, from: Weight, includes_from: Bool) {
  range = Range { from, to: @last_weight, includes_from, includes_to: true }
  @current[item] = @stays.size
  @stays.push(Stay { item, range })
}

// Gives some items' places to their successors. An item that's in both lists carries on.
fn Roster.hand_over(edit self, holders: [Size], successors: [Size], weight: Weight, when: Timing) {
  staying = Set.of(successors)
  for item in holders {
    if staying.has(item) { continue }
    position = @current.swap_remove(item) else panic("an item in the top places has a stay")
    edit range = @stays[position].range
    range.to = weight
    range.includes_to = when is :just_after
  }

  for item in successors {
    if not @current.has(item) { @admit(item, weight, includes_from: when is :at) }
  }
}
