// Remembers a sweep, and recovers the order at any weight from it.
import ./entry { Entry }
import ./sweep { Turn }
import ./weight { Weight }

// A snapshot is saved once the turns since the last one have moved this many times as many entries
// as there are items. So snapshots take less memory than the turns, and a replay takes linear time.
const moves_per_item = 8

pub type Timeline {
  pub readonly from: Weight,
  pub readonly to: Weight,
  pub readonly first_order: List<Entry>,
  pub readonly turns: List<Turn>,
  snapshots: List<Snapshot>,
}

// The order after this many turns.
data Snapshot { done: Size, order: List<Entry> }

pub fn Timeline.new(take entries: List<Entry>, from: Weight, to: Weight) -> Timeline {
  proved require from.at_most(to)

  sweep.sort_on_arrival(edit entries, from)
  turns = sweep.find_turns(entries, from, to)
  snapshots = take_snapshots(entries, turns)
  Timeline { from, to, first_order: entries, turns, snapshots }
}

fn take_snapshots(first_order: [Entry], turns: [Turn]) -> List<Snapshot> {
  var snapshots = List<Snapshot>(), order = copy first_order, moves = 0
  for at, turn in turns {
    turn.apply(edit order)
    moves += turn.end - turn.start
    if moves >= moves_per_item * order.size {
      snapshots.push(Snapshot { done: at + 1, order })
      moves = 0
    }
  }

  snapshots
}

// The entries from the highest blend to the lowest, with ties in input order.
pub fn Timeline.order_at(self, weight: Weight) -> List<Entry> {
  var order = @order_after(@turns.partition_point(turn => turn.weight.is_below(weight)))
  settle_ties(edit order, weight)
  order
}

fn Timeline.order_after(self, count: Size) -> List<Entry> {
  saved = @snapshots.partition_point(snapshot => snapshot.done <= count)
  done = if saved == 0 { 0 } else { @snapshots[saved - 1].done }
  var order = if saved == 0 { @first_order } else { @snapshots[saved - 1].order }
  for at in done..count { @turns[at].apply(edit order) }
  order
}

// Puts each run of equal blends in input order.
fn settle_ties(edit order: List<Entry>, weight: Weight) {
  var start: Size = 0
  while start < order.size {
    end = sweep.end_of_tie(order, start, weight)
    order[start..end].sort_by(entry => entry.index)
    start = end
  }
}
