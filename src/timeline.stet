// Remembers a sweep, and recovers the order at any weight from it.
import ./entry { Entry, is_numbered }
import ./sweep {
  Turn, is_next_turn, is_ranked, is_sweep, is_turned_above, reached, replayed, turned_places,
}
import ./weight { Weight }
import ./withdrawal { Withdrawal, remaining_after }

// A snapshot is saved once the turns since the last one have moved this many times as many entries
// as there are items. So snapshots grow only as the ties do, and a replay takes linear time.
const moves_per_item = 8

pub type Timeline {
  pub readonly from: Weight,
  pub readonly to: Weight,
  pub readonly first_order: List<Entry>,
  pub readonly turns: List<Turn>,
  snapshots: List<Snapshot>,
  pub readonly blended: ProofOnly<List<Entry>>,
}
  claim is_numbered(@blended)
  claim is_permutation(@first_order, @blended) and is_turned_above(@first_order, @from, 0)
  claim @from.at_most(@to) and is_sweep(@first_order, @from, @turns, @to)
  claim is_turned_above(replayed(@first_order, @turns), @to, @first_order.size)
  claim every snapshot in @snapshots { snapshot.is_of(@first_order, @turns) }
  claim are_sparse(@snapshots, @turns) and @turns.size <= @first_order.size * @first_order.size

// The order after this many turns.
data Snapshot { done: Size, order: List<Entry> }

spec fn Snapshot.is_of(self, first_order: [Entry], turns: [Turn]) -> Bool {
  @done <= turns.size and @order == replayed(first_order, turns[..@done])
}

// The snapshots hold at most one entry for every eight that the turns move. The limit is written
// out, so that changing `moves_per_item` can't loosen it.
spec fn are_sparse(snapshots: [Snapshot], turns: [Turn]) -> Bool {
  8 * snapshots.sum(snapshot => snapshot.order.size) <= total_moves(turns)
}

pub spec fn total_moves(turns: [Turn]) -> Int { turns.sum(turn => turn.end - turn.start) }

// How many entries the timeline keeps, in its first order and its snapshots.
pub spec fn Timeline.saved_entries(self) -> Int {
  claim 8 * (result - @first_order.size) <= total_moves(@turns)

  @first_order.size + @snapshots.sum(snapshot => snapshot.order.size)
}

pub fn Timeline.new(take blended: List<Entry>, from: Weight, to: Weight) -> Timeline {
  proved require from.at_most(to) and is_numbered(blended)
  claim result.blended == old blended and identical(result.from, from) and identical(result.to, to)

  sort_and_sweep(proof_only(blended), blended, from, to)
}

// Sweeps the same range again, for a withdrawal that leaves the other entries as they are. It takes
// them from `first_order`, so no copy has to be kept in input order, and they're quick to sort.
pub fn Timeline.after(self, withdrawal: Withdrawal) -> Timeline {
  proved require every entry in @blended { entry.index < withdrawal.flags.size }
  spec remaining = remaining_after(@blended, withdrawal.items)
  claim result.blended == remaining and identical(result.from, @from) and identical(result.to, @to)

  sort_and_sweep(proof_only(remaining), withdrawal.remaining(@first_order), @from, @to)
}

// `order` has the blended entries, in any order.
fn sort_and_sweep(
  blended: ProofOnly<List<Entry>>,
  take order: List<Entry>,
  from: Weight,
  to: Weight,
) -> Timeline {
  proved require from.at_most(to) and is_numbered(blended) and is_permutation(order, blended)
  claim result.blended == blended and identical(result.from, from) and identical(result.to, to)

  sweep.sort_on_arrival(edit order, from)
  turns = sweep.find_turns(order, from, to)
  proof sweep.turns_fit(order, from, turns, to)
  snapshots = take_snapshots(order, turns)
  Timeline { from, to, first_order: order, turns, snapshots, blended }
}

fn take_snapshots(first_order: [Entry], turns: [Turn]) -> List<Snapshot> {
  proved require every turn in turns { turn.end <= first_order.size }
  claim every snapshot in result { snapshot.is_of(first_order, turns) }
  claim are_sparse(result, turns)

  var snapshots = List<Snapshot>(), order = copy first_order, moves = 0
  for at, turn in turns {
    invariant order == replayed(first_order, turns[..at])
    invariant 0 <= moves
      and 8 * snapshots.sum(snapshot => snapshot.order.size) + moves <= total_moves(turns[..at])

    turn.apply(edit order)
    moves += turn.end - turn.start
    if moves >= moves_per_item * order.size {
      snapshots.push(Snapshot { done: at + 1, order })
      moves = 0
    }
  }

  snapshots
}

// The entries from the highest blend to the lowest, with ties in input order.
pub fn Timeline.order_at(self, weight: Weight) -> List<Entry> {
  proved require @from.at_most(weight) and weight.at_most(@to)
  claim is_permutation(result, @blended) and is_settled(result, result.size, weight)

  passed = @turns.partition_point(turn => turn.weight.is_below(weight))
  proof sweep.ranked_between_turns(@first_order, @from, @turns, @to, passed, weight)
  proof sweep.replay_keeps_entries(@first_order, @turns[..passed])
  var order = @order_after(passed)
  settle_ties(edit order, weight)
  order
}

fn Timeline.order_after(self, count: Size) -> List<Entry> {
  require count <= @turns.size
  claim result == replayed(@first_order, @turns[..count])

  saved = @snapshots.partition_point(snapshot => snapshot.done <= count)
  done = if saved == 0 { 0 } else { @snapshots[saved - 1].done }
  var order = if saved == 0 { @first_order } else { @snapshots[saved - 1].order }
  for at in done..count {
    invariant order == replayed(@first_order, @turns[..at])

    proof @turn_is_next(at)
    @turns[at].apply(edit order)
  }

  order
}

// What a replay knows as it comes to a turn.
pub proof fn Timeline.turn_is_next(self, at: Int) {
  require 0 <= at < @turns.size

  spec (turn, order) = (@turns[at], replayed(@first_order, @turns[..at]))
  claim is_next_turn(order, turn) and is_permutation(order, @blended)
  claim is_permutation(replayed(@first_order, @turns[..at + 1]), @blended)
  claim reached(@from, @turns[..at]).at_most(turn.weight)
  claim @from.at_most(turn.weight) and turn.weight.at_most(@to)
  claim if turn.weight.at_most(reached(@from, @turns[..at])) {
    turned_places(@turns[..at]) <= turn.start
  }

  if at > 0 {
    sweep.sweep_prefix(@first_order, @from, @turns, @to, at - 1)
    sweep.turning_a_tie_keeps_rank(replayed(@first_order, @turns[..at - 1]), @turns[at - 1])
    sweep.sweep_prefix(@first_order, @from, @turns, @to, at)
    sweep.turns_go_down(order, @turns[at - 1].weight, @turns[at - 1].end, turn)
  }

  sweep.sweep_prefix(@first_order, @from, @turns, @to, at)
  sweep.replay_keeps_entries(@first_order, @turns[..at + 1])
}

// Puts each run of equal blends in input order.
fn settle_ties(edit order: List<Entry>, weight: Weight) {
  proved require is_ranked(order, weight)
  claim is_permutation(order, old order) and is_settled(order, order.size, weight)

  var start: Size = 0
  while start < order.size {
    invariant is_ranked(order, weight) and is_settled(order, start, weight)
    invariant if 0 < start < order.size {
      order[start - 1].blend(weight) > order[start].blend(weight)
    }

    decreases order.size - start

    end = sweep.end_of_tie(order, start, weight)
    order[start..end].sort_by(entry => entry.index)
    start = end
  }
}

// The first `count` entries are ranked, with ties in input order.
pub spec fn is_settled(order: [Entry], count: Int, weight: Weight) -> Bool {
  count <= order.size and every lower in 0..count {
    every upper in 0..lower { not order[lower].ranks_above(order[upper], weight) }
  }
}
