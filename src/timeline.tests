import random

fn random_timeline(size: Size, score_limit: Size) -> Timeline {
  var rng = random.new(7)
  entries = List.filled_by(size, index => {
    Entry { index, first: rng.below(score_limit), second: rng.below(score_limit) }
  })

  Timeline(entries, Weight.zero(), Weight.one())
}

fn moves_of(turns: [Turn]) -> Int { turns.sum(turn => turn.end - turn.start) }

test "the snapshots hold at most one entry for every eight that are moved" {
  timeline = random_timeline(each(2, 20, 300), each(12, 1_000_000))
  expect 8 * timeline.snapshots.sum(snapshot => snapshot.order.size) <= moves_of(timeline.turns)
}

test "a replay from the latest snapshot moves fewer than eight entries for each item" {
  size = 300
  timeline = random_timeline(size, each(12, 1_000_000))
  var start = 0
  for end in timeline.snapshots.map(snapshot => snapshot.done - 1) + [timeline.turns.size] {
    expect moves_of(timeline.turns[start..end]) < 8 * size
    start = end + 1
  }
}
