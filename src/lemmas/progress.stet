part of sweep

// How many pairs of entries have the steeper one below, so that it may still pass the other.
spec fn pairs_to_swap(entries: [Entry], order: [Entry]) -> Int {
  claim 0 <= result <= entries.size * entries.size

  entries.sum(leader => chasers(entries, order, leader))
}

spec fn chasers(entries: [Entry], order: [Entry], leader: Entry) -> Int {
  claim 0 <= result <= entries.size

  entries.count(entry => is_chasing(order, entry, leader))
}

spec fn is_chasing(order: [Entry], entry: Entry, leader: Entry) -> Bool {
  entry.slope() > leader.slope() and any lower in 0..order.size {
    any upper in 0..lower { order[upper] == leader and order[lower] == entry }
  }
}

spec fn starts_no_chase(order: [Entry], next: [Entry]) -> Bool {
  every entry: Entry {
    every leader: Entry {
      if is_chasing(next, entry, leader) { is_chasing(order, entry, leader) }
    }
  }
}

// A turn takes its steepest entry past its flattest, and never takes one back.
proof fn turn_swaps_a_pair(entries: [Entry], order: [Entry], turn: Turn) {
  require is_permutation(order, entries), is_next_turn(order, turn)
  claim pairs_to_swap(entries, turned(order, turn)) < pairs_to_swap(entries, order)

  next = turned(order, turn)
  (leader, chaser) = (order[turn.start], order[turn.end - 1])

  // This is the pair that no longer counts.
  prove is_chasing(order, chaser, leader) and not is_chasing(next, chaser, leader)
  fewer_chasers(entries, order, next, leader)
  fewer_chasers_in_all(entries, entries, order, next)
}

proof fn fewer_chasers(entries: [Entry], order: [Entry], next: [Entry], leader: Entry) {
  require starts_no_chase(order, next)
  claim chasers(entries, next, leader) <= chasers(entries, order, leader)
  claim if any entry in entries {
    is_chasing(order, entry, leader) and not is_chasing(next, entry, leader)
  } {
    chasers(entries, next, leader) < chasers(entries, order, leader)
  }

  if entries.size > 0 {
    fewer_chasers(entries[..entries.size - 1], order, next, leader)
  }
}

proof fn fewer_chasers_in_all(entries: [Entry], leaders: [Entry], order: [Entry], next: [Entry]) {
  require starts_no_chase(order, next)

  spec before = leaders.sum(leader => chasers(entries, order, leader))
  spec after = leaders.sum(leader => chasers(entries, next, leader))
  claim after <= before
  claim if any leader in leaders {
    chasers(entries, next, leader) < chasers(entries, order, leader)
  } {
    after < before
  }

  if leaders.last() is some(last) {
    fewer_chasers_in_all(entries, leaders[..leaders.size - 1], order, next)
  }
}
