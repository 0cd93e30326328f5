part of sweep

// How many pairs will meet at some higher weight, if the dial turns far enough.
spec fn pairs_to_meet(entries: [Entry], weight: Weight) -> Int {
  claim result >= 0

  entries.sum(leader => chasers(entries, leader, weight))
}

spec fn chasers(entries: [Entry], leader: Entry, weight: Weight) -> Int {
  claim result >= 0

  entries.count(entry => is_chasing(entry, leader, weight))
}

spec fn is_chasing(entry: Entry, leader: Entry, weight: Weight) -> Bool {
  entry.blend(weight) < leader.blend(weight) and entry.slope() > leader.slope()
}

proof fn fewer_pairs_to_meet(
  entries: [Entry],
  order: [Entry],
  place: Int,
  now: Weight,
  later: Weight,
) {
  require is_permutation(order, entries), is_ranked(order, now), now.at_most(later)
  require cross_at(order, place, later)
  claim pairs_to_meet(entries, later) <= pairs_to_meet(entries, now)
  claim later.at_most(now) or pairs_to_meet(entries, later) < pairs_to_meet(entries, now)

  (leader, chaser) = (order[place], order[place + 1])
  steeper_keeps_lead(chaser, leader, now, later)
  permutation_has_same_items(order, entries)
  fewer_chasers(entries, leader, now, later)
  fewer_chasers_in_all(entries, entries, now, later)
}

proof fn fewer_chasers(entries: [Entry], leader: Entry, now: Weight, later: Weight) {
  require now.at_most(later)
  claim chasers(entries, leader, later) <= chasers(entries, leader, now)
  claim if any entry in entries {
    is_chasing(entry, leader, now) and not is_chasing(entry, leader, later)
  } {
    chasers(entries, leader, later) < chasers(entries, leader, now)
  }

  if entries.last() is some(last) {
    if last.slope() > leader.slope() { steeper_keeps_lead(last, leader, now, later) }
    fewer_chasers(entries[..entries.size - 1], leader, now, later)
  }
}

proof fn fewer_chasers_in_all(entries: [Entry], leaders: [Entry], now: Weight, later: Weight) {
  require now.at_most(later)

  spec before = leaders.sum(leader => chasers(entries, leader, now))
  spec after = leaders.sum(leader => chasers(entries, leader, later))
  claim after <= before
  claim if any leader in leaders {
    chasers(entries, leader, later) < chasers(entries, leader, now)
  } {
    after < before
  }

  if leaders.last() is some(last) {
    fewer_chasers(entries, last, now, later)
    fewer_chasers_in_all(entries, leaders[..leaders.size - 1], now, later)
  }
}
