part of entry

// Blends are straight lines, so the steeper of two never loses a lead as the weight rises.
pub proof fn steeper_keeps_lead(a: Entry, b: Entry, low: Weight, high: Weight) {
  require a.slope() >= b.slope(), low.at_most(high)
  claim if a.blend(low) >= b.blend(low) { a.blend(high) >= b.blend(high) }
  claim if a.blend(low) > b.blend(low) { a.blend(high) > b.blend(high) }
  claim if a.blend(low) >= b.blend(low) and a.slope() > b.slope() and not high.at_most(low) {
    a.blend(high) > b.blend(high)
  }

  (low_lead, high_lead) = (a.blend(low) - b.blend(low), a.blend(high) - b.blend(high))
  low_total = low.first_parts() + low.second_parts()
  high_total = high.first_parts() + high.second_parts()
  rise = high.second_parts() * low.first_parts() - low.second_parts() * high.first_parts()
  prove high_lead * low_total - low_lead * high_total == (a.slope() - b.slope()) * rise
}

// An entry that isn't behind now can't have been caught already, and isn't behind until it is.
pub proof fn leads_until_caught(a: Entry, b: Entry, due: Weight?, now: Weight, later: Weight) {
  require a.is_caught_at(b, due), a.blend(now) >= b.blend(now), now.at_most(later)
  claim if due is some(weight) { now.at_most(weight) }
  claim a.blend(later) >= b.blend(later) or (due is some(weight) and not later.at_most(weight))

  if a.slope() >= b.slope() { steeper_keeps_lead(a, b, now, later) }
}

// An entry that isn't behind at two weights isn't behind at any weight between them.
pub proof fn leads_between(a: Entry, b: Entry, low: Weight, middle: Weight, high: Weight) {
  require low.at_most(middle), middle.at_most(high)
  require a.blend(low) >= b.blend(low), a.blend(high) >= b.blend(high)
  claim a.blend(middle) >= b.blend(middle)
  claim if a.blend(low) > b.blend(low) and a.blend(high) > b.blend(high) {
    a.blend(middle) > b.blend(middle)
  }

  if a.slope() >= b.slope() {
    steeper_keeps_lead(a, b, low, middle)
  } else {
    steeper_keeps_lead(b, a, middle, high)
  }
}

// A weight isn't kept in lowest terms, so one fraction can scale the blends in several ways.
pub proof fn same_weight_same_lead(a: Entry, b: Entry, weight: Weight, equal: Weight) {
  require weight.at_most(equal), equal.at_most(weight)
  claim (a.blend(weight) > b.blend(weight)) == (a.blend(equal) > b.blend(equal))
  claim (a.blend(weight) == b.blend(weight)) == (a.blend(equal) == b.blend(equal))

  if a.slope() >= b.slope() {
    steeper_keeps_lead(a, b, weight, equal)
    steeper_keeps_lead(a, b, equal, weight)
  } else {
    steeper_keeps_lead(b, a, weight, equal)
    steeper_keeps_lead(b, a, equal, weight)
  }
}

// An entry that ties with a steeper one is due to be caught by then.
pub proof fn caught_where_tied(a: Entry, b: Entry, due: Weight?, weight: Weight) {
  require a.is_caught_at(b, due)
  claim if a.blend(weight) == b.blend(weight) and a.slope() < b.slope() {
    due is some(at) and at.at_most(weight)
  }
}

// Two straight lines meet once, unless they're the same line.
pub proof fn tie_only_once(a: Entry, b: Entry, weight: Weight, other: Weight) {
  require a.blend(weight) == b.blend(weight)
  claim (a.slope() == b.slope()) == (a.first == b.first and a.second == b.second)
  claim (a.blend(other) == b.blend(other))
    == (a.slope() == b.slope() or (weight.at_most(other) and other.at_most(weight)))

  claim if not other.at_most(weight) {
    (a.blend(other) > b.blend(other)) == (a.slope() > b.slope())
  }

  claim if not weight.at_most(other) {
    (a.blend(other) > b.blend(other)) == (a.slope() < b.slope())
  }

  (steep, flat) = if a.slope() >= b.slope() { (a, b) } else { (b, a) }
  if weight.at_most(other) { steeper_keeps_lead(steep, flat, weight, other) }
  if other.at_most(weight) { steeper_keeps_lead(steep, flat, other, weight) }
}

// If no item is ruled out, each entry is at its own index.
proof fn index_is_position(entries: [Entry], item: Int) {
  about position_of(entries, item)
  claim if every at, entry in entries { entry.index == at } {
    position_of(entries, item) == if 0 <= item < entries.size { item } else { entries.size }
  }
}
