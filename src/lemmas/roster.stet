part of top

// The roster's records agree with each other, and have no change that's later than `now`.
spec fn Roster.is_sound(self, now: Instant) -> Bool {
  last = Instant { weight: @last_weight, when: :just_after }
  now.is_before(last)
    and are_tidy(@stays)
    and (every item, position in @current {
      position < @stays.size
        and @stays[position].item == item
        and identical(ends(@stays[position].range), last)
    })
    and every position, stay in @stays {
      not now.is_before(begins(stay.range))
        and (@current.get(stay.item) == position or not now.is_before(ends(stay.range)))
    }
}

spec fn all_begin_before(stays: [Stay], now: Instant) -> Bool {
  every stay in stays { begins(stay.range).is_before(now) }
}

spec fn has_left_at(stays: [Stay], item: Size, now: Instant) -> Bool {
  any stay in stays { stay.item == item and ends_at(stay.range, now) }
}

spec fn ends_at(range: Range, now: Instant) -> Bool {
  not ends(range).is_before(now) and not now.is_before(ends(range))
}

// Nothing has changed at this instant yet.
spec fn is_quiet_at(stays: [Stay], now: Instant) -> Bool {
  all_begin_before(stays, now) and every stay in stays { not ends_at(stay.range, now) }
}

spec fn is_past(weight: Weight, now: Instant) -> Bool {
  Instant { weight, when: :at }.is_before(now)
}

spec fn agree_before(stays: [Stay], others: [Stay], now: Instant) -> Bool {
  every item: Size {
    every weight: Weight {
      if is_past(weight, now) {
        has_stay_at(stays, item, weight) == has_stay_at(others, item, weight)
      }
    }
  }
}

// Any stay that has been added is one of these items'.
spec fn adds_only(stays: [Stay], earlier: [Stay], items: [Size]) -> Bool {
  stays.size >= earlier.size and every position, stay in stays {
    if position < earlier.size { stay.item == earlier[position].item } else { items.has(stay.item) }
  }
}

// From its last change on, a roster has just its current items.
proof fn current_items_stay(roster: Roster, now: Instant, item: Size, weight: Weight) {
  require roster.is_sound(now), not is_past(weight, now)
  claim has_stay_at(roster.stays, item, weight)
    == (roster.current.has(item) and weight.at_most(roster.last_weight))
}

proof fn roster_stays_sound(roster: Roster, now: Instant, later: Instant) {
  require roster.is_sound(now), not later.is_before(now)
  require later.is_before(Instant { weight: roster.last_weight, when: :just_after })
  claim roster.is_sound(later)
  claim if now.is_before(later) { is_quiet_at(roster.stays, later) }
}
