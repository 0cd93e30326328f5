part of top

spec fn Instant.side(self) -> Side {
  if @when is :at { :at } else { :just_above }
}

// The stays are right for every weight before `now`, and the current items are right at `now`.
spec fn Roster.is_up_to_date(self, timeline: Timeline, count: Size, now: Instant) -> Bool {
  @is_right_before(timeline, count, now)
    and @has_top(timeline.blended, count, now.weight, now.side())
}

spec fn Roster.is_right_before(self, timeline: Timeline, count: Size, now: Instant) -> Bool {
  identical(@last_weight, timeline.to)
    and timeline.from.at_most(now.weight)
    and @is_sound(now)
    and (every stay in @stays { has_item(timeline.blended, stay.item) })
    and every item: Size {
      every weight: Weight {
        if is_past(weight, now) {
          has_stay_at(@stays, item, weight)
            == (timeline.from.at_most(weight)
              and is_top(timeline.blended, count, item, weight, :at))
        }
      }
    }
}

spec fn Roster.has_top(self, blended: [Entry], count: Size, weight: Weight, side: Side) -> Bool {
  every item: Size {
    @current.has(item) == is_top(blended, count, item, weight, side)
  }
}

// The order's top places haven't changed hands since `now`. That's just after a tie, unless it's
// an end of the range.
spec fn stands_since(order: [Entry], count: Size, now: Instant, from: Weight, to: Weight) -> Bool {
  if now.when is :just_after { return is_cut(order, count, now.weight, :just_above) }
  (now.weight.at_most(from) and is_cut(order, count, now.weight, :just_below))
    or (to.at_most(now.weight) and is_cut(order, count, now.weight, :just_above))
}

proof fn order_still_stands(
  order: [Entry],
  count: Size,
  turn: Turn,
  now: Instant,
  from: Weight,
  to: Weight,
) {
  require stands_since(order, count, now, from, to)
  require turn.end <= order.size, not (turn.start < count < turn.end)
  claim stands_since(turned(order, turn), count, now, from, to)
}

proof fn first_order_shows_top(order: [Entry], blended: [Entry], count: Size, weight: Weight) {
  require is_numbered(blended),
    is_permutation(order, blended),
    is_settled(order, order.size, weight)
  claim order.all_distinct(entry => entry.index)
  claim every item: Size {
    is_top(blended, count, item, weight, :at)
      == any place in 0..min(count, order.size) { order[place].index == item }
  }

  prove every place, entry in order { places.place_of(blended, entry, weight, :at) == place } by {
    places.sorted_order_shows_places(order, blended, weight, place)
  }
}

// While the order stands, the current items are the top few.
proof fn current_items_are_top(
  roster: Roster,
  timeline: Timeline,
  count: Size,
  now: Instant,
  order: [Entry],
  next: (Weight, Side),
  weight: Weight,
) {
  require roster.has_top(timeline.blended, count, now.weight, now.side()),
    is_permutation(order, timeline.blended)
  require stands_since(order, count, now, timeline.from, timeline.to),
    is_cut(order, count, next.0, next.1)
  require not next.0.at_most(now.weight), next.0.at_most(timeline.to)
  require not is_past(weight, now), weight.at_most(next.0)
  claim if next.1 is :just_above or not next.0.at_most(weight) {
    roster.has_top(timeline.blended, count, weight, :at)
  }

  claim roster.has_top(timeline.blended, count, next.0, next.1)

  low: (Weight, Side) = (now.weight, if now.when is :at { :just_below } else { :just_above })
  if now.when is :at {
    places.cut_holds_between(order, count, low, now.weight, next)
  }

  places.same_cut_same_top(order, timeline.blended, count, (now.weight, now.side()), next)
  if next.1 is :just_above or not next.0.at_most(weight) {
    places.cut_holds_between(order, count, low, weight, next)
    places.same_cut_same_top(order, timeline.blended, count, (weight, :at), next)
  }
}

proof fn roster_reaches_tie(
  roster: Roster,
  timeline: Timeline,
  count: Size,
  now: Instant,
  order: [Entry],
  turn: Turn,
) {
  require roster.is_up_to_date(timeline, count, now), is_permutation(order, timeline.blended)
  require stands_since(order, count, now, timeline.from, timeline.to)
  require is_next_turn(order, turn), turn.start < count < turn.end
  require now.weight.at_most(turn.weight), turn.weight.at_most(timeline.to)

  spec next = Instant { weight: turn.weight, when: :at }
  claim roster.is_right_before(timeline, count, next)
  claim if turn.weight.at_most(timeline.from) {
    roster.has_top(timeline.blended, count, turn.weight, :at)
  } else {
    roster.has_top(timeline.blended, count, turn.weight, :just_below)
      and is_quiet_at(roster.stays, next)
  }

  if turn.weight.at_most(now.weight) {
    tie_only_once(order[turn.start], order[turn.end - 1], turn.weight, now.weight)
    prove not is_cut(order, count, now.weight, :just_above)
    roster_stays_sound(roster, now, next)
    prove every item: Size {
      roster.current.has(item) == is_top(timeline.blended, count, item, turn.weight, :at)
    } by {
      places.same_weight_same_top(timeline.blended, count, item, now.weight, turn.weight)
    }
  } else {
    roster_stays_sound(roster, now, next)
    current_items_are_top(
      roster,
      timeline,
      count,
      now,
      order,
      (turn.weight, :just_below),
      turn.weight,
    )
    prove every item: Size {
      every weight: Weight {
        if is_past(weight, next) and not is_past(weight, now) {
          has_stay_at(roster.stays, item, weight)
            == is_top(timeline.blended, count, item, weight, :at)
        }
      }
    } by {
      current_items_stay(roster, now, item, weight)
      current_items_are_top(roster, timeline, count, now, order, (turn.weight, :just_below), weight)
    }
  }
}

proof fn roster_leaves_weight(roster: Roster, timeline: Timeline, count: Size, at: Weight) {
  require roster.is_up_to_date(timeline, count, Instant { weight: at, when: :at })
  require not timeline.to.at_most(at)

  spec next = Instant { weight: at, when: :just_after }
  claim roster.is_right_before(timeline, count, next) and is_quiet_at(roster.stays, next)

  now = Instant { weight: at, when: :at }
  prove every item: Size {
    every weight: Weight {
      if is_past(weight, next) and not is_past(weight, now) {
        has_stay_at(roster.stays, item, weight)
          == is_top(timeline.blended, count, item, weight, :at)
      }
    }
  } by {
    current_items_stay(roster, now, item, weight)
    places.same_weight_same_top(timeline.blended, count, item, at, weight)
  }
}

proof fn roster_reaches_end(roster: Roster, timeline: Timeline, count: Size, now: Instant) {
  require roster.is_up_to_date(timeline, count, now)
  require stands_since(
    replayed(timeline.first_order, timeline.turns),
    count,
    now,
    timeline.from,
    timeline.to,
  )
  claim are_exact(roster.stays, timeline.blended, count, timeline.from, timeline.to)

  order = replayed(timeline.first_order, timeline.turns)
  sweep.replay_keeps_entries(timeline.first_order, timeline.turns)
  prove every item: Size {
    every weight: Weight {
      if not is_past(weight, now) {
        has_stay_at(roster.stays, item, weight)
          == (weight.at_most(timeline.to) and is_top(timeline.blended, count, item, weight, :at))
      }
    }
  } by {
    current_items_stay(roster, now, item, weight)
    if weight.at_most(timeline.to) {
      if timeline.to.at_most(now.weight) {
        places.same_weight_same_top(timeline.blended, count, item, now.weight, weight)
      } else {
        current_items_are_top(
          roster,
          timeline,
          count,
          now,
          order,
          (timeline.to, :just_above),
          weight,
        )
      }
    }
  }
}

// The top few on one side of a tie are those with a higher blend, and the ones given a seat.
spec fn are_seated(
  items: [Size],
  blended: [Entry],
  count: Size,
  member: Entry,
  weight: Weight,
  side: Side,
) -> Bool {
  items.all_distinct(item => item)
    and (every item in items {
      has_item(blended, item) and entry_of(blended, item).blend(weight) == member.blend(weight)
    })
    and every item: Size {
      is_top(blended, count, item, weight, side)
        == (items.has(item)
          or (has_item(blended, item)
            and entry_of(blended, item).blend(weight) > member.blend(weight)))
    }
}

proof fn tie_gives_seats(
  tie: Tie,
  sorted: [Size],
  order: [Entry],
  turn: Turn,
  blended: [Entry],
  count: Size,
) {
  require is_numbered(blended), is_permutation(order, blended), sweep.is_whole_tie(order, turn)
  require turn.start < count < turn.end
  require tie.before.size == turn.end - turn.start, tie.after.size == tie.before.size
  require lists_tie(tie.before, blended, order[turn.start], turn.weight, :just_below)
  require lists_tie(tie.after, blended, order[turn.start], turn.weight, :just_above)
  require is_permutation(sorted, tie.before), sorted.sorted((a, b) => a < b)

  spec (member, seats) = (order[turn.start], count - turn.start)
  claim are_seated(tie.before[..seats], blended, count, member, turn.weight, :just_below)
  claim are_seated(sorted[..seats], blended, count, member, turn.weight, :at)
  claim are_seated(tie.after[..seats], blended, count, member, turn.weight, :just_above)

  ties.tie_starts_below_higher_blends(order, turn, blended)
  places.tie_decides_top(tie.before, blended, member, turn.weight, :just_below, seats)
  places.tie_decides_top(sorted, blended, member, turn.weight, :at, seats)
  places.tie_decides_top(tie.after, blended, member, turn.weight, :just_above, seats)
}

proof fn ranges_match_stays(stays: [Stay], item: Size) {
  require are_tidy(stays)

  spec ranges = ranges_of(stays, item)
  claim are_apart(ranges)
  claim every range in ranges {
    any stay in stays { stay.item == item and identical(stay.range, range) }
  }

  claim every weight: Weight {
    ranges.any(range => covers(range, weight)) == has_stay_at(stays, item, weight)
  }

  if stays.size > 0 { ranges_match_stays(stays[..stays.size - 1], item) }
}
