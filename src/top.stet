// Finds the ranges of weights over which items hold one of the top places.
import ./entry { Entry, Side, entry_of, has_item, is_numbered, tie_only_once }
import ./lemmas/places { is_cut, is_top }
import ./sweep { Turn, is_next_turn, reached, replayed, turned }
import ./timeline { Timeline, is_settled }
import ./ties { Tie, lists_tie }
import ./weight { Weight }

part lemmas/roster, lemmas/top

// The weights between two ends. Input order decides a tie, so either end may belong to another
// item. A range may be a single weight.
pub data Range { from: Weight, to: Weight, includes_from: Bool, includes_to: Bool }

pub fn Range.has(self, weight: Weight) -> Bool {
  claim result == covers(self, weight)

  (@from.is_below(weight) or (@includes_from and weight == @from))
    and (weight.is_below(@to) or (@includes_to and weight == @to))
}

// Prints as an interval, such as "[0, 1/3)".
Range is Shown {
  fn text(self) -> Text {
    opening = if @includes_from { "[" } else { "(" }
    closing = if @includes_to { "]" } else { ")" }
    "{opening}{@from}, {@to}{closing}"
  }
}

// An item's unbroken time in the top places.
pub data Stay { item: Size, range: Range }

// Returns every stay among the first `count` places, in the order that they begin.
pub fn find_stays(timeline: Timeline, count: Size) -> List<Stay> {
  claim are_exact(result, timeline.blended, count, timeline.from, timeline.to)
  claim are_tidy(result) and every stay in result { has_item(timeline.blended, stay.item) }

  var roster = first_roster(timeline, count)
  spec var now = Instant { weight: timeline.from, when: :at }

  var order = copy timeline.first_order
  for at, turn in timeline.turns {
    invariant order == replayed(timeline.first_order, timeline.turns[..at])
    invariant now.weight.at_most(reached(timeline.from, timeline.turns[..at]))
    invariant roster.is_up_to_date(timeline, count, now)
    invariant stands_since(order, count, now, timeline.from, timeline.to)

    proof timeline.turn_is_next(at)
    proof sweep.turning_a_tie_keeps_rank(order, turn)
    spec arriving = order
    turn.apply(edit order)

    // Only a tie that straddles the cutoff can change who is above it.
    if not (turn.start < count < turn.end) {
      proof order_still_stands(arriving, count, turn, now, timeline.from, timeline.to)
      continue
    }

    proof roster_reaches_tie(roster, timeline, count, now, arriving, turn)
    tie = ties.describe(order, turn, timeline.blended)
    seats = count - turn.start
    sorted = tie.before.sorted()
    holders = sorted[..seats]
    proof tie_gives_seats(tie, sorted, order, turn, timeline.blended, count)
    if turn.weight != timeline.from {
      roster.hand_over(tie.before[..seats], holders, turn.weight, :at)
    }

    spec now = Instant { weight: turn.weight, when: :at }
    prove roster.is_up_to_date(timeline, count, now)
    if turn.weight != timeline.to {
      proof roster_leaves_weight(roster, timeline, count, turn.weight)
      roster.hand_over(holders, tie.after[..seats], turn.weight, :just_after)
      spec now = Instant { weight: turn.weight, when: :just_after }
    }
  }

  proof roster_reaches_end(roster, timeline, count, now)
  roster.stays
}

// Returns, at each item's index, the ranges of its stays.
pub fn ranges_by_item(stays: [Stay], item_count: Size) -> List<List<Range>> {
  proved require are_tidy(stays) and every stay in stays { stay.item < item_count }
  claim result.size == item_count
  claim every item, of_item in result {
    are_apart(of_item)
      and (of_item.size == 0 or any stay in stays { stay.item == item })
      and every weight: Weight {
        of_item.any(range => covers(range, weight)) == has_stay_at(stays, item, weight)
      }
  } by {
    ranges_match_stays(stays, item)
  }

  var ranges = List.filled(item_count, List<Range>())
  for at, stay in stays {
    invariant every item in 0..ranges.size {
      identical(ranges[item][..], ranges_of(stays[..at], item))
    }

    ranges[stay.item].push(stay.range)
  }

  ranges
}

fn first_roster(timeline: Timeline, count: Size) -> Roster {
  claim result.is_up_to_date(timeline, count, Instant { weight: timeline.from, when: :at })

  order = timeline.order_at(timeline.from)
  proof first_order_shows_top(order, timeline.blended, count, timeline.from)
  var roster = Roster { last_weight: timeline.to }
  for place, entry in order.first_items(count) {
    invariant roster.is_sound(Instant { weight: timeline.from, when: :at })
    invariant roster.stays.size == place and every position, stay in roster.stays {
      stay.item == order[position].index
        and identical(begins(stay.range), Instant { weight: timeline.from, when: :at })
        and roster.current.has(stay.item)
    }

    roster.admit(entry.index, timeline.from, includes_from: true)
  }

  roster
}

// A stay runs to the last weight until it's cut short. `current` has the position in `stays` for
// each item that's in the top places now.
type Roster { last_weight: Weight, stays: List<Stay> = [], current: Map<Size, Size> = Map() }

// Whether a change takes effect at a weight itself, or only at higher ones.
type Timing = at | just_after

fn Roster.admit(edit self, item: Size, from: Weight, includes_from: Bool) {
  spec now = Instant { weight: from, when: if includes_from { :at } else { :just_after } }
  proved require @is_sound(now) and not @current.has(item) and not has_left_at(@stays, item, now)
  claim @is_sound(now) and identical(@last_weight, old @last_weight)
  claim every other: Size {
    @current.has(other) == (other == item or (old @current).has(other))
  }

  claim identical(
    @stays,
    old @stays
      + [Stay { item, range: Range { from, to: @last_weight, includes_from, includes_to: true } }],
  )

  range = Range { from, to: @last_weight, includes_from, includes_to: true }
  @current[item] = @stays.size
  @stays.push(Stay { item, range })
}

fn Roster.dismiss(edit self, item: Size, to: Weight, when: Timing) {
  spec now = Instant { weight: to, when }
  proved require @is_sound(now) and @current.has(item) and all_begin_before(@stays, now)
  claim @is_sound(now)
    and identical(@last_weight, old @last_weight)
    and all_begin_before(@stays, now)
  claim every other: Size {
    @current.has(other) == (other != item and (old @current).has(other))
  }

  claim agree_before(@stays, old @stays, now) and adds_only(@stays, old @stays, [])
  claim every other: Size {
    if other != item and has_left_at(@stays, other, now) { has_left_at(old @stays, other, now) }
  }

  position = @current.swap_remove(item) else never
  edit range = @stays[position].range
  range.to = to
  range.includes_to = when is :just_after
}

// Gives some items' places to their successors. An item that's in both lists carries on.
fn Roster.hand_over(edit self, holders: [Size], successors: [Size], weight: Weight, when: Timing) {
  spec now = Instant { weight, when }
  proved require @is_sound(now) and is_quiet_at(@stays, now)
  proved require holders.all_distinct(item => item) and every item in holders { @current.has(item) }
  claim @is_sound(now) and identical(@last_weight, old @last_weight)
  claim every item: Size {
    @current.has(item)
      == (successors.has(item) or ((old @current).has(item) and not holders.has(item)))
  }

  claim agree_before(@stays, old @stays, now) and adds_only(@stays, old @stays, successors)

  staying = Set.of(successors)
  for at, item in holders {
    invariant every other: Size {
      @current.has(other)
        == ((old @current).has(other) and (successors.has(other) or not holders[..at].has(other)))
    }

    if not staying.has(item) { @dismiss(item, weight, when) }
  }

  for at, item in successors {
    invariant every other in successors { not has_left_at(@stays, other, now) }
    invariant every other: Size {
      @current.has(other)
        == (successors[..at].has(other)
          or ((old @current).has(other) and (successors.has(other) or not holders.has(other))))
    }

    if not @current.has(item) { @admit(item, weight, includes_from: when is :at) }
  }
}

// A weight itself, or the point just after it. A range runs from one instant up to another.
data Instant { weight: Weight, when: Timing }

spec fn Instant.is_before(self, other: Instant) -> Bool {
  not other.weight.at_most(@weight)
    or (@weight.at_most(other.weight) and @when is :at and other.when is :just_after)
}

spec fn begins(range: Range) -> Instant {
  Instant { weight: range.from, when: if range.includes_from { :at } else { :just_after } }
}

spec fn ends(range: Range) -> Instant {
  Instant { weight: range.to, when: if range.includes_to { :just_after } else { :at } }
}

pub spec fn covers(range: Range, weight: Weight) -> Bool {
  (if range.includes_from { range.from.at_most(weight) } else { not weight.at_most(range.from) })
    and if range.includes_to { weight.at_most(range.to) } else { not range.to.at_most(weight) }
}

pub spec fn has_stay_at(stays: [Stay], item: Size, weight: Weight) -> Bool {
  any stay in stays { stay.item == item and covers(stay.range, weight) }
}

// An item has a stay at just those weights in the range at which it's among the top few.
pub spec fn are_exact(
  stays: [Stay],
  blended: [Entry],
  count: Size,
  from: Weight,
  to: Weight,
) -> Bool {
  every item: Size {
    every weight: Weight {
      has_stay_at(stays, item, weight)
        == (from.at_most(weight)
          and weight.at_most(to)
          and is_top(blended, count, item, weight, :at))
    }
  }
}

// The stays are in the order that they begin. None is empty, and there's a gap between any two of
// one item's.
pub spec fn are_tidy(stays: [Stay]) -> Bool {
  (every stay in stays { is_nonempty(stay.range) }) and every later in 0..stays.size {
    every earlier in 0..later {
      not begins(stays[later].range).is_before(begins(stays[earlier].range))
        and (stays[earlier].item != stays[later].item
          or has_gap(stays[earlier].range, stays[later].range))
    }
  }
}

// No range is empty, and there's a gap between each and every later one.
pub spec fn are_apart(ranges: [Range]) -> Bool {
  (every range in ranges { is_nonempty(range) }) and every later in 0..ranges.size {
    every earlier in 0..later { has_gap(ranges[earlier], ranges[later]) }
  }
}

spec fn ranges_of(stays: [Stay], item: Size) -> [Range] {
  last = stays.last() else return []
  earlier = ranges_of(stays[..stays.size - 1], item)
  if last.item == item { earlier + [last.range] } else { earlier }
}

pub spec fn is_nonempty(range: Range) -> Bool { begins(range).is_before(ends(range)) }

pub spec fn has_gap(earlier: Range, later: Range) -> Bool { ends(earlier).is_before(begins(later)) }
