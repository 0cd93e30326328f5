// Describes a sweep's turns as a caller sees them.
import ./entry {
  Entry, Side, entry_of, has_item, is_numbered, same_weight_same_lead, steeper_keeps_lead,
}
import ./sweep { Turn, is_next_turn, is_whole_tie, reached, replayed, turned, turned_places }
import ./timeline { Timeline, total_moves }
import ./weight { Weight }

part lemmas/ties

// Everything that happens at one weight. The ties are listed from the top of the ranking down.
pub data Crossing { weight: Weight, ties: List<Tie> }

Crossing is Shown {
  fn text(self) -> Text { "at {@weight}, {@ties.map(tie => "{tie}").join("; ")}" }
}

// All the items that share a blend at a crossing. They fill the places that start at `place`, where
// 0 is the top. `before` is their order at lower weights, and `after` at higher ones.
pub data Tie { place: Size, before: List<Size>, after: List<Size> }

Tie is Shown {
  fn text(self) -> Text { "place {@place}: {@before} becomes {@after}" }
}

pub fn find_crossings(timeline: Timeline) -> List<Crossing> {
  claim is_ascending(result, timeline.from, timeline.to)
  claim are_exact(result, timeline.blended) and go_top_down(result)
  claim has_every_tie(result, timeline.blended, timeline.from, timeline.to)
  claim tie_count(result) == timeline.turns.size
    and tied_items(result) == total_moves(timeline.turns)

  var crossings = List<Crossing>(), order = copy timeline.first_order
  for at, turn in timeline.turns {
    invariant order == replayed(timeline.first_order, timeline.turns[..at])
    invariant if crossings.last() is some(last) {
      last.weight.at_most(reached(timeline.from, timeline.turns[..at]))
        and every tie in last.ties { tie.place < turned_places(timeline.turns[..at]) }
    }

    // Every pair that has reversed so far has been reported.
    invariant accounts_for(crossings, order, timeline.from)

    spec earlier = crossings
    proof timeline.turn_is_next(at)
    tie = describe(order, turn, timeline.blended)
    proof described_tie_is_exact(tie, order, turn, timeline.blended)
    add_tie(edit crossings, turn.weight, tie, timeline.blended)
    proof turn_is_accounted_for(earlier, crossings, order, turn, timeline.from)
    turn.apply(edit order)
  }

  proof last_order_shows_every_tie(timeline, crossings)
  crossings
}

// Starts a new crossing, unless the last one is at the same weight.
fn add_tie(
  edit crossings: List<Crossing>,
  weight: Weight,
  take tie: Tie,
  blended: ProofOnly<List<Entry>>,
) {
  proved require are_exact(crossings, blended) and tie.is_exact(blended, weight)
  proved require go_top_down(crossings)
  proved require if crossings.last() is some(last) and last.weight == weight {
    every above in last.ties { above.place < tie.place }
  }

  claim are_exact(crossings, blended) and go_top_down(crossings)
  claim crossings.last() is some(last)
    and every above in last.ties { above.place <= (old tie).place }
  claim every a in (old tie).before {
    every b in (old tie).before { meet(crossings, a, b) }
  }

  claim keeps_meetings(old crossings, crossings)
  claim tie_count(crossings) == tie_count(old crossings) + 1
  claim tied_items(crossings) == tied_items(old crossings) + (old tie).before.size

  if edit crossings.last() is some(crossing) and crossing.weight == weight {
    proof equal_weights_tie_alike(tie, blended, weight, crossing.weight)
    crossing.ties.push(tie)
  } else {
    crossings.push(Crossing { weight, ties: [tie] })
  }
}

// The order may be the one just before the turn or just after it.
pub fn describe(order: [Entry], turn: Turn, blended: ProofOnly<List<Entry>>) -> Tie {
  require turn.end <= order.size
  proved require is_numbered(blended)
    and is_permutation(order, blended)
    and is_whole_tie(order, turn)
  claim result.place == turn.start
  claim result.before.size == turn.end - turn.start and result.after.size == result.before.size
  claim lists_tie(result.before, blended, order[turn.start], turn.weight, :just_below)
  claim lists_tie(result.after, blended, order[turn.start], turn.weight, :just_above)

  tied = order[turn.start..turn.end]
  arriving = tied.sorted_by(entry => (entry.slope(), entry.index))
  leaving = tied.sorted_by(entry => (-entry.slope(), entry.index))
  proof sorting_lists_a_tie(arriving, order, turn, blended, :just_below)
  proof sorting_lists_a_tie(leaving, order, turn, blended, :just_above)
  Tie {
    place: turn.start,
    before: arriving.map(entry => entry.index),
    after: leaving.map(entry => entry.index),
  }
}

// The weights are in the range and rise strictly, so no two crossings share one.
pub spec fn is_ascending(crossings: [Crossing], from: Weight, to: Weight) -> Bool {
  (every crossing in crossings {
    from.at_most(crossing.weight) and crossing.weight.at_most(to)
  })
    and every at in 1..crossings.size { not crossings[at].weight.at_most(crossings[at - 1].weight) }
}

// Each crossing has a tie, and all that its ties say is right.
pub spec fn are_exact(crossings: [Crossing], blended: [Entry]) -> Bool {
  every crossing in crossings {
    crossing.ties.size > 0 and every tie in crossing.ties { tie.is_exact(blended, crossing.weight) }
  }
}

// A tie has just the items with some blend, which aren't all identical, and starts at the place
// below all the higher blends.
pub spec fn Tie.is_exact(self, blended: [Entry], weight: Weight) -> Bool {
  item = @before.first() else return false
  first = entry_of(blended, item)
  lists_tie(@before, blended, first, weight, :just_below)
    and lists_tie(@after, blended, first, weight, :just_above)
    and @place == count_above(blended, first, weight)
    and any entry in blended {
      entry.blend(weight) == first.blend(weight) and entry.slope() != first.slope()
    }
}

// The items are all those that tie with a member, in their order on one side of the weight.
pub spec fn lists_tie(
  items: [Size],
  blended: [Entry],
  member: Entry,
  weight: Weight,
  side: Side,
) -> Bool {
  (every item in items {
    has_item(blended, item) and entry_of(blended, item).blend(weight) == member.blend(weight)
  })
    and (every entry in blended {
      if entry.blend(weight) == member.blend(weight) { items.has(entry.index) }
    })
    and every lower in 0..items.size {
      every upper in 0..lower {
        entry_of(blended, items[upper]).is_ahead_of(entry_of(blended, items[lower]), weight, side)
      }
    }
}

pub spec fn count_above(entries: [Entry], member: Entry, weight: Weight) -> Int {
  entries.count(entry => entry.blend(weight) > member.blend(weight))
}

// Each crossing's ties start at lower and lower places, so none is listed twice.
pub spec fn go_top_down(crossings: [Crossing]) -> Bool {
  every crossing in crossings {
    every lower in 0..crossing.ties.size {
      every upper in 0..lower { crossing.ties[upper].place < crossing.ties[lower].place }
    }
  }
}

// If items with different scores tie anywhere in the range, even at an end, some tie has both.
pub spec fn has_every_tie(
  crossings: [Crossing],
  blended: [Entry],
  from: Weight,
  to: Weight,
) -> Bool {
  every weight: Weight {
    every a in blended {
      every b in blended {
        if from.at_most(weight)
            and weight.at_most(to)
            and a.blend(weight) == b.blend(weight)
            and a.slope() != b.slope() {
          meet(crossings, a.index, b.index)
        }
      }
    }
  }
}

pub spec fn meet(crossings: [Crossing], a: Size, b: Size) -> Bool {
  any crossing in crossings {
    any tie in crossing.ties { tie.before.has(a) and tie.before.has(b) }
  }
}

pub spec fn tie_count(crossings: [Crossing]) -> Int {
  crossings.sum(crossing => crossing.ties.size)
}

// The total size of the ties.
pub spec fn tied_items(crossings: [Crossing]) -> Int {
  crossings.sum(crossing => crossing.ties.sum(tie => tie.before.size))
}
