// Shows how a ranking changes as weight shifts from one score to another.
//
// At weight w, an item's blend is (1 - w) * first + w * second. The highest blend ranks first, and
// items with equal blends rank in their input order. Items are named by their index in the input.
// With scales, the blend is of an item's two marks, and not of its scores.
//
// This file has the public types and calls, and then the terms that their claims use. The work is
// done in src/, and AGENTS.md says what goes where.

pub module

must not panic
must terminate

import ./src/entry { entry_of, has_item, position_of, score }
import ./src/marking as markings { Marking, are_both_ends, are_fractions_of, has_fitted_scale }
import ./src/scale { check_ends, has_equal_ends }
import ./src/screening as screenings { Screening, remaining_of, ruled_out_of }
import ./src/ties
import ./src/timeline { Timeline }
import ./src/top
import ./src/weight as weights
import ./src/withdrawal as withdrawals { Withdrawal }

part src/lemmas/rankdial

pub type Weight = weights.Weight
pub type InvalidWeight = weights.InvalidWeight
pub type Crossing = ties.Crossing
pub type Tie = ties.Tie
pub type Range = top.Range
pub type Stay = top.Stay
pub type Scale = scale.Scale
pub type Direction = scale.Direction
pub type Ends = scale.Ends
pub type Mark = scale.Mark
pub type Score = scale.Score
pub type EqualEnds = scale.EqualEnds
pub type Marks = markings.Marks
pub type RuledOut = screenings.RuledOut
pub type ScalesTooLong = markings.ScalesTooLong
pub type UnknownItem = withdrawals.UnknownItem

// An item's index and scores. Callers only need this in proofs.
pub type Entry = entry.Entry

// The order of some items at every weight in a range. `screening` says which items are ruled out,
// `marking` has the others' marks if there are scales, and `timeline` has how their order changes.
pub type Ranking { screening: Screening, marking: Marking?, timeline: Timeline }
  claim @timeline.blended.size + @screening.ruled_out.size == @screening.item_count
  claim every entry in @timeline.blended { entry.index < @screening.item_count }
  claim if @marking is some(marking) {
    @screening.scales == marking.scales
      and marking.remaining == @screening.remaining()
      and @timeline.blended == marking.blended
  } else {
    @screening.scales is none and @timeline.blended == @screening.remaining()
  }

// Ranks items at every weight from `from` to `to`, including both. Each score function is called
// once for each item.
pub fn rank<Item>(
  items: [Item],
  first: fn(Item) -> Int,
  second: fn(Item) -> Int,
  from: Weight = Weight.zero(),
  to: Weight = Weight.one(),
) -> Ranking fails BackwardRange {
  claim succeeds == from.at_most(to)
  claim if fails BackwardRange(refusal) { identical(refusal, BackwardRange { from, to }) }
  claim if succeeds {
    identical(result.bounds(), (from, to)) and result.scored().size == items.size
  }

  claim if succeeds {
    every index, entry in result.scored() {
      entry.index == index
        and entry.first == first(items[index])
        and entry.second == second(items[index])
    }
  }

  // Every item is ranked by its own scores, and none is skipped.
  claim if succeeds { identical(result.blended(), result.scored()) }
  claim if succeeds { result.scales() is none and result.withdrawn().size == 0 }

  if to.is_below(from) { fail BackwardRange { from, to } }

  scored = score(items, first, second)
  screening = Screening.without_scales(scored)
  Ranking { screening, marking: none, timeline: Timeline(scored, from, to) }
}

// Like `rank`, but blends each item's marks, which run from 0 at a scale's worst to 1 at its best.
// An item that's worse than a stated worst is left out, and the others keep their indexes.
pub fn rank_on_scales<Item>(
  items: [Item],
  first: fn(Item) -> Int,
  first_scale: Scale,
  second: fn(Item) -> Int,
  second_scale: Scale,
  from: Weight = Weight.zero(),
  to: Weight = Weight.one(),
) -> Ranking fails BackwardRange | EqualEnds | ScalesTooLong {
  spec scores = score(items, first, second)
  spec scales = (first_scale, second_scale)

  claim (fails BackwardRange) == not from.at_most(to)
  claim (fails EqualEnds)
    == (from.at_most(to) and (has_equal_ends(first_scale) or has_equal_ends(second_scale)))
  claim if fails BackwardRange(refusal) { identical(refusal, BackwardRange { from, to }) }
  claim if fails EqualEnds(refusal) { refusal.is_right_for(first_scale, second_scale) }
  claim if fails ScalesTooLong(refusal) {
    refusal.is_right_for(remaining_of(scores, scales, []), scales)
  }

  claim if succeeds {
    identical(result.bounds(), (from, to)) and result.scored() == scores
  }

  claim if succeeds { result.scales() == scales and result.withdrawn().size == 0 }

  if to.is_below(from) { fail BackwardRange { from, to } }

  scored = score(items, first, second)
  check_ends(first_scale, :first)
  check_ends(second_scale, :second)

  // Screening comes before fitting, so that an item that's ruled out can't move an end.
  (screening, remaining) = Screening.on_scales(scored, (first_scale, second_scale))
  marking = Marking(remaining, (first_scale, second_scale))
  timeline = Timeline(marking.blended, from, to)
  Ranking { screening, marking, timeline }
}

// Returns every remaining item's index, from the best item at this weight to the worst.
pub fn Ranking.order_at(self, weight: Weight) -> List<Size> fails OutsideRange {
  claim succeeds == (@bounds().0.at_most(weight) and weight.at_most(@bounds().1))
  claim if succeeds { is_direct_sort(result, @blended(), weight) }
  claim if fails OutsideRange(refusal) {
    identical(refusal.weight, weight) and identical((refusal.from, refusal.to), @bounds())
  }

  (from, to) = @bounds()
  if weight.is_below(from) or to.is_below(weight) { fail OutsideRange { weight, from, to } }

  @timeline.order_at(weight).map(entry => entry.index)
}

// Returns each weight at which items with different scores tie, from the lowest to the highest.
pub fn Ranking.crossings(self) -> List<Crossing> {
  claim ties.is_ascending(result, @bounds().0, @bounds().1)
  claim ties.are_exact(result, @blended()) and ties.go_top_down(result)
  claim ties.has_every_tie(result, @blended(), @bounds().0, @bounds().1)

  // A ranking's memory is in proportion to its items and these crossings.
  claim @timeline.turns.size == ties.tie_count(result)
  claim ties.tie_count(result) <= @blended().size * @blended().size
  claim 8 * (@timeline.saved_entries() - @blended().size) <= ties.tied_items(result)

  ties.find_crossings(@timeline)
}

// Returns each item that ever comes first, with the range in which it does, from low weights to
// high.
pub fn Ranking.leaders(self) -> List<Stay> {
  claim every item: Size {
    every weight: Weight {
      top.has_stay_at(result, item, weight) == @is_among_top(item, 1, weight)
    }
  }

  claim top.are_tidy(result)
  claim every stay in result { has_item(@blended(), stay.item) }

  top.find_stays(@timeline, 1)
}

// Returns, at each item's index, the ranges in which it's among the best `count` items. They go
// from low weights to high, and no two of them could be joined.
pub fn Ranking.top_ranges(self, count: Size) -> List<List<Range>> {
  claim result.size == @scored().size
  claim every item, ranges in result {
    every weight: Weight {
      ranges.any(range => top.covers(range, weight)) == @is_among_top(item, count, weight)
    }
  }

  claim every ranges in result { top.are_apart(ranges) }
  claim every item, ranges in result { has_item(@blended(), item) or ranges.size == 0 }

  top.ranges_by_item(top.find_stays(@timeline, count), @screening.item_count)
}

// Returns the lowest and the highest weight that the ranking covers.
pub fn Ranking.bounds(self) -> (Weight, Weight) { (@timeline.from, @timeline.to) }

// Returns the ends of the first scale and of the second. A fitted scale has none if no item
// remains, and neither does a ranking without scales.
pub fn Ranking.ends(self) -> (Ends?, Ends?) {
  claim if @scales() is some(scales) {
    are_both_ends(result, remaining_of(@scored(), @scales(), @withdrawn()), scales)
  } else {
    result is (none, none)
  }

  if @marking is some(marking) { marking.ends } else { (none, none) }
}

// Returns the marks of each remaining item, in input order. A ranking without scales has none.
pub fn Ranking.marks(self) -> List<Marks> {
  claim if @denominator() is some(denominator) {
    are_fractions_of(result, @blended(), denominator)
  } else {
    result.size == 0
  }

  if @marking is some(marking) { marking.marks() } else { [] }
}

// Returns the items that are worse than a stated worst or were withdrawn, in input order.
pub fn Ranking.ruled_out(self) -> List<RuledOut> {
  claim result == ruled_out_of(@scored(), @scales(), @withdrawn())

  @screening.ruled_out
}

// Returns a new ranking over the same range, with this item ruled out. Every item keeps its index.
// Fitted scales are fitted to the items that remain, which can reorder them.
pub fn Ranking.withdraw(self, item: Int) -> Ranking fails UnknownItem | ScalesTooLong {
  spec withdrawn = @withdrawn() + [item]

  claim (fails UnknownItem) == not (0 <= item < @scored().size)
  claim if fails UnknownItem(refusal) {
    refusal.index == item and refusal.item_count == @scored().size
  }

  claim if fails ScalesTooLong(refusal) {
    has_item(@blended(), item)
      and @scales() is some(scales)
      and has_fitted_scale(scales)
      and refusal.is_right_for(remaining_of(@scored(), @scales(), withdrawn), scales)
  }

  // The claims on Ranking say what follows from these.
  claim if succeeds {
    result.scored() == @scored() and result.scales() == @scales()
  }

  claim if succeeds {
    identical(result.bounds(), @bounds()) and result.withdrawn() == withdrawn
  }

  @withdraw_all([item])
}

// Like `withdraw`, for a list of items in any order, which may repeat. Only the items that finally
// remain are held to the limit, and they're ranked once.
pub fn Ranking.withdraw_all(self, items: [Int]) -> Ranking fails UnknownItem | ScalesTooLong {
  spec withdrawn = @withdrawn() + items
  spec unknown = items.first_where(item => not (0 <= item < @scored().size))

  claim (fails UnknownItem) == (unknown is not none)
  claim if fails UnknownItem(refusal) {
    refusal.index == unknown and refusal.item_count == @scored().size
  }

  claim if fails ScalesTooLong(refusal) {
    (any item in items { has_item(@blended(), item) })
      and @scales() is some(scales)
      and has_fitted_scale(scales)
      and refusal.is_right_for(remaining_of(@scored(), @scales(), withdrawn), scales)
  }

  claim if succeeds {
    result.scored() == @scored() and result.scales() == @scales()
  }

  claim if succeeds {
    identical(result.bounds(), @bounds()) and result.withdrawn() == withdrawn
  }

  withdrawal = Withdrawal(items, @screening.item_count)
  screening = @screening.after(withdrawal)
  earlier_marking = @marking
    else return Ranking { screening, marking: none, timeline: @timeline.after(withdrawal) }

  // Any of the marks may change, so the timeline starts afresh.
  marking = earlier_marking.after(withdrawal)
  timeline = Timeline(marking.blended, @timeline.from, @timeline.to)
  Ranking { screening, marking, timeline }
}

pub data BackwardRange { from: Weight, to: Weight }

BackwardRange is Shown {
  fn text(self) -> Text { "the range of weights from {@from} to {@to} runs backward" }
}

pub data OutsideRange { weight: Weight, from: Weight, to: Weight }

OutsideRange is Shown {
  fn text(self) -> Text {
    "the ranking covers weights from {@from} to {@to}, and not {@weight}"
  }
}

// The scores that the items were given, in input order.
pub spec fn Ranking.scored(self) -> [Entry] { @screening.scored }

// The scales that were given, if any.
pub spec fn Ranking.scales(self) -> (Scale, Scale)? { @screening.scales }

// The items that have been withdrawn, in that order, with any repeats.
pub spec fn Ranking.withdrawn(self) -> [Int] { @screening.withdrawn }

// What's blended, which is the entries of the remaining items. With scales, they have their marks
// times `denominator()` for scores.
pub spec fn Ranking.blended(self) -> [Entry] { @timeline.blended }
pub spec fn Ranking.denominator(self) -> Int? { @marking?.denominator }

// The weight is in the range, and fewer than `count` items rank above this one there.
pub spec fn Ranking.is_among_top(self, item: Size, count: Size, weight: Weight) -> Bool {
  entry = @blended().get(position_of(@blended(), item)) else return false
  @bounds().0.at_most(weight)
    and weight.at_most(@bounds().1)
    and @blended().count(other => other.ranks_above(entry, weight)) < count
}

// The order names every entry, and each ranks above all that follow it. Only one order does that.
pub spec fn is_direct_sort(order: [Size], entries: [Entry], weight: Weight) -> Bool {
  order.size == entries.size
    and (every index in order { has_item(entries, index) })
    and every lower in 0..order.size {
      every upper in 0..lower {
        entry_of(entries, order[upper]).ranks_above(entry_of(entries, order[lower]), weight)
      }
    }
}
