// Turns the remaining items' scores into marks, over one denominator.
import ./divisors { least_common_multiple }
import ./entry { Entry, is_numbered }
import ./scale {
  Ends, Mark, Scale, are_ends, find_ends, in_lowest_terms, is_denominator, is_fraction, is_mark,
  length, longest_step, mark_numerator, steps_give_denominators,
}
import ./screening { are_screened }
import ./withdrawal { Withdrawal, remaining_after }

part lemmas/marking

// `blended` has each remaining item's marks times `denominator`. Both scales share it, so these
// whole numbers blend just as the marks do.
pub type Marking {
  pub readonly ends: (Ends?, Ends?),
  pub readonly denominator: Int,
  pub readonly blended: List<Entry>,

  // A withdrawal can move a fitted end, so the scales and the remaining items' own scores are kept.
  pub readonly scales: (Scale, Scale),
  pub readonly remaining: List<Entry>,
} where denominator > 0
  claim is_numbered(@blended) and every entry in @blended { entry.first >= 0 and entry.second >= 0 }
  claim are_screened(@remaining, @scales) and are_both_ends(@ends, @remaining, @scales)
  claim is_least_common_denominator(@denominator, @ends, @remaining)
  claim @blended.size == @remaining.size and every at, entry in @blended {
    entry.index == @remaining[at].index
      and is_mark(entry.first, @denominator, @ends.0, @remaining[at].first)
      and is_mark(entry.second, @denominator, @ends.1, @remaining[at].second)
  }

pub data Marks { item: Size, first: Mark, second: Mark }

// The remaining items' marks are over the limit, on the scales with these ends. The name dates from
// a limit on the scales' lengths, and so do the optional ends. It now takes a remaining item to be
// over the limit, so both scales always have ends. Callers rely on the name, the fields and the
// words, so they stay.
pub data ScalesTooLong { first: Ends?, second: Ends? }

ScalesTooLong is Shown {
  fn text(self) -> Text {
    scales = "{describe(@first)} and {describe(@second)}"
    limit = "have denominators with a least common multiple above 2^63 - 1"
    "the marks on {scales} {limit}, so try rounding the scores to a larger unit"
  }
}

fn describe(ends: Ends?) -> Text {
  if ends is some(known) { "a scale from {known}" } else { "a scale with no ends" }
}

pub fn Marking.new(take remaining: List<Entry>, scales: (Scale, Scale)) -> Marking
    fails ScalesTooLong {
  proved require are_screened(remaining, scales)
  claim if succeeds {
    result.remaining == old remaining and result.scales == scales
  }

  claim if fails ScalesTooLong(refusal) { refusal.is_right_for(old remaining, scales) }

  (firsts, seconds) = (remaining.map(entry => entry.first), remaining.map(entry => entry.second))
  ends = (find_ends(scales.0, firsts), find_ends(scales.1, seconds))

  // A scale only lacks ends if no item remains, and the least denominator of no marks is 1.
  (some(first_ends), some(second_ends)) = ends
    else return Marking { ends, denominator: 1, blended: [], scales, remaining }

  steps = (longest_step(first_ends, firsts), longest_step(second_ends, seconds))
  proof steps_give_denominators(steps.0, ends.0, firsts)
  proof steps_give_denominators(steps.1, ends.1, seconds)
  denominator = least_common_multiple(length(first_ends) / steps.0, length(second_ends) / steps.1)
    else fail ScalesTooLong { first: ends.0, second: ends.1 }

  blended = remaining.map(entry => Entry {
    index: entry.index,
    first: mark_numerator(first_ends, steps.0, entry.first, denominator),
    second: mark_numerator(second_ends, steps.1, entry.second, denominator),
  })

  Marking { ends, denominator, blended, scales, remaining }
}

// Marks the items that still remain. If a fitted end moves, their marks may be over the limit.
pub fn Marking.after(self, withdrawal: Withdrawal) -> Marking fails ScalesTooLong {
  proved require every entry in @remaining { entry.index < withdrawal.flags.size }

  spec remaining = remaining_after(@remaining, withdrawal.items)
  claim if succeeds { result.remaining == remaining and result.scales == @scales }
  claim if fails ScalesTooLong(refusal) { refusal.is_right_for(remaining, @scales) }
  claim if fails {
    has_fitted_scale(@scales) and any entry in @blended { withdrawal.items.has(entry.index) }
  }

  prove if (every entry in @blended { not withdrawal.items.has(entry.index) }) {
    remaining == @remaining
  }

  proof fewer_marks_keep_denominator(@denominator, @ends, @remaining, remaining)
  Marking(withdrawal.remaining(@remaining), @scales)
}

pub fn Marking.marks(self) -> List<Marks> {
  claim are_fractions_of(result, @blended, @denominator)

  @blended.map(entry => Marks {
    item: entry.index,
    first: in_lowest_terms(entry.first, @denominator),
    second: in_lowest_terms(entry.second, @denominator),
  })
}

// The marks that are shown are the blended numbers, over the denominator.
pub spec fn are_fractions_of(shown: [Marks], blended: [Entry], denominator: Int) -> Bool {
  shown.size == blended.size and every at, marks in shown {
    marks.item == blended[at].index
      and is_fraction(marks.first, blended[at].first, denominator)
      and is_fraction(marks.second, blended[at].second, denominator)
  }
}

pub spec fn has_fitted_scale(scales: (Scale, Scale)) -> Bool {
  scales.0 is :fitted(_) or scales.1 is :fitted(_)
}

// It names the right ends, and no Int is a common denominator of the marks.
pub spec fn ScalesTooLong.is_right_for(self, remaining: [Entry], scales: (Scale, Scale)) -> Bool {
  are_both_ends((@first, @second), remaining, scales)
    and every n: Int { not is_common_denominator(n, (@first, @second), remaining) }
}

pub spec fn are_both_ends(
  ends: (Ends?, Ends?),
  remaining: [Entry],
  scales: (Scale, Scale),
) -> Bool {
  are_ends(ends.0, scales.0, remaining.map(entry => entry.first))
    and are_ends(ends.1, scales.1, remaining.map(entry => entry.second))
}

spec fn is_common_denominator(n: Int, ends: (Ends?, Ends?), remaining: [Entry]) -> Bool {
  is_denominator(n, ends.0, remaining.map(entry => entry.first))
    and is_denominator(n, ends.1, remaining.map(entry => entry.second))
}

spec fn is_least_common_denominator(least: Int, ends: (Ends?, Ends?), remaining: [Entry]) -> Bool {
  opaque
  is_common_denominator(least, ends, remaining) and every n: Int {
    if is_common_denominator(n, ends, remaining) { least <= n }
  }
}
