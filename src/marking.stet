// Rules out the items that miss a stated worst or are withdrawn, and turns the others' scores into
// marks.
import ./divisors { least_common_multiple }
import ./entry { Entry, is_numbered }
import ./scale {
  Ends, EqualEnds, Mark, Scale, are_ends, check_ends, find_ends, has_equal_ends, in_lowest_terms,
  is_denominator, is_fraction, is_mark, length, longest_step, mark_numerator, misses, rules_out,
  steps_give_denominators,
}
import ./withdrawal { Withdrawal, remaining_after }

part lemmas/marking

// `blended` has the remaining items, in input order. Their scores are their marks times
// `denominator`. Both scales share it, so these whole numbers blend just as the marks do.
pub type Marking {
  pub readonly ends: (Ends?, Ends?),
  pub readonly denominator: Int,
  pub readonly blended: List<Entry>,
  pub readonly ruled_out: List<RuledOut>,

  // A withdrawal can move a fitted end, so the scales and the remaining items' own scores are kept.
  pub readonly scales: (Scale, Scale)?,
  remaining: List<Entry>,
} where denominator > 0
  claim is_numbered(@blended) and every entry in @blended { entry.first >= 0 and entry.second >= 0 }
  claim if @scales is some((first, second)) { are_screened(@remaining, first, second) }
  claim @is_for(@remaining, @scales)

pub data Marks { item: Size, first: Mark, second: Mark }

// An item, which of its scores are worse than a stated worst, and whether it was withdrawn. At
// least one of the three is true.
pub data RuledOut { item: Size, by_first: Bool, by_second: Bool, withdrawn: Bool = false }

// The remaining items' marks are over the limit, on the scales with these ends.
pub data ScalesTooLong { first: Ends?, second: Ends? }

ScalesTooLong is Shown {
  fn text(self) -> Text {
    scales = "{describe(@first)} and {describe(@second)}"
    limit = "have denominators with a least common multiple above 2^63 - 1"
    "the marks on {scales} {limit}, so try rounding the scores to a larger unit"
  }
}

fn describe(ends: Ends?) -> Text {
  if ends is some(known) { "a scale from {known}" } else { "a scale with no ends" }
}

// What a ranking without scales has to show.
pub fn Marking.empty() -> Marking {
  Marking {
    ends: (none, none),
    denominator: 1,
    blended: [],
    ruled_out: [],
    scales: none,
    remaining: [],
  }
}

pub fn Marking.new(scored: [Entry], first: Scale, second: Scale) -> Marking
    fails EqualEnds | ScalesTooLong {
  proved require every index, entry in scored { entry.index == index }
  claim if succeeds { result.blended.size + result.ruled_out.size == scored.size }
  claim if succeeds {
    every entry in result.blended { entry.index < scored.size }
  }

  claim if succeeds { result.is_of(scored, (first, second), []) }
  claim (fails EqualEnds) == (has_equal_ends(first) or has_equal_ends(second))
  claim if fails EqualEnds(refusal) { refusal.is_right_for(first, second) }
  claim if fails ScalesTooLong(refusal) { refusal.is_of(scored, first, second) }

  check_ends(first, :first)
  check_ends(second, :second)

  // This comes before fitting, so that an item that's ruled out can't move an end.
  (remaining, ruled_out) = screen(scored, first, second)
  put_on_scales(remaining, ruled_out, first, second)
}

// Rules out the withdrawn items, and marks the rest again. If a fitted end moves, the new
// marks may be over the limit. For the proof, `verdicts` has every item's reasons so far.
pub fn Marking.after(self, withdrawal: Withdrawal, verdicts: ProofOnly<List<RuledOut>>) -> Marking
    fails ScalesTooLong {
  proved require verdicts.size == withdrawal.flags.size and lists_reasons(@ruled_out, verdicts)
  proved require every entry in @blended { entry.index < withdrawal.flags.size }

  spec remaining = remaining_after(@remaining, withdrawal.items)
  claim if succeeds {
    result.scales == @scales and result.ruled_out == listed_after(verdicts, withdrawal.items)
  }

  claim if succeeds { result.is_for(remaining, @scales) }
  claim if fails ScalesTooLong(refusal) {
    @scales is some((first, second)) and refusal.is_for(remaining, first, second)
  }

  claim if fails {
    has_fitted_scale(@scales) and any entry in @blended { withdrawal.items.has(entry.index) }
  }

  ruled_out = with_withdrawals(@ruled_out, withdrawal, verdicts)
  (first, second) = @scales else return Marking { ..Marking.empty(), ruled_out }
  prove if (every entry in @blended { not withdrawal.items.has(entry.index) }) {
    remaining == @remaining
  }

  proof fewer_marks_keep_denominator(@denominator, @ends, @remaining, remaining)
  put_on_scales(withdrawal.remaining(@remaining), ruled_out, first, second)
}

// Merges the withdrawn items into the list, where each keeps any reasons that it had.
fn with_withdrawals(
  ruled_out: [RuledOut],
  withdrawal: Withdrawal,
  verdicts: ProofOnly<List<RuledOut>>,
) -> List<RuledOut> {
  proved require verdicts.size == withdrawal.flags.size and lists_reasons(ruled_out, verdicts)
  claim result == listed_after(verdicts, withdrawal.items)

  var listed = List<RuledOut>(), next: Size = 0
  for item, is_withdrawn in withdrawal.flags {
    invariant listed == listed_after(verdicts[..item], withdrawal.items)
    invariant next == verdicts[..item].filter(has_reason).size

    proof listed_in_turn(ruled_out, verdicts, item)
    if ruled_out.get(next) is some(out) and out.item == item {
      listed.push(RuledOut { ..out, withdrawn: out.withdrawn or is_withdrawn })
      next += 1
    } else if is_withdrawn {
      listed.push(RuledOut { item, by_first: false, by_second: false, withdrawn: true })
    }
  }

  listed
}

fn put_on_scales(
  take remaining: List<Entry>,
  take ruled_out: List<RuledOut>,
  first: Scale,
  second: Scale,
) -> Marking fails ScalesTooLong {
  proved require are_screened(remaining, first, second)
  claim if succeeds {
    result.ruled_out == old ruled_out and result.is_for(old remaining, (first, second))
  }

  claim if fails ScalesTooLong(refusal) { refusal.is_for(old remaining, first, second) }

  scales = (first, second)
  (firsts, seconds) = (remaining.map(entry => entry.first), remaining.map(entry => entry.second))
  ends = (find_ends(first, firsts), find_ends(second, seconds))

  // A scale only lacks ends if no item remains.
  (some(first_ends), some(second_ends)) = ends
    else return Marking { ends, denominator: 1, blended: [], ruled_out, scales, remaining }

  steps = (longest_step(first_ends, firsts), longest_step(second_ends, seconds))
  proof steps_give_denominators(steps.0, ends.0, firsts)
  proof steps_give_denominators(steps.1, ends.1, seconds)
  denominator = least_common_multiple(length(first_ends) / steps.0, length(second_ends) / steps.1)
    else fail ScalesTooLong { first: ends.0, second: ends.1 }

  blended = remaining.map(entry => Entry {
    index: entry.index,
    first: mark_numerator(first_ends, steps.0, entry.first, denominator),
    second: mark_numerator(second_ends, steps.1, entry.second, denominator),
  })

  Marking { ends, denominator, blended, ruled_out, scales, remaining }
}

pub fn Marking.marks(self) -> List<Marks> {
  claim result.size == @blended.size and every at, marks in result {
    marks.item == @blended[at].index
      and is_fraction(marks.first, @blended[at].first, @denominator)
      and is_fraction(marks.second, @blended[at].second, @denominator)
  }

  @blended.map(entry => Marks {
    item: entry.index,
    first: in_lowest_terms(entry.first, @denominator),
    second: in_lowest_terms(entry.second, @denominator),
  })
}

fn screen(scored: [Entry], first: Scale, second: Scale) -> (List<Entry>, List<RuledOut>) {
  proved require every index, entry in scored { entry.index == index }
  proved require not has_equal_ends(first) and not has_equal_ends(second)
  claim result.0.size + result.1.size == scored.size
  claim result.0 == remaining_of(scored, (first, second), [])
  claim result.1 == ruled_out_of(scored, (first, second), [])
  claim result.0.all_distinct(entry => entry.index)

  var remaining = List<Entry>(), ruled_out = List<RuledOut>()
  for entry in scored {
    (by_first, by_second) = (rules_out(first, entry.first), rules_out(second, entry.second))
    if by_first or by_second {
      ruled_out.push(RuledOut { item: entry.index, by_first, by_second })
    } else {
      remaining.push(entry)
    }
  }

  (remaining, ruled_out)
}

// Just the right items are ruled out, the ends are those of the rest, and every mark is exact.
pub spec fn Marking.is_of(
  self,
  scored: [Entry],
  scales: (Scale, Scale)?,
  withdrawn: [Int],
) -> Bool {
  opaque
  @ruled_out == ruled_out_of(scored, scales, withdrawn)
    and @is_for(remaining_of(scored, scales, withdrawn), scales)
}

spec fn Marking.is_for(self, remaining: [Entry], scales: (Scale, Scale)?) -> Bool {
  (first, second) =
    scales else return @scales is none and @ends is (none, none) and @blended.size == 0
  @scales == (first, second)
    and @remaining == remaining
    and are_both_ends(@ends, remaining, first, second)
    and is_least_common_denominator(@denominator, @ends, remaining)
    and @blended.size == remaining.size
    and every at, entry in @blended {
      entry.index == remaining[at].index
        and is_mark(entry.first, @denominator, @ends.0, remaining[at].first)
        and is_mark(entry.second, @denominator, @ends.1, remaining[at].second)
    }
}

pub spec fn has_fitted_scale(scales: (Scale, Scale)?) -> Bool {
  scales is some((first, second)) and (first is :fitted(_) or second is :fitted(_))
}

// It's the right refusal for these items, with none withdrawn.
pub spec fn ScalesTooLong.is_of(self, scored: [Entry], first: Scale, second: Scale) -> Bool {
  @is_for(remaining_of(scored, (first, second), []), first, second)
}

// It names the right ends, and no Int is a common denominator of the marks.
pub spec fn ScalesTooLong.is_for(self, remaining: [Entry], first: Scale, second: Scale) -> Bool {
  are_both_ends((@first, @second), remaining, first, second)
    and every n: Int { not is_common_denominator(n, (@first, @second), remaining) }
}

pub spec fn remaining_of(scored: [Entry], scales: (Scale, Scale)?, withdrawn: [Int]) -> [Entry] {
  scored.filter(entry => not has_reason(verdict_on(entry, scales, withdrawn)))
}

pub spec fn ruled_out_of(scored: [Entry], scales: (Scale, Scale)?, withdrawn: [Int]) -> [RuledOut] {
  verdicts_on(scored, scales, withdrawn).filter(has_reason)
}

pub spec fn verdicts_on(scored: [Entry], scales: (Scale, Scale)?, withdrawn: [Int]) -> [RuledOut] {
  scored.map(entry => verdict_on(entry, scales, withdrawn))
}

spec fn verdict_on(entry: Entry, scales: (Scale, Scale)?, withdrawn: [Int]) -> RuledOut {
  RuledOut {
    item: entry.index,
    by_first: scales is some((first, _)) and misses(first, entry.first),
    by_second: scales is some((_, second)) and misses(second, entry.second),
    withdrawn: withdrawn.has(entry.index),
  }
}

spec fn has_reason(verdict: RuledOut) -> Bool {
  verdict.by_first or verdict.by_second or verdict.withdrawn
}

spec fn are_both_ends(
  ends: (Ends?, Ends?),
  remaining: [Entry],
  first: Scale,
  second: Scale,
) -> Bool {
  are_ends(ends.0, first, remaining.map(entry => entry.first))
    and are_ends(ends.1, second, remaining.map(entry => entry.second))
}

spec fn is_common_denominator(n: Int, ends: (Ends?, Ends?), remaining: [Entry]) -> Bool {
  is_denominator(n, ends.0, remaining.map(entry => entry.first))
    and is_denominator(n, ends.1, remaining.map(entry => entry.second))
}

spec fn is_least_common_denominator(least: Int, ends: (Ends?, Ends?), remaining: [Entry]) -> Bool {
  opaque
  is_common_denominator(least, ends, remaining) and every n: Int {
    if is_common_denominator(n, ends, remaining) { least <= n }
  }
}
