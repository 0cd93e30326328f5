// The main promises about scales, in plain arithmetic on the caller's own items.
part of proved

// The items in `withdrawn` are withdrawn at the given pace, after all the items are ranked.
pub data Request {
  items: List<Item>,
  first: Scale,
  second: Scale,
  from: Weight,
  to: Weight,
  withdrawn: List<Int>,
  pace: Pace,
}

fn Request.ranking(self) -> Ranking {
  claim if succeeds {
    ranks_marks_of(result, self) and identical(result.bounds(), (@from, @to))
  }

  var ranking = rankdial.rank_on_scales(
    @items,
    item => item.first,
    @first,
    item => item.second,
    @second,
    @from,
    @to,
  )
  withdraw_items(edit ranking, @withdrawn, @pace)
  proof scales_give_marks(ranking, self)
  ranking
}

spec fn Request.keeps(self, index: Int) -> Bool {
  item = @items.get(index) else return false
  not misses(@first, item.first) and not misses(@second, item.second) and not @withdrawn.has(index)
}

// The blend of an item's marks, times both lengths and the weight's denominator.
spec fn marked_blend(item: Item, ends: (Ends?, Ends?), weight: Weight) -> Int {
  opaque
  weight.first_parts() * gain(ends.0, item.first) * span(ends.1)
    + weight.second_parts() * gain(ends.1, item.second) * span(ends.0)
}

// `rank_on_scales` itself claims that the ends are the right ones.
pub fn order_on_scales(request: Request, weight: Weight) -> (List<Size>, (Ends?, Ends?)) {
  // It has just the items that aren't ruled out.
  claim if succeeds {
    every item: Size { result.0.has(item) == request.keeps(item) }
  }

  // It's a direct, stable sort by their blended marks.
  claim if succeeds {
    (order, ends) = result
    every lower in 0..order.size {
      every upper in 0..lower {
        lead = marked_blend(request.items[order[upper]], ends, weight)
          - marked_blend(request.items[order[lower]], ends, weight)
        lead > 0 or (lead == 0 and order[upper] < order[lower])
      }
    }
  }

  ranking = request.ranking()
  proof marks_blend_alike(ranking, request, weight)
  (ranking.order_at(weight), ranking.ends())
}

// Each mark that's shown is the exact one, and each remaining item has its marks shown.
pub fn marks_are_shown(request: Request) -> ProofOnly<Bool> {
  claim if succeeds { result }

  ranking = request.ranking()
  (shown, ends) = (ranking.marks(), ranking.ends())
  proof_only(
    (every item: Size {
      request.keeps(item) == any marks in shown { marks.item == item }
    })
      and every marks in shown {
        item = request.items[marks.item]
        is_mark(marks.first.numerator, marks.first.denominator, ends.0, item.first)
          and is_mark(marks.second.numerator, marks.second.denominator, ends.1, item.second)
      }
  )
}

// Nobody is shown an offer that misses her budget or her minimum, anywhere in the answers.
pub fn is_ever_shown(request: Request, item: Size, count: Size) -> Bool {
  require item < request.items.size
  claim if succeeds and result { request.keeps(item) }

  ranking = request.ranking()
  ranking.leaders().any(stay => stay.item == item)
    or not ranking.top_ranges(count)[item].is_empty()
    or ranking.crossings()
      .any(crossing => crossing.ties.any(tie => tie.before.has(item) or tie.after.has(item)))
}

// A better score never gets a lower mark.
pub proof fn a_better_score_never_hurts(ends: Ends, score: Int, better: Int) {
  require if ends.worst < ends.best { score <= better } else { better <= score }
  claim gain(ends, score) <= gain(ends, better)
}

// Changing a score's unit or its zero, along with the ends, changes no mark.
pub proof fn units_change_no_mark(ends: Ends, converted: Ends, unit: Int, zero: Int, score: Int) {
  require unit != 0,
    converted.worst == ends.worst * unit + zero,
    converted.best == ends.best * unit + zero
  claim gain(converted, score * unit + zero) * span(ends) == gain(ends, score) * span(converted)

  if ends.worst != ends.best {
    stretch = max(unit, -unit)
    prove span(converted) == span(ends) * stretch
    prove gain(converted, score * unit + zero) == gain(ends, score) * stretch
  }
}

// Like `every_call`, for a ranking on scales.
pub fn every_call_on_scales(request: Request, weight: Weight, count: Size) -> Text {
  claim never panics

  ranking = request.ranking() catch refusal { return "{refusal}" }
  _ = (ranking.bounds(), ranking.crossings(), ranking.top_ranges(count), ranking.leaders())
  "{ranking.ends()} {ranking.marks()} {ranking.ruled_out()} {ranking.order_at(weight)}"
}
