part of proved

// What's ranked is the remaining items' marks, over some one denominator.
spec fn ranks_marks_of(ranking: Ranking, request: Request) -> Bool {
  denominator = ranking.denominator() else return false
  ranking.scored().size == request.items.size
    and (every item: Size { has_item(ranking.blended(), item) == request.keeps(item) })
    and every entry in ranking.blended() {
      entry.index < request.items.size
        and has_marks_of(entry, request.items[entry.index], ranking.ends(), denominator)
    }
}

spec fn has_marks_of(entry: Entry, item: Item, ends: (Ends?, Ends?), denominator: Int) -> Bool {
  is_mark(entry.first, denominator, ends.0, item.first)
    and is_mark(entry.second, denominator, ends.1, item.second)
}

proof fn scales_give_marks(ranking: Ranking, request: Request) {
  require are_scores_of(ranking.scored(), request.items),
    ranking.scales() == (request.first, request.second),
    ranking.withdrawn() == request.withdrawn
  claim ranks_marks_of(ranking, request)
}

proof fn mark_is_gain_over_span(numerator: Int, denominator: Int, ends: Ends?, score: Int) {
  claim is_mark(numerator, denominator, ends, score)
    == (ends is not none
      and denominator > 0
      and numerator * span(ends) == gain(ends, score) * denominator)
}

proof fn blend_is_in_proportion(
  entry: Entry,
  item: Item,
  ends: (Ends?, Ends?),
  denominator: Int,
  weight: Weight,
) {
  require has_marks_of(entry, item, ends, denominator)
  claim entry.blend(weight) * (span(ends.0) * span(ends.1))
    == marked_blend(item, ends, weight) * denominator

  // Each score is in proportion to its mark, so their blend is too.
  mark_is_gain_over_span(entry.first, denominator, ends.0, item.first)
  mark_is_gain_over_span(entry.second, denominator, ends.1, item.second)
}

proof fn marks_blend_alike(ranking: Ranking, request: Request, weight: Weight) {
  require ranks_marks_of(ranking, request)

  spec (items, ends) = (request.items, ranking.ends())
  claim every a in ranking.blended() {
    every b in ranking.blended() {
      (a.blend(weight) > b.blend(weight))
        == (marked_blend(items[a.index], ends, weight) > marked_blend(items[b.index], ends, weight))
    }
  } by {
    if ranking.denominator() is some(denominator) {
      blend_is_in_proportion(a, items[a.index], ends, denominator, weight)
      blend_is_in_proportion(b, items[b.index], ends, denominator, weight)
    }
  }
}
