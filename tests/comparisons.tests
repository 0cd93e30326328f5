// Compares all of a ranking's answers with the slow models', or with another ranking's.
import rankdial { Crossing, EqualEnds, Marks, Ranking, ScalesTooLong, Stay, Tie, Weight }
import ./helpers { refusal_of }
import ./inputs { Request }
import ./model { Fraction, Scores }
import ./scales_model { Answers, direct_sort, reduced }

pub fn check_against_model(request: Request) {
  match scales_model.outcome_of(request) {
    :equal_ends(expected) => {
      expect refusal_of(() => request.real_ranking()) is EqualEnds(real) and real == expected
    }
    :over_limit(expected) => {
      expect refusal_of(() => request.real_ranking()) is ScalesTooLong(real) and real == expected
    }
    :ranked(expected) => {
      ranking = request.real_ranking()
      expect ranking.marks().map(each => (each.item, each.first, each.second))
        == expected.marked.map(each => (each.item, reduced(each.first), reduced(each.second)))
      check_answers(ranking, expected, request.from, request.to)
    }
  }
}

// Checks the ranking with the items withdrawn at once, and then after each single withdrawal, up to
// and including the first refusal.
pub fn check_withdrawals(take request: Request, items: [Size]) {
  _ = request.real_ranking() catch _ { return }
  check_against_model(Request { ..request, withdrawn: items, is_at_once: true })

  for item in items {
    _ = request.real_ranking() catch _ { return }
    request.withdrawn.push(item)
    check_against_model(request)
  }
}

// Checks all but the marks, which a ranking without scales doesn't have.
pub fn check_answers(ranking: Ranking, expected: Answers, from: Fraction, to: Fraction) {
  Answers { ends, ruled_out, marked, denominator } = expected
  item_count = marked.size + ruled_out.size
  expect ranking.ends() == ends
  expect ranking.ruled_out() == ruled_out

  // The model of crossings takes whole numbers.
  whole = marked.map(each => Scores {
    first: Int(each.first.numerator * denominator / each.first.denominator),
    second: Int(each.second.numerator * denominator / each.second.denominator),
  })

  expect ranking.crossings() == renumbered(model.crossings(whole, from, to), at => marked[at].item)

  leaders = ranking.leaders()
  tops = List.filled_by(item_count + 2, count => ranking.top_ranges(count))
  for top in tops {
    expect top.size == item_count
    expect ranking.ruled_out().all(each => top[each.item].is_empty())
  }

  for at in model.telling_weights(whole, from, to) {
    (weight, order) = (at.weight(), direct_sort(marked, at))
    expect ranking.order_at(weight) == order
    expect leaders.filter(stay => stay.range.has(weight)).map(stay => stay.item)
      == order.first_items(1)
    for count, top in tops {
      for item, ranges in top {
        expect ranges.any(range => range.has(weight)) == order.first_items(count).has(item)
      }
    }
  }
}

// `index_of` gives the index in the second ranking of each item in the first.
pub fn check_alike(ranking: Ranking, other: Ranking, index_of: fn(Size) -> Size) {
  expect other.marks() == ranking.marks().map(each => Marks { ..each, item: index_of(each.item) })
  expect other.crossings() == renumbered(ranking.crossings(), index_of)
  expect other.leaders()
    == ranking.leaders().map(stay => Stay { ..stay, item: index_of(stay.item) })
  for step in 0..=12 {
    expect other.order_at(Weight(step, 12)) == ranking.order_at(Weight(step, 12)).map(index_of)
  }

  for count in 0..=ranking.marks().size + 1 {
    top = other.top_ranges(count)
    for item, ranges in ranking.top_ranges(count) { expect top[index_of(item)] == ranges }
  }
}

fn renumbered(crossings: [Crossing], index_of: fn(Size) -> Size) -> List<Crossing> {
  crossings.map(crossing => Crossing {
    weight: crossing.weight,
    ties: crossing.ties.map(tie => {
      Tie { place: tie.place, before: tie.before.map(index_of), after: tie.after.map(index_of) }
    }),
  })
}
