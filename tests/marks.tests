// Compares rankings on scales with a slow model, which keeps each mark as a fraction of its own.
import big { Integer }
import rankdial {
  Crossing, Direction, Ends, EqualEnds, Mark, Marks, Ranking, RuledOut, Scale, ScalesTooLong, Score,
  Stay, Tie, Weight,
}
import ./model { Fraction, Scores, SmallScore, Twelfths }

type SmallScale = stated(SmallScore, SmallScore) | fitted(Direction)

// The ends are spread out, so that a scale often keeps most of the items.
fn SmallScale.scale(self) -> Scale {
  match self {
    :stated(worst, best) => :stated(2 * worst, best)
    :fitted(direction) => :fitted(direction)
  }
}

data Request {
  items: List<Scores>,
  first: Scale,
  second: Scale,
  from: Fraction = model.zero,
  to: Fraction = model.one,
  withdrawn: List<Size> = [],
  is_at_once: Bool = false,
}

fn Request.real_ranking(self) -> Ranking {
  (from, to) = (@from.weight(), @to.weight())
  ranking = rankdial.rank_on_scales(
    @items,
    item => item.first,
    @first,
    item => item.second,
    @second,
    from,
    to,
  )
  if @is_at_once { ranking.withdraw_all(@withdrawn) } else { withdraw_each(ranking, @withdrawn) }
}

fn withdraw_each(take ranking: Ranking, items: [Size]) -> Ranking {
  for item in items { ranking = ranking.withdraw(item) }
  ranking
}

// (score - worst) / (best - worst), with a positive denominator.
fn share(worst: Int, best: Int, score: Int) -> Fraction {
  span = i128(best) - worst
  Fraction { numerator: (i128(score) - worst) * span.sign(), denominator: span.abs() }
}

fn misses(scale: Scale, score: Int) -> Bool {
  scale is :stated(worst, best) and share(worst, best, score).numerator < 0
}

fn model_ends(scale: Scale, scores: [Int]) -> Ends? {
  if scale is :stated(worst, best) { return Ends { worst, best } }
  var worst_first = scores.sorted()
  if scale is :fitted(:lower_is_better) { worst_first.reverse() }
  Ends { worst: try worst_first.first(), best: try worst_first.last() }
}

fn model_mark(ends: Ends?, score: Int) -> Fraction {
  Ends { worst, best } = ends else panic("an item remains, so its scales have ends")
  mark = share(worst, best, score)
  if worst == best or mark.numerator > mark.denominator { model.one } else { mark }
}

fn gcd(a: i128, b: i128) -> i128 {
  if b == 0 { a } else { gcd(b, a % b) }
}

fn reduced(mark: Fraction) -> Mark {
  divisor = gcd(mark.numerator, mark.denominator)
  Mark { numerator: Int(mark.numerator / divisor), denominator: Int(mark.denominator / divisor) }
}

data Marked { item: Size, first: Fraction, second: Fraction }

// The least common multiple of the marks' denominators, in lowest terms, if it's within the limit.
fn common_denominator(marked: [Marked]) -> Int? {
  var multiple = 1
  for mark in marked.map(each => each.first) + marked.map(each => each.second) {
    denominator = mark.denominator / gcd(mark.numerator, mark.denominator)
    multiple = try model.times(multiple, denominator / gcd(denominator, multiple)).to_int()
  }

  multiple
}

// The numerator and the denominator of (1 - at) * first + at * second.
fn Marked.blend(self, at: Fraction) -> (Integer, Integer) {
  first = product(at.denominator - at.numerator, @first.numerator, @second.denominator)
  second = product(at.numerator, @second.numerator, @first.denominator)
  (first.add(second), product(at.denominator, @first.denominator, @second.denominator))
}

fn product(a: i128, b: i128, c: i128) -> Integer { model.times(a, b).mul(Integer.from_i128(c)) }

fn direct_sort(marked: [Marked], at: Fraction) -> List<Size> {
  var blends = marked.map(each => (each.item, each.blend(at)))
  blends.sort_with(((_, a), (_, b)) => a.0.mul(b.1).compare(b.0.mul(a.1)) > 0)
  blends.map(((item, _)) => item)
}

fn renumbered(crossings: [Crossing], index_of: fn(Size) -> Size) -> List<Crossing> {
  crossings.map(crossing => Crossing {
    weight: crossing.weight,
    ties: crossing.ties.map(tie => {
      Tie { place: tie.place, before: tie.before.map(index_of), after: tie.after.map(index_of) }
    }),
  })
}

fn has_reason(verdict: RuledOut) -> Bool {
  verdict.by_first or verdict.by_second or verdict.withdrawn
}

fn check_against_model(request: Request) {
  for (score, scale) in [(Score.first, request.first), (Score.second, request.second)] {
    if scale is :stated(worst, best) and worst == best {
      _ = request.real_ranking() catch EqualEnds(refusal) {
        expect refusal == EqualEnds { score, number: worst }
        return
      }

      panic("expected a refusal")
    }
  }

  verdicts = List.filled_by(request.items.size, item => RuledOut {
    item,
    by_first: misses(request.first, request.items[item].first),
    by_second: misses(request.second, request.items[item].second),
    withdrawn: request.withdrawn.has(item),
  })

  remaining = verdicts.filter(each => not has_reason(each)).map(each => each.item)
  first = model_ends(request.first, remaining.map(item => request.items[item].first))
  second = model_ends(request.second, remaining.map(item => request.items[item].second))
  marked = remaining.map(item => Marked {
    item,
    first: model_mark(first, request.items[item].first),
    second: model_mark(second, request.items[item].second),
  })

  multiple = common_denominator(marked)
  ranking = request.real_ranking() catch ScalesTooLong(refusal) {
    expect multiple is none and refusal == ScalesTooLong { first, second }
    return
  }

  expect ranking.ends() == (first, second)
  expect ranking.ruled_out() == verdicts.filter(has_reason)

  expect ranking.marks().map(each => (each.item, each.first, each.second))
    == marked.map(each => (each.item, reduced(each.first), reduced(each.second)))
  denominator = multiple else panic("expected a refusal")
  check_answers(ranking, request.items.size, request.from, request.to, marked, denominator)
}

fn check_answers(
  ranking: Ranking,
  item_count: Size,
  from: Fraction,
  to: Fraction,
  marked: [Marked],
  multiple: Int,
) {
  // The model of crossings takes whole numbers.
  whole = marked.map(each => Scores {
    first: Int(each.first.numerator * multiple / each.first.denominator),
    second: Int(each.second.numerator * multiple / each.second.denominator),
  })

  expect ranking.crossings() == renumbered(model.crossings(whole, from, to), at => marked[at].item)

  leaders = ranking.leaders()
  tops = List.filled_by(item_count + 2, count => ranking.top_ranges(count))
  for top in tops {
    expect top.size == item_count
    expect ranking.ruled_out().all(each => top[each.item].is_empty())
  }

  for at in model.telling_weights(whole, from, to) {
    (weight, order) = (at.weight(), direct_sort(marked, at))
    expect ranking.order_at(weight) == order
    expect leaders.filter(stay => stay.range.has(weight)).map(stay => stay.item)
      == order.first_items(1)
    for count, top in tops {
      for item, ranges in top {
        expect ranges.any(range => range.has(weight)) == order.first_items(count).has(item)
      }
    }
  }
}

test "a ranking on scales matches the model" (
  pairs: [(SmallScore, SmallScore)],
  first: SmallScale,
  second: SmallScale,
  a: Twelfths,
  b: Twelfths,
) {
  (from, to) = model.range_of(a, b)
  request = Request { items: model.few_scores(pairs), first: first.scale(), second: second.scale() }
  check_against_model(request)
  check_against_model(Request { ..request, from, to })
}

test "scores and scales of any size match the model" (
  items: [Scores],
  first: Scale,
  second: Scale,
) {
  check_against_model(Request { items: items.first_items(8), first, second })
}

test "extreme scores match the model on scales at and just over the limit" {
  (low, high) = (Int.min_value(), Int.max_value())
  scales: List<Scale> = [
    :stated(0, high),
    :stated(high, 0),
    :stated(low, -1),
    :stated(-1, low),
    :stated(low, 0),
    :stated(-3, 46),
    :stated(high, high - 2),
    :fitted(:higher_is_better),
    :fitted(:lower_is_better),
  ]

  check_against_model(Request {
    items: model.extreme_scores(),
    first: each(scales),
    second: each(scales),
  })
}

// `index_of` gives the index in the second ranking of each item in the first.
fn check_alike(ranking: Ranking, other: Ranking, index_of: fn(Size) -> Size) {
  expect other.marks() == ranking.marks().map(each => Marks { ..each, item: index_of(each.item) })
  expect other.crossings() == renumbered(ranking.crossings(), index_of)
  expect other.leaders()
    == ranking.leaders().map(stay => Stay { ..stay, item: index_of(stay.item) })
  for step in 0..=12 {
    expect other.order_at(Weight(step, 12)) == ranking.order_at(Weight(step, 12)).map(index_of)
  }

  for count in 0..=ranking.marks().size + 1 {
    top = other.top_ranges(count)
    for item, ranges in ranking.top_ranges(count) { expect top[index_of(item)] == ranges }
  }
}

// Two scales of such scores are often over the limit, and they leave room for a factor of 2^15.
type LargeScore = Int where -(1 << 47) <= it <= 1 << 47

// A small scale's ends still fit in an Int with this as a factor and an offset. Its length may not.
type Huge = Int where -(1 << 60) <= it <= 1 << 60

// A negative factor turns a score around, as from a price to a saving.
data Conversion { factor: Huge, offset: Huge } where factor != 0

fn Conversion.score(self, score: Int) -> Int { score * @factor + @offset }

fn Conversion.scale(self, scale: Scale) -> Scale {
  match scale {
    :stated(worst, best) => :stated(@score(worst), @score(best))
    :fitted(_) if @factor > 0 => scale
    :fitted(:higher_is_better) => :fitted(:lower_is_better)
    :fitted(:lower_is_better) => :fitted(:higher_is_better)
  }
}

fn check_conversion(request: Request, a: Conversion, b: Conversion) {
  converted = Request {
    ..request,
    items: request.items.map(item => Scores {
      first: a.score(item.first),
      second: b.score(item.second),
    }),
    first: a.scale(request.first),
    second: b.scale(request.second),
  }

  ranking = request.real_ranking() catch refusal {
    if refusal is EqualEnds(_) {
      expect converted.real_ranking() fails EqualEnds { .. }
    } else {
      expect refusal is ScalesTooLong(_)
      expect converted.real_ranking() fails ScalesTooLong { .. }
    }

    return
  }

  other = converted.real_ranking()
  expect other.ruled_out() == ranking.ruled_out()
  check_alike(ranking, other, item => item)
}

test "changing a score's unit or its zero changes no answer" (
  pairs: [(SmallScore, SmallScore)],
  first: SmallScale,
  second: SmallScale,
  a: Conversion,
  b: Conversion,
  picks: [u8],
) {
  request = Request { items: model.few_scores(pairs), first: first.scale(), second: second.scale() }
  check_conversion(request, a, b)
  check_conversion(Request { ..request, withdrawn: indexes(picks, request.items.size) }, a, b)
}

fn fitted_request(
  pairs: [(LargeScore, LargeScore)],
  directions: (Direction, Direction),
) -> Request {
  items = pairs.first_items(6).map(((first, second)) => Scores { first, second })
  Request { items, first: :fitted(directions.0), second: :fitted(directions.1) }
}

test "changing a score's unit or its zero doesn't change whether it's over the limit" (
  pairs: [(LargeScore, LargeScore)],
  directions: (Direction, Direction),
  factors: (i16, i16),
  offset: Huge,
  picks: [u8],
) {
  if factors.0 == 0 or factors.1 == 0 { return }
  (a, b) = (Conversion { factor: factors.0, offset }, Conversion { factor: factors.1, offset })
  request = fitted_request(pairs, directions)
  check_conversion(request, a, b)
  check_conversion(Request { ..request, withdrawn: indexes(picks, request.items.size) }, a, b)
}

test "adding an item that's ruled out changes nothing about the others but their indexes" (
  pairs: [(SmallScore, SmallScore)],
  first: SmallScale,
  second: SmallScale,
  added: Scores,
  position: u8,
) {
  request = Request { items: model.few_scores(pairs), first: first.scale(), second: second.scale() }
  if not misses(request.first, added.first) and not misses(request.second, added.second) { return }

  at = Int(position) % (request.items.size + 1)
  longer = Request { ..request, items: request.items[..at] + [added] + request.items[at..] }
  ranking = request.real_ranking() catch EqualEnds(_) { return }
  other = longer.real_ranking()
  expect other.ends() == ranking.ends()
  check_alike(ranking, other, item => if item < at { item } else { item + 1 })
}

// A few indexes into a list of this size, in any order, and often with repeats.
fn indexes(picks: [u8], size: Size) -> List<Size> {
  if size == 0 { [] } else { picks.first_items(5).map(pick => Size(Int(pick) % size)) }
}

// Checks the ranking with the items withdrawn at once, and then after each single withdrawal, up to
// and including the first refusal.
fn check_withdrawals(take request: Request, items: [Size]) {
  _ = request.real_ranking() catch _ { return }
  check_against_model(Request { ..request, withdrawn: items, is_at_once: true })

  for item in items {
    _ = request.real_ranking() catch _ { return }
    request.withdrawn.push(item)
    check_against_model(request)
  }
}

test "withdrawals on scales match the model" (
  pairs: [(SmallScore, SmallScore)],
  first: SmallScale,
  second: SmallScale,
  a: Twelfths,
  b: Twelfths,
  picks: [u8],
) {
  (items, (from, to)) = (model.few_scores(pairs), model.range_of(a, b))
  request = Request { items, first: first.scale(), second: second.scale(), from, to }
  check_withdrawals(request, indexes(picks, items.size))
}

test "withdrawals that move an end at the limit match the model" {
  high = Int.max_value()
  items = model.scores([(0, 0), (high, high), (high, high - 1), (49, high / 49), (1, 0)])
  higher: Scale = :fitted(:higher_is_better)
  request = Request { items, first: each(higher, :stated(0, high)), second: higher }
  check_withdrawals(request, [each(0..5), each(0..5)])
}

test "withdrawals of large scores match the model" (
  pairs: [(LargeScore, LargeScore)],
  directions: (Direction, Direction),
  picks: [u8],
) {
  request = fitted_request(pairs, directions)
  check_against_model(request)
  check_withdrawals(request, indexes(picks, request.items.size))
}

const far_end = 5_000_000_000

fn near_an_end(score: SmallScore) -> Int {
  if score < 0 { far_end + 1 + score } else { score }
}

// Both scales start with one length. As items go, the marks move in and out of the limit.
test "only the items that finally remain are held to the limit" (
  pairs: [(SmallScore, SmallScore)],
  picks: [u8],
) {
  drawn = pairs.first_items(4).map(((first, second)) => (near_an_end(first), near_an_end(second)))
  items = model.scores([(far_end, far_end)] + drawn + [(0, 0)])
  check_against_model(Request {
    items,
    first: :fitted(:lower_is_better),
    second: :fitted(:higher_is_better),
    withdrawn: indexes(picks, items.size),
    is_at_once: true,
  })
}

test "withdrawals without scales match the model" (
  pairs: [(SmallScore, SmallScore)],
  a: Twelfths,
  b: Twelfths,
  picks: [u8],
) {
  (items, (from, to)) = (model.few_scores(pairs), model.range_of(a, b))
  withdrawn = indexes(picks, items.size)
  var ruled_out = List<RuledOut>(), remaining = List<Marked>()
  for item, scores in items {
    if withdrawn.has(item) {
      ruled_out.push(RuledOut { item, by_first: false, by_second: false, withdrawn: true })
    } else {
      remaining.push(Marked {
        item,
        first: Fraction { numerator: scores.first, denominator: 1 },
        second: Fraction { numerator: scores.second, denominator: 1 },
      })
    }
  }

  original = model.real_ranking(items, from, to)
  for ranking in [withdraw_each(original, withdrawn), original.withdraw_all(withdrawn)] {
    expect ranking.ruled_out() == ruled_out
    check_answers(ranking, items.size, from, to, remaining, 1)
  }
}

test "withdrawing the same items in another order, again, or at once changes no answer" (
  pairs: [(SmallScore, SmallScore)],
  first: SmallScale,
  second: SmallScale,
  picks: [u8],
) {
  request = Request { items: model.few_scores(pairs), first: first.scale(), second: second.scale() }
  withdrawn = indexes(picks, request.items.size)
  on_scales = request.real_ranking() catch EqualEnds(_) { return }
  for original in [on_scales, model.real_ranking(request.items)] {
    ranking = withdraw_each(original, withdrawn)
    mixed = withdrawn.reversed() + withdrawn
    for other in [
      withdraw_each(original, mixed),
      original.withdraw_all(mixed),
      ranking.withdraw_all(mixed),
    ] {
      expect other.ends() == ranking.ends() and other.ruled_out() == ranking.ruled_out()
      check_alike(ranking, other, item => item)
    }
  }
}
