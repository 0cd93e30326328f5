// Compares rankings on scales with a slow model.
import rankdial { Direction, EqualEnds, RuledOut, Scale, ScalesTooLong }

import ./comparisons { check_against_model, check_alike, check_answers }
import ./inputs { LargeScore, Request, SmallScale, SmallScore, Twelfths, indexes, withdraw_each }
import ./model { Fraction, Scores }
import ./scales_model { Answers, Marked, misses }

test "a ranking on scales matches the model" (
  pairs: [(SmallScore, SmallScore)],
  first: SmallScale,
  second: SmallScale,
  a: Twelfths,
  b: Twelfths,
) {
  (from, to) = inputs.range_of(a, b)
  request = inputs.small_request(pairs, first, second)
  check_against_model(request)
  check_against_model(Request { ..request, from, to })
}

test "scores and scales of any size match the model" (
  items: [Scores],
  first: Scale,
  second: Scale,
) {
  check_against_model(Request { items: items.first_items(8), first, second })
}

test "extreme scores match the model on scales at and just over the limit" {
  (low, high) = (Int.min_value(), Int.max_value())
  scales: List<Scale> = [
    :stated(0, high),
    :stated(high, 0),
    :stated(low, -1),
    :stated(-1, low),
    :stated(low, 0),
    :stated(-3, 46),
    :stated(high, high - 2),
    :fitted(:higher_is_better),
    :fitted(:lower_is_better),
  ]

  check_against_model(Request {
    items: inputs.extreme_scores(),
    first: each(scales),
    second: each(scales),
  })
}

// A small scale's ends still fit in an Int with this as a factor and an offset. Its length may not.
type Huge = Int where -(1 << 60) <= it <= 1 << 60

// A negative factor turns a score around, as from a price to a saving.
data Conversion { factor: Huge, offset: Huge } where factor != 0

fn Conversion.score(self, score: Int) -> Int { score * @factor + @offset }

fn Conversion.scale(self, scale: Scale) -> Scale {
  match scale {
    :stated(worst, best) => :stated(@score(worst), @score(best))
    :fitted(_) if @factor > 0 => scale
    :fitted(:higher_is_better) => :fitted(:lower_is_better)
    :fitted(:lower_is_better) => :fitted(:higher_is_better)
  }
}

fn check_conversion(request: Request, a: Conversion, b: Conversion) {
  converted = Request {
    ..request,
    items: request.items.map(item => Scores {
      first: a.score(item.first),
      second: b.score(item.second),
    }),
    first: a.scale(request.first),
    second: b.scale(request.second),
  }

  ranking = request.real_ranking() catch refusal {
    if refusal is EqualEnds(_) {
      expect converted.real_ranking() fails EqualEnds { .. }
    } else {
      expect refusal is ScalesTooLong(_)
      expect converted.real_ranking() fails ScalesTooLong { .. }
    }

    return
  }

  other = converted.real_ranking()
  expect other.ruled_out() == ranking.ruled_out()
  check_alike(ranking, other, item => item)
}

test "changing a score's unit or its zero changes no answer" (
  pairs: [(SmallScore, SmallScore)],
  first: SmallScale,
  second: SmallScale,
  a: Conversion,
  b: Conversion,
  picks: [u8],
) {
  request = inputs.small_request(pairs, first, second)
  check_conversion(request, a, b)
  check_conversion(Request { ..request, withdrawn: indexes(picks, request.items.size) }, a, b)
}

test "changing a score's unit or its zero doesn't change whether it's over the limit" (
  pairs: [(LargeScore, LargeScore)],
  directions: (Direction, Direction),
  factors: (i16, i16),
  offset: Huge,
  picks: [u8],
) {
  if factors.0 == 0 or factors.1 == 0 { return }
  (a, b) = (Conversion { factor: factors.0, offset }, Conversion { factor: factors.1, offset })
  request = inputs.fitted_request(pairs, directions)
  check_conversion(request, a, b)
  check_conversion(Request { ..request, withdrawn: indexes(picks, request.items.size) }, a, b)
}

test "adding an item that's ruled out changes nothing about the others but their indexes" (
  pairs: [(SmallScore, SmallScore)],
  first: SmallScale,
  second: SmallScale,
  added: Scores,
  position: u8,
) {
  request = inputs.small_request(pairs, first, second)
  if not misses(request.first, added.first) and not misses(request.second, added.second) { return }

  at = Int(position) % (request.items.size + 1)
  longer = Request { ..request, items: request.items[..at] + [added] + request.items[at..] }
  ranking = request.real_ranking() catch EqualEnds(_) { return }
  other = longer.real_ranking()
  expect other.ends() == ranking.ends()
  check_alike(ranking, other, item => if item < at { item } else { item + 1 })
}

// Checks the ranking with the items withdrawn at once, and then after each single withdrawal, up to
// and including the first refusal.
fn check_withdrawals(take request: Request, items: [Size]) {
  _ = request.real_ranking() catch _ { return }
  check_against_model(Request { ..request, withdrawn: items, is_at_once: true })

  for item in items {
    _ = request.real_ranking() catch _ { return }
    request.withdrawn.push(item)
    check_against_model(request)
  }
}

test "withdrawals on scales match the model" (
  pairs: [(SmallScore, SmallScore)],
  first: SmallScale,
  second: SmallScale,
  a: Twelfths,
  b: Twelfths,
  picks: [u8],
) {
  (from, to) = inputs.range_of(a, b)
  request = Request { ..inputs.small_request(pairs, first, second), from, to }
  check_withdrawals(request, indexes(picks, request.items.size))
}

test "withdrawals that move an end at the limit match the model" {
  high = Int.max_value()
  items = inputs.scores([(0, 0), (high, high), (high, high - 1), (49, high / 49), (1, 0)])
  higher: Scale = :fitted(:higher_is_better)
  request = Request { items, first: each(higher, :stated(0, high)), second: higher }
  check_withdrawals(request, [each(0..5), each(0..5)])
}

test "withdrawals of large scores match the model" (
  pairs: [(LargeScore, LargeScore)],
  directions: (Direction, Direction),
  picks: [u8],
) {
  request = inputs.fitted_request(pairs, directions)
  check_against_model(request)
  check_withdrawals(request, indexes(picks, request.items.size))
}

const far_end = 5_000_000_000

fn near_an_end(score: SmallScore) -> Int {
  if score < 0 { far_end + 1 + score } else { score }
}

// Both scales start with one length. As items go, the marks move in and out of the limit.
test "only the items that finally remain are held to the limit" (
  pairs: [(SmallScore, SmallScore)],
  picks: [u8],
) {
  drawn = pairs.first_items(4).map(((first, second)) => (near_an_end(first), near_an_end(second)))
  items = inputs.scores([(far_end, far_end)] + drawn + [(0, 0)])
  check_against_model(Request {
    items,
    first: :fitted(:lower_is_better),
    second: :fitted(:higher_is_better),
    withdrawn: indexes(picks, items.size),
    is_at_once: true,
  })
}

test "withdrawals without scales match the model" (
  pairs: [(SmallScore, SmallScore)],
  a: Twelfths,
  b: Twelfths,
  picks: [u8],
) {
  (items, (from, to)) = (inputs.few_scores(pairs), inputs.range_of(a, b))
  withdrawn = indexes(picks, items.size)
  var ruled_out = List<RuledOut>(), remaining = List<Marked>()
  for item, scores in items {
    if withdrawn.has(item) {
      ruled_out.push(RuledOut { item, by_first: false, by_second: false, withdrawn: true })
    } else {
      remaining.push(Marked {
        item,
        first: Fraction { numerator: scores.first, denominator: 1 },
        second: Fraction { numerator: scores.second, denominator: 1 },
      })
    }
  }

  expected = Answers { ends: (none, none), ruled_out, marked: remaining, denominator: 1 }
  original = inputs.real_ranking(items, from, to)
  for ranking in [withdraw_each(original, withdrawn), original.withdraw_all(withdrawn)] {
    check_answers(ranking, expected, from, to)
  }
}

test "withdrawing the same items in another order, again, or at once changes no answer" (
  pairs: [(SmallScore, SmallScore)],
  first: SmallScale,
  second: SmallScale,
  picks: [u8],
) {
  request = inputs.small_request(pairs, first, second)
  withdrawn = indexes(picks, request.items.size)
  on_scales = request.real_ranking() catch EqualEnds(_) { return }
  for original in [on_scales, inputs.real_ranking(request.items)] {
    ranking = withdraw_each(original, withdrawn)
    mixed = withdrawn.reversed() + withdrawn
    for other in [
      withdraw_each(original, mixed),
      original.withdraw_all(mixed),
      ranking.withdraw_all(mixed),
    ] {
      expect other.ends() == ranking.ends() and other.ruled_out() == ranking.ruled_out()
      check_alike(ranking, other, item => item)
    }
  }
}
