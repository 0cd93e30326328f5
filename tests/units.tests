// A score's unit and its zero change no answer, and no refusal.
import rankdial { Direction, EqualEnds, Scale, ScalesTooLong, Weight }
import ./comparisons { check_alike }
import ./helpers { check_four_offers, ends, higher, lower, marks, ranked }
import ./inputs { LargeScore, Request, SmallScale, SmallScore, indexes }
import ./model { Scores }

const gigabyte = 1_000_000_000

test "the same offers in other units, on a stated scale, rank alike" {
  items = [(10000, -380), (11000, -290), (15000, -230), (12500, -305)]
  check_four_offers(ranked(items, :stated(worst: 15000, best: 10000), higher))
}

test "drives rank alike in gigabytes and in bytes, and their ends are in the unit given" {
  unit = each(1, gigabyte)
  drives = [(17950, 2000 * unit), (32999, 4000 * unit), (649999, 30720 * unit)]
  ranking = ranked(drives, lower, higher)
  expect ends(ranking) == "649999 to 17950, {2000 * unit} to {30720 * unit}"
  expect marks(ranking) == ["0: 1 0", "1: 617000/632049 25/359", "2: 0 1"]
  expect ranking.crossings().map(crossing => "{crossing.weight}")
    == ["5402591/21203816", "1/2", "110751500/216303683"]
  expect ranking.order_at(Weight(1, 2)) == [1, 0, 2]
}

// A small scale's ends still fit in an Int with this as a factor and an offset. Its length may not.
type Huge = Int where -(1 << 60) <= it <= 1 << 60

// A negative factor turns a score around, as from a price to a saving.
data Conversion { factor: Huge, offset: Huge } where factor != 0

fn Conversion.score(self, score: Int) -> Int { score * @factor + @offset }

fn Conversion.scale(self, scale: Scale) -> Scale {
  match scale {
    :stated(worst, best) => :stated(@score(worst), @score(best))
    :fitted(_) if @factor > 0 => scale
    :fitted(:higher_is_better) => :fitted(:lower_is_better)
    :fitted(:lower_is_better) => :fitted(:higher_is_better)
  }
}

fn check_conversion(request: Request, a: Conversion, b: Conversion) {
  converted = Request {
    ..request,
    items: request.items.map(item => Scores {
      first: a.score(item.first),
      second: b.score(item.second),
    }),
    first: a.scale(request.first),
    second: b.scale(request.second),
  }

  ranking = request.real_ranking() catch refusal {
    if refusal is EqualEnds(_) {
      expect converted.real_ranking() fails EqualEnds { .. }
    } else {
      expect refusal is ScalesTooLong(_)
      expect converted.real_ranking() fails ScalesTooLong { .. }
    }

    return
  }

  other = converted.real_ranking()
  expect other.ruled_out() == ranking.ruled_out()
  check_alike(ranking, other, item => item)
}

test "changing a score's unit or its zero changes no answer" (
  pairs: [(SmallScore, SmallScore)],
  first: SmallScale,
  second: SmallScale,
  a: Conversion,
  b: Conversion,
  picks: [u8],
) {
  request = inputs.small_request(pairs, first, second)
  check_conversion(request, a, b)
  check_conversion(Request { ..request, withdrawn: indexes(picks, request.items.size) }, a, b)
}

test "changing a score's unit or its zero doesn't change whether it's over the limit" (
  pairs: [(LargeScore, LargeScore)],
  directions: (Direction, Direction),
  factors: (i16, i16),
  offset: Huge,
  picks: [u8],
) {
  if factors.0 == 0 or factors.1 == 0 { return }
  (a, b) = (Conversion { factor: factors.0, offset }, Conversion { factor: factors.1, offset })
  request = inputs.fitted_request(pairs, directions)
  check_conversion(request, a, b)
  check_conversion(Request { ..request, withdrawn: indexes(picks, request.items.size) }, a, b)
}
