// A slow model of scales and withdrawals, which keeps each mark as a fraction of its own.
import big { Integer }
import rankdial { Ends, EqualEnds, Mark, RuledOut, Scale, ScalesTooLong, Score }
import ./inputs { Request }
import ./model { Fraction }

pub type Outcome = equal_ends(EqualEnds) | over_limit(ScalesTooLong) | ranked(Answers)

// `denominator` is the least that all the marks have in common.
pub data Answers {
  ends: (Ends?, Ends?),
  ruled_out: List<RuledOut>,
  marked: List<Marked>,
  denominator: Int,
}

pub data Marked { item: Size, first: Fraction, second: Fraction }

pub fn outcome_of(request: Request) -> Outcome {
  for (score, scale) in [(Score.first, request.first), (Score.second, request.second)] {
    if scale is :stated(worst, best) and worst == best {
      return :equal_ends(EqualEnds { score, number: worst })
    }
  }

  var ruled_out = List<RuledOut>(), remaining = List<Size>()
  for item, scores in request.items {
    by_first = misses(request.first, scores.first)
    by_second = misses(request.second, scores.second)
    withdrawn = request.withdrawn.has(item)
    if by_first or by_second or withdrawn {
      ruled_out.push(RuledOut { item, by_first, by_second, withdrawn })
    } else {
      remaining.push(item)
    }
  }

  first = ends_of(request.first, remaining.map(item => request.items[item].first))
  second = ends_of(request.second, remaining.map(item => request.items[item].second))
  marked = remaining.map(item => Marked {
    item,
    first: mark_of(first, request.items[item].first),
    second: mark_of(second, request.items[item].second),
  })

  denominator = common_denominator(marked) else return :over_limit(ScalesTooLong { first, second })
  :ranked(Answers { ends: (first, second), ruled_out, marked, denominator })
}

// (score - worst) / (best - worst), with a positive denominator.
fn share(worst: Int, best: Int, score: Int) -> Fraction {
  span = i128(best) - worst
  Fraction { numerator: (i128(score) - worst) * span.sign(), denominator: span.abs() }
}

pub fn misses(scale: Scale, score: Int) -> Bool {
  scale is :stated(worst, best) and share(worst, best, score).numerator < 0
}

fn ends_of(scale: Scale, scores: [Int]) -> Ends? {
  if scale is :stated(worst, best) { return Ends { worst, best } }
  var worst_first = scores.sorted()
  if scale is :fitted(:lower_is_better) { worst_first.reverse() }
  Ends { worst: try worst_first.first(), best: try worst_first.last() }
}

fn mark_of(ends: Ends?, score: Int) -> Fraction {
  Ends { worst, best } = ends else panic("an item remains, so its scales have ends")
  mark = share(worst, best, score)
  if worst == best or mark.numerator > mark.denominator { model.one } else { mark }
}

fn gcd(a: i128, b: i128) -> i128 {
  if b == 0 { a } else { gcd(b, a % b) }
}

pub fn reduced(mark: Fraction) -> Mark {
  divisor = gcd(mark.numerator, mark.denominator)
  Mark { numerator: Int(mark.numerator / divisor), denominator: Int(mark.denominator / divisor) }
}

// The least common multiple of the marks' denominators, in lowest terms, if it's within the limit.
fn common_denominator(marked: [Marked]) -> Int? {
  var multiple = 1
  for mark in marked.map(each => each.first) + marked.map(each => each.second) {
    denominator = mark.denominator / gcd(mark.numerator, mark.denominator)
    multiple = try model.times(multiple, denominator / gcd(denominator, multiple)).to_int()
  }

  multiple
}

// The numerator and the denominator of (1 - at) * first + at * second.
fn Marked.blend(self, at: Fraction) -> (Integer, Integer) {
  first = product(at.denominator - at.numerator, @first.numerator, @second.denominator)
  second = product(at.numerator, @second.numerator, @first.denominator)
  (first.add(second), product(at.denominator, @first.denominator, @second.denominator))
}

fn product(a: i128, b: i128, c: i128) -> Integer { model.times(a, b).mul(Integer.from_i128(c)) }

pub fn direct_sort(marked: [Marked], at: Fraction) -> List<Size> {
  var blends = marked.map(each => (each.item, each.blend(at)))
  blends.sort_with(((_, a), (_, b)) => a.0.mul(b.1).compare(b.0.mul(a.1)) > 0)
  blends.map(((item, _)) => item)
}
