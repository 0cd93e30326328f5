// Makes items, ranges and requests from a test's generated values, and gives them to the package.
import rankdial { Direction, Ranking, Scale }
import ./model { Fraction, Scores }

// With so few values, most lists have identical items, and crossings that coincide.
pub type SmallScore = Int where -3 <= it <= 3
pub type Twelfths = Int where 0 <= it <= 12

// Two scales of such scores are often over the limit, and they leave room for a factor of 2^15.
pub type LargeScore = Int where -(1 << 47) <= it <= 1 << 47

pub type SmallScale = stated(SmallScore, SmallScore) | fitted(Direction)

// The ends are spread out, so that a scale often keeps most of the items.
fn SmallScale.scale(self) -> Scale {
  match self {
    :stated(worst, best) => :stated(2 * worst, best)
    :fitted(direction) => :fitted(direction)
  }
}

const huge = 1 << 58

pub fn scores(pairs: [(Int, Int)]) -> List<Scores> {
  pairs.map(((first, second)) => Scores { first, second })
}

// The model is too slow for long lists.
pub fn few_scores(pairs: [(SmallScore, SmallScore)]) -> List<Scores> {
  pairs.first_items(14).map(((first, second)) => Scores { first, second })
}

// Each score is a huge multiple of one small number, plus another. So crossings that would have
// coincided are split by less than a float can show.
pub fn crowded_scores(items: [(SmallScore, SmallScore, SmallScore, SmallScore)]) -> List<Scores> {
  items.first_items(8).map(((a, b, c, d)) => Scores { first: a * huge + b, second: c * huge + d })
}

pub fn extreme_scores() -> List<Scores> {
  (low, high) = (Int.min_value(), Int.max_value())
  extremes = [low, low + 1, 0, high - 1, high]
  extremes.flat_map(first => extremes.map(second => Scores { first, second }))
}

pub fn range_of(a: Twelfths, b: Twelfths) -> (Fraction, Fraction) {
  (
    Fraction { numerator: min(a, b), denominator: 12 },
    Fraction { numerator: max(a, b), denominator: 12 },
  )
}

// A few indexes into a list of this size, in any order, and often with repeats.
pub fn indexes(picks: [u8], size: Size) -> List<Size> {
  if size == 0 { [] } else { picks.first_items(5).map(pick => Size(Int(pick) % size)) }
}

pub data Request {
  items: List<Scores>,
  first: Scale,
  second: Scale,
  from: Fraction = model.zero,
  to: Fraction = model.one,
  withdrawn: List<Size> = [],
  is_at_once: Bool = false,
}

pub fn small_request(
  pairs: [(SmallScore, SmallScore)],
  first: SmallScale,
  second: SmallScale,
) -> Request {
  Request { items: few_scores(pairs), first: first.scale(), second: second.scale() }
}

pub fn fitted_request(
  pairs: [(LargeScore, LargeScore)],
  directions: (Direction, Direction),
) -> Request {
  items = pairs.first_items(6).map(((first, second)) => Scores { first, second })
  Request { items, first: :fitted(directions.0), second: :fitted(directions.1) }
}

// The package's answer, to compare with the model's.
pub fn real_ranking(
  items: [Scores],
  from: Fraction = model.zero,
  to: Fraction = model.one,
) -> Ranking {
  rankdial.rank(items, item => item.first, item => item.second, from.weight(), to.weight())
}

pub fn Request.real_ranking(self) -> Ranking {
  (from, to) = (@from.weight(), @to.weight())
  ranking = rankdial.rank_on_scales(
    @items,
    item => item.first,
    @first,
    item => item.second,
    @second,
    from,
    to,
  )
  if @is_at_once { ranking.withdraw_all(@withdrawn) } else { withdraw_each(ranking, @withdrawn) }
}

pub fn withdraw_each(take ranking: Ranking, items: [Size]) -> Ranking {
  for item in items { ranking = ranking.withdraw(item) }
  ranking
}
