// A slow, plain model, which tries every pair and sorts at every weight. It works in big integers,
// and uses none of the package's arithmetic.
import big { Integer }
import rankdial { Crossing, Tie, Weight }

pub data Scores { first: Int, second: Int }
pub data Fraction { numerator: i128, denominator: i128 }

pub const zero = Fraction { numerator: 0, denominator: 1 }
pub const one = Fraction { numerator: 1, denominator: 1 }

pub fn Fraction.weight(self) -> Weight {
  Weight.from_parts(u64(@denominator - @numerator), u64(@numerator))
}

pub fn times(a: i128, b: i128) -> Integer { Integer.from_i128(a).mul(Integer.from_i128(b)) }

pub fn Fraction.compare(self, other: Fraction) -> Int {
  times(@numerator, other.denominator).compare(times(other.numerator, @denominator))
}

pub fn blend(item: Scores, at: Fraction) -> Integer {
  times(at.denominator - at.numerator, item.first).add(times(at.numerator, item.second))
}

pub fn order_at(items: [Scores], at: Fraction) -> List<Size> {
  highest_first(items.map(item => blend(item, at)))
}

// The order at 2^-200 below or above a weight, which is nearer than any other crossing can be.
pub fn order_beside(items: [Scores], at: Fraction, direction: Int) -> List<Size> {
  highest_first(items.map(item => {
    nudge = times(at.denominator * direction, i128(item.second) - item.first)
    blend(item, at).shl(200).add(nudge)
  }))
}

fn highest_first(blends: [Integer]) -> List<Size> {
  var order = List.filled_by(blends.size, index => Size(index))
  order.sort_with((a, b) => blends[a].compare(blends[b]) > 0)
  order
}

// Solves for the weight at which each pair ties, and keeps those in the range, once each.
pub fn crossing_weights(items: [Scores], from: Fraction, to: Fraction) -> List<Fraction> {
  var found = List<Fraction>()
  for a in items {
    for b in items {
      numerator = i128(a.first) - b.first
      at = Fraction { numerator, denominator: numerator - (i128(a.second) - b.second) }
      if at.denominator <= 0 or at.compare(from) < 0 or at.compare(to) > 0 { continue }
      if not found.any(other => other.compare(at) == 0) { found.push(at) }
    }
  }

  found.sort_with((a, b) => a.compare(b) < 0)
  found
}

pub fn crossings(items: [Scores], from: Fraction, to: Fraction) -> List<Crossing> {
  crossing_weights(items, from, to).map(at => crossing_at(items, at))
}

fn crossing_at(items: [Scores], at: Fraction) -> Crossing {
  before = order_beside(items, at, -1)
  after = order_beside(items, at, 1)
  var ties = List<Tie>(), place = 0
  for tied in before.chunks_by(index => blend(items[index], at)) {
    if tied.any(index => items[index] != items[tied[0]]) {
      ties.push(Tie { place, before: tied, after: after[place..place + tied.size] })
    }

    place += tied.size
  }

  Crossing { weight: at.weight(), ties }
}

// The ends of the range, every crossing, and one weight between each of those and the next. The
// order is the same all through a gap, so these show every order that there is. A gap is left out
// if that weight's parts are too large for a Weight, which takes scores near the limits of an Int.
pub fn telling_weights(items: [Scores], from: Fraction, to: Fraction) -> List<Fraction> {
  var weights: List<Fraction> = [from], last = from
  for next in crossing_weights(items, from, to) + [to] {
    between = Fraction {
      numerator: last.numerator + next.numerator,
      denominator: last.denominator + next.denominator,
    }

    largest_part = max(between.numerator, between.denominator - between.numerator)
    if largest_part <= u64.max_value() { weights.push(between) }
    weights.push(next)
    last = next
  }

  weights
}
