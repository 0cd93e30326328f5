// Shows how a ranking changes as weight shifts from one score to another.
//
// At weight w, an item's blend is (1 - w) * first + w * second. The highest blend ranks first, and
// items with equal blends rank in their input order. Items are named by their index in the input.

pub module

import ./src/entry { Entry }
import ./src/timeline { Timeline }
import ./src/weight as weights

pub type Weight = weights.Weight
pub type InvalidWeight = weights.InvalidWeight

// The order of some items at every weight in a range.
pub type Ranking { timeline: Timeline }

// Everything that happens at one weight. The ties are listed from the top of the ranking down.
pub data Crossing { weight: Weight, ties: List<Tie> }

// All the items that share a blend at a crossing. They fill the places that start at `place`, where
// 0 is the top. `before` is their order at lower weights, and `after` at higher ones.
pub data Tie { place: Size, before: List<Size>, after: List<Size> }

pub data BackwardRange { from: Weight, to: Weight }

BackwardRange is Shown {
  fn text(self) -> Text { "the range of weights from {@from} to {@to} runs backward" }
}

pub data OutsideRange { weight: Weight, from: Weight, to: Weight }

OutsideRange is Shown {
  fn text(self) -> Text {
    "the ranking covers weights from {@from} to {@to}, and not {@weight}"
  }
}

// Ranks items at every weight from `from` to `to`, including both. Each score function is called
// once for each item.
pub fn rank<Item>(
  items: [Item],
  first: fn(Item) -> Int,
  second: fn(Item) -> Int,
  from: Weight = Weight.zero(),
  to: Weight = Weight.one(),
) -> Ranking fails BackwardRange {
  if to.is_below(from) { fail BackwardRange { from, to } }

  var entries = List<Entry>()
  for index, item in items {
    entries.push(Entry { index, first: first(item), second: second(item) })
  }

  Ranking { timeline: Timeline(entries, from, to) }
}

// Returns every item's index, from the best item at this weight to the worst.
pub fn Ranking.order_at(self, weight: Weight) -> List<Size> fails OutsideRange {
  (from, to) = (@timeline.from, @timeline.to)
  if weight.is_below(from) or to.is_below(weight) { fail OutsideRange { weight, from, to } }

  @timeline.order_at(weight).map(entry => entry.index)
}

// Returns each weight at which items with different scores tie, from the lowest to the highest.
pub fn Ranking.crossings(self) -> List<Crossing> {
  var crossings = List<Crossing>(), order = copy @timeline.first_order
  for turn in @timeline.turns {
    tie = describe_tie(order[turn.start..turn.end], turn.start)
    turn.apply(edit order)
    if edit crossings.last() is some(crossing) and crossing.weight == turn.weight {
      crossing.ties.push(tie)
    } else {
      crossings.push(Crossing { weight: turn.weight, ties: [tie] })
    }
  }

  crossings
}

fn describe_tie(tied: [Entry], place: Size) -> Tie {
  Tie {
    place,
    before: tied.sorted_by(entry => (entry.slope(), entry.index)).map(entry => entry.index),
    after: tied.sorted_by(entry => (-entry.slope(), entry.index)).map(entry => entry.index),
  }
}
