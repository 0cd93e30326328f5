// Describes a sweep's turns as a caller sees them.
import ./entry { Entry }
import ./sweep { Turn }
import ./timeline { Timeline }
import ./weight { Weight }

// Everything that happens at one weight. The ties are listed from the top of the ranking down.
pub data Crossing { weight: Weight, ties: List<Tie> }

// All the items that share a blend at a crossing. They fill the places that start at `place`, where
// 0 is the top. `before` is their order at lower weights, and `after` at higher ones.
pub data Tie { place: Size, before: List<Size>, after: List<Size> }

pub fn find_crossings(timeline: Timeline) -> List<Crossing> {
  var crossings = List<Crossing>(), order = copy timeline.first_order
  for turn in timeline.turns {
    turn.apply(edit order)
    tie = describe(order, turn)
    if edit crossings.last() is some(crossing) and crossing.weight == turn.weight {
      crossing.ties.push(tie)
    } else {
      crossings.push(Crossing { weight: turn.weight, ties: [tie] })
    }
  }

  crossings
}

// The order may be the one just before the turn or just after it.
pub fn describe(order: [Entry], turn: Turn) -> Tie {
  tied = order[turn.start..turn.end]
  Tie {
    place: turn.start,
    before: tied.sorted_by(entry => (entry.slope(), entry.index)).map(entry => entry.index),
    after: tied.sorted_by(entry => (-entry.slope(), entry.index)).map(entry => entry.index),
  }
}
